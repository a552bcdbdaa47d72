import ./samples { path, point }

test "changes to different tags are merged" {
  expect merge(point("a=1 b=1 c=1"), point("a=2 b=1 d=1"), point("a=1 b=3 c=1 e=1"))
    == point("a=2 b=3 d=1 e=1")
}

test "a new shape is merged with new tags, either way round" {
  expect merge(path([1, 2]), path([1, 2, 3]), path([1, 2], "a=1")) == path([1, 2, 3], "a=1")
  expect merge(path([1, 2]), path([1, 2], "a=1"), path([1, 2, 3])) == path([1, 2, 3], "a=1")
}

test "two people who made the same change agree" {
  expect merge(path([1, 2], "a=1"), path([2, 1], "b=1"), path([2, 1], "b=1")) == path([2, 1], "b=1")
}

test "a tag conflicts whether it was added, changed or removed" {
  conflict = Conflict { in_shape: false, in_tags: ["a"] }
  (before, after, current) = each(
    ("", "a=1", "a=2"),
    ("a=1", "a=2", "a=3"),
    ("a=1", "", "a=2"),
    ("a=1", "a=2", ""),
    ("a=1", "a=", ""),
  )
  _ = merge(point(before), point(after), point(current)) catch e {
    expect e == conflict
    return
  }

  panic("they were merged")
}

test "two different shapes conflict, and so does another kind of feature" {
  expect merge(path([1, 2]), path([1, 2, 3]), path([4, 1, 2])) fails Conflict { in_shape: true, .. }
  expect merge(point(), point("a=1"), path([1, 2])) fails Conflict { in_shape: true, .. }
}

test "only a feature that nobody has changed can be deleted" {
  check_deletion(point("a=1 b=1"), point("b=1 a=1"))
  expect check_deletion(point("a=1"), point("a=1 b=1")) fails Conflict {
    in_shape: false,
    in_tags: ["b"],
  }

  expect check_deletion(path([1, 2]), path([2, 1])) fails Conflict { in_shape: true, in_tags: [] }
}

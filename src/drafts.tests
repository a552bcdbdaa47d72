import ./samples { path, point }

fn street() -> Draft {
  Draft.new([
    Stored { id: 1, version: 4, feature: point() },
    Stored { id: 9, version: 2, feature: path([2, 3]) },
  ])
}

test "a path may use points on the map, in its paths, and from earlier in the bundle" {
  var draft = street()
  expect draft.create(point()) == -1
  expect draft.create(path([1, 2, -1])) == -2
}

test "a path is refused if a point is unknown, still to come, deleted or a path" {
  var draft = street()
  draft.delete(1)
  missing = each(7, -1, 1, 9)
  expect draft.create(path([2, missing])) fails MissingPoint { .. }
  expect draft.update(9, path([2, missing])) fails MissingPoint { .. }
  expect draft.operations.size == 1
}

test "each operation names the version that it replaces" {
  var draft = street()
  draft.update(1, point("a=1"))
  draft.delete(1)
  expect draft.get(1) is none
  expect draft.operations == [
    :update(Stored { id: 1, version: 4, feature: point("a=1") }),
    :delete(Removal { id: 1, version: 5 }),
  ]
}

// The three-way merge. `before` is a feature as the mapper saw it, `after` is how they left it, and
// `current` is what the map has now. Each tag is merged by itself, and the shape as a whole.
import ./features { Feature, Shape, Tags }

// The values that the mapper and someone else changed in different ways.
pub data Conflict { in_shape: Bool, in_tags: List<Text> }

spec fn tag_clashes(before: Tags, after: Tags, current: Tags, key: Text) -> Bool {
  before.get(key) != after.get(key)
    and before.get(key) != current.get(key)
    and after.get(key) != current.get(key)
}

spec fn shape_clashes(before: Feature, after: Feature, current: Feature) -> Bool {
  (before.shape is :point(_)) != (current.shape is :point(_))
    or (before.shape != after.shape
      and before.shape != current.shape
      and after.shape != current.shape)
}

pub spec fn clashes(before: Feature, after: Feature, current: Feature) -> Bool {
  shape_clashes(before, after, current)
    or any key: Text { tag_clashes(before.tags, after.tags, current.tags, key) }
}

pub spec fn merged_shape(before: Feature, after: Feature, current: Feature) -> Shape {
  if before.shape == after.shape { current.shape } else { after.shape }
}

// `merged` has all that the mapper changed, and is otherwise as the map has it.
pub spec fn is_merge(before: Feature, after: Feature, current: Feature, merged: Feature) -> Bool {
  merged.shape == merged_shape(before, after, current) and every key: Text {
    merged.tags.get(key)
      == if before.tags.get(key) == after.tags.get(key) {
        current.tags.get(key)
      } else {
        after.tags.get(key)
      }
  }
}

// Returns the keys that the mapper added, changed or removed.
fn changed_keys(before: Tags, after: Tags) -> List<Text> {
  claim every key: Text { result.has(key) == (before.get(key) != after.get(key)) }

  after.keys().filter(key => before.get(key) != after.get(key))
    + before.keys().filter(key => not after.has(key))
}

fn clashing_keys(before: Tags, after: Tags, current: Tags) -> List<Text> {
  claim every key: Text { result.has(key) == tag_clashes(before, after, current, key) }

  changed_keys(before, after)
    .filter(key => current.get(key) != before.get(key) and current.get(key) != after.get(key))
}

fn merge_tags(before: Tags, after: Tags, current: Tags) -> Tags {
  claim every key: Text {
    result.get(key)
      == if before.get(key) == after.get(key) { current.get(key) } else { after.get(key) }
  }

  var merged = current
  keys = changed_keys(before, after)
  for at, changed in keys {
    invariant every key: Text {
      merged.get(key) == if keys[..at].has(key) { after.get(key) } else { current.get(key) }
    }

    if after.get(changed) is some(value) {
      merged[changed] = value
    } else {
      _ = merged.swap_remove(changed)
    }
  }

  merged
}

// Returns the current feature with the mapper's changes, or fails with every value that clashes.
pub fn merge(before: Feature, after: Feature, current: Feature) -> Feature {
  // Nothing that someone else changed is overwritten.
  claim if succeeds {
    (current.shape == before.shape or result.shape == current.shape) and every key: Text {
      current.tags.get(key) == before.tags.get(key) or result.tags.get(key) == current.tags.get(key)
    }
  }

  claim fails == clashes(before, after, current)
  claim if succeeds { is_merge(before, after, current, result) }

  // A conflict is always a true one, and it names just the values that clash.
  claim if fails Conflict(conflict) {
    (conflict.in_shape or not conflict.in_tags.is_empty())
      and conflict.in_shape == shape_clashes(before, after, current)
      and every key: Text {
        conflict.in_tags.has(key) == tag_clashes(before.tags, after.tags, current.tags, key)
      }
  }

  is_reshaped = after.shape != before.shape

  // If the map has another kind of feature, it isn't the one that the mapper meant to tag.
  in_shape = current.is_point() != before.is_point()
    or (is_reshaped and current.shape != before.shape and current.shape != after.shape)
  in_tags = clashing_keys(before.tags, after.tags, current.tags)
  if in_shape or not in_tags.is_empty() { fail Conflict { in_shape, in_tags } }

  Feature {
    shape: if is_reshaped { after.shape } else { current.shape },
    tags: merge_tags(before.tags, after.tags, current.tags),
  }
}

// Fails with what someone else has changed, since deleting the feature would throw that away.
pub fn check_deletion(before: Feature, current: Feature) {
  claim succeeds == (before.shape == current.shape and before.tags == current.tags)

  if before == current { return }
  fail Conflict {
    in_shape: before.shape != current.shape,
    in_tags: changed_keys(before.tags, current.tags),
  }
}

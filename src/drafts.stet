// The operations of one bundle, as the map server will get them. A draft follows what each one will
// do to the map, and won't take a path whose points wouldn't be there.
import json { Json }
import ./features { Feature, Shape }

// The server raises a feature's version by one at each update, starting from 1.
pub data Stored { id: Int, version: Int, feature: Feature }
pub Stored is Json

// New features have the placeholders -1, -2 and so on, which later operations may use as ids.
// `version` is the one that the operation replaces, and the server refuses it on any other.
pub type Operation = create(Creation) | update(Stored) | delete(Removal)
pub data Creation { id: Int, feature: Feature }
pub data Removal { id: Int, version: Int }
pub Operation is Json { tag = :member("op") }

pub data MissingPoint { id: Int }

pub type Draft {
  pub readonly operations: List<Operation> = [],
  pub readonly looked_up: List<Stored>,
  features: Map<Int, Stored>,
  points: Set<Int>,
  created_count: Size = 0,
}
  claim can_apply(@looked_up, @operations)
  claim @created_count == count_created(@operations)
  claim every id: Int { @points.has(id) == point_exists(@looked_up, @operations, id) }
  claim every id: Int {
    identical(@features.get(id)?.feature, feature_after(@looked_up, @operations, id))
      and if @features.get(id) is some(stored) {
        stored.id == id and stored.version == version_after(@looked_up, @operations, id)
      }
  }

// Says whether each operation fits the map that was looked up, as the earlier ones leave it.
pub spec fn can_apply(looked_up: [Stored], operations: [Operation]) -> Bool {
  every at, operation in operations {
    has_its_points(looked_up, operations[..at], operation)
      and has_its_target(looked_up, operations[..at], operation)
  }
}

spec fn has_its_points(looked_up: [Stored], earlier: [Operation], operation: Operation) -> Bool {
  every id in points_used(operation) { point_exists(looked_up, earlier, id) }
}

// A new feature has the next placeholder. Any other is there, at the version that's named, and a
// point stays a point.
spec fn has_its_target(looked_up: [Stored], earlier: [Operation], operation: Operation) -> Bool {
  match operation {
    :create(creation) => creation.id == -count_created(earlier) - 1
    :update(update) => feature_after(looked_up, earlier, update.id) is some(current)
      and (current.shape is :point(_)) == (update.feature.shape is :point(_))
      and update.version == version_after(looked_up, earlier, update.id)
    :delete(removal) => feature_after(looked_up, earlier, removal.id) is not none
      and removal.version == version_after(looked_up, earlier, removal.id)
  }
}

pub spec fn count_created(operations: [Operation]) -> Int {
  operations.count(operation => operation is :create(_))
}

spec fn find(looked_up: [Stored], id: Int) -> Stored? {
  last = try looked_up.last()
  if last.id == id { last } else { find(looked_up[..looked_up.size - 1], id) }
}

// Returns a feature as some operations leave it.
pub spec fn feature_after(looked_up: [Stored], operations: [Operation], id: Int) -> Feature? {
  last = operations.last() else return find(looked_up, id)?.feature
  match last {
    :create(creation) if creation.id == id => creation.feature
    :update(update) if update.id == id => update.feature
    :delete(removal) if removal.id == id => none
    else => feature_after(looked_up, operations[..operations.size - 1], id)
  }
}

spec fn version_after(looked_up: [Stored], operations: [Operation], id: Int) -> Int {
  last = operations.last() else return find(looked_up, id)?.version else 0
  version = version_after(looked_up, operations[..operations.size - 1], id)
  match last {
    :create(creation) if creation.id == id => 1
    :update(update) if update.id == id => version + 1
    else => version
  }
}

spec fn points_used(operation: Operation) -> [Int] {
  match operation {
    :create(creation) => if creation.feature.shape is :path(ids) { ids } else { [] }
    :update(stored) => if stored.feature.shape is :path(ids) { ids } else { [] }
    :delete(_) => []
  }
}

spec fn shows_point(stored: Stored, id: Int) -> Bool {
  match stored.feature.shape {
    :point(_) => stored.id == id
    :path(ids) => ids.has(id)
  }
}

// The point was on the map or an operation creates it, and no later one deletes it.
pub spec fn point_exists(looked_up: [Stored], operations: [Operation], id: Int) -> Bool {
  last = operations.last() else return any stored in looked_up { shows_point(stored, id) }
  match last {
    :create(creation) if creation.id == id and creation.feature.shape is :point(_) => true
    :delete(removal) if removal.id == id => false
    else => point_exists(looked_up, operations[..operations.size - 1], id)
  }
}

// Says whether a shape is a path with a point that wouldn't be there.
pub spec fn lacks_point(looked_up: [Stored], operations: [Operation], shape: Shape) -> Bool {
  shape is :path(ids) and any id in ids { not point_exists(looked_up, operations, id) }
}

// Starts from the features that the server has just returned.
pub fn Draft.new(looked_up: [Stored]) -> Draft {
  claim identical(result.looked_up, looked_up), result.operations.is_empty()

  var features = Map<Int, Stored>(), points = Set<Int>()
  for at, stored in looked_up {
    invariant every id: Int { identical(features.get(id), find(looked_up[..at], id)) }

    features[stored.id] = stored
    match stored.feature.shape {
      :point(_) => points.add(stored.id)
      :path(ids) => points.extend(ids)
    }
  }

  Draft { looked_up: copy looked_up, features, points }
}

// Returns a feature as it will be after the operations so far.
pub fn Draft.get(self, id: Int) -> read Feature? {
  claim identical(result, feature_after(@looked_up, @operations, id))

  @features.get(id)?.feature
}

fn Draft.check_points(self, feature: Feature) {
  claim fails == lacks_point(@looked_up, @operations, feature.shape)

  if feature.points().first_where(id => not @points.has(id)) is some(id) {
    fail MissingPoint { id }
  }
}

// Returns the new feature's placeholder.
pub fn Draft.create(edit self, feature: Feature) -> Int {
  claim fails == lacks_point(@looked_up, old @operations, feature.shape)
  claim if fails { identical(self, old self) }

  @check_points(feature)
  @created_count += 1
  id = -@created_count
  @operations.push(:create(Creation { id, feature }))
  @features[id] = Stored { id, version: 1, feature }
  if feature.is_point() { @points.add(id) }
  id
}

pub fn Draft.update(edit self, id: Int, feature: Feature) {
  require @get(id) is some(current) and current.is_point() == feature.is_point()
  claim fails == lacks_point(@looked_up, old @operations, feature.shape)
  claim if fails { identical(self, old self) }

  @check_points(feature)
  version = @features[id].version
  @operations.push(:update(Stored { id, version, feature }))
  @features[id] = Stored { id, version: version + 1, feature }
}

pub fn Draft.delete(edit self, id: Int) {
  current = @features.swap_remove(id) else panic("only a feature that's there is deleted")
  @operations.push(:delete(Removal { id, version: current.version }))
  _ = @points.swap_remove(id)
}

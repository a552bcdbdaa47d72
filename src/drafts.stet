// The operations of one bundle, as the map server will get them. A draft follows what each one will
// do to the map, and won't take a path whose points wouldn't be there.
import json { Json }
import ./features { Feature }

// The server raises a feature's version by one at each update, starting from 1.
pub data Stored { id: Int, version: Int, feature: Feature }
pub Stored is Json

// New features have the placeholders -1, -2 and so on, which later operations may use as ids.
// `version` is the one that the operation replaces, and the server refuses it on any other.
pub type Operation = create(Creation) | update(Stored) | delete(Removal)
pub data Creation { id: Int, feature: Feature }
pub data Removal { id: Int, version: Int }
pub Operation is Json { tag = :member("op") }

pub data MissingPoint { id: Int }

pub type Draft {
  pub readonly operations: List<Operation> = [],
  looked_up: List<Stored>,
  features: Map<Int, Stored>,
  points: Set<Int>,
  created_count: Size = 0,
}
  // Each point of each path was on the map, or an earlier operation creates it.
  claim every at, operation in @operations {
    every id in points_used(operation) { point_exists(@looked_up, @operations[..at], id) }
  }

  claim every id in @points { point_exists(@looked_up, @operations, id) }

spec fn points_used(operation: Operation) -> [Int] {
  match operation {
    :create(creation) => if creation.feature.shape is :path(ids) { ids } else { [] }
    :update(stored) => if stored.feature.shape is :path(ids) { ids } else { [] }
    :delete(_) => []
  }
}

spec fn shows_point(stored: Stored, id: Int) -> Bool {
  match stored.feature.shape {
    :point(_) => stored.id == id
    :path(ids) => ids.has(id)
  }
}

spec fn point_exists(looked_up: [Stored], earlier: [Operation], id: Int) -> Bool {
  (any stored in looked_up { shows_point(stored, id) }) or any operation in earlier {
    operation is :create(creation) and creation.id == id and creation.feature.shape is :point(_)
  }
}

// Starts from the features that the server has just returned.
pub fn Draft.new(looked_up: [Stored]) -> Draft {
  var points = Set<Int>()
  for stored in looked_up {
    match stored.feature.shape {
      :point(_) => points.add(stored.id)
      :path(ids) => points.extend(ids)
    }
  }

  Draft {
    looked_up: copy looked_up,
    features: Map.of(looked_up, stored => (stored.id, stored)),
    points,
  }
}

// Returns a feature as it will be after the operations so far.
pub fn Draft.get(self, id: Int) -> read Stored? { @features.get(id) }

fn Draft.check_points(self, feature: Feature) {
  if feature.points().first_where(id => not @points.has(id)) is some(id) {
    fail MissingPoint { id }
  }
}

// Returns the new feature's placeholder.
pub fn Draft.create(edit self, feature: Feature) -> Int {
  @check_points(feature)
  @created_count += 1
  id = -@created_count
  @operations.push(:create(Creation { id, feature }))
  @features[id] = Stored { id, version: 1, feature }
  if feature.is_point() { @points.add(id) }
  id
}

pub fn Draft.update(edit self, current: Stored, feature: Feature) {
  @check_points(feature)
  @operations.push(:update(Stored { ..current, feature }))
  @features[current.id] = Stored { id: current.id, version: current.version + 1, feature }
}

pub fn Draft.delete(edit self, current: Stored) {
  @operations.push(:delete(Removal { id: current.id, version: current.version }))
  _ = @features.swap_remove(current.id)
  _ = @points.swap_remove(current.id)
}

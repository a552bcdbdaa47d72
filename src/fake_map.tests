// A map server in memory. It fails the test if it's sent a path without its points.
import ./calls { Answer }
import ./drafts { Operation, Stored }
import ./features { Feature }

pub data FakeMap {
  stored: Map<Int, Stored> = Map(),
  deleted: Set<Int> = Set(),
  answers: Map<Text, Answer> = Map(),
  applied_sizes: List<Int> = [],
  last_id: Int = 500,
}

// Adds or replaces a feature, as another mapper might.
pub fn FakeMap.put(edit self, id: Int, feature: Feature) {
  version = (@stored.get(id)?.version else 0) + 1
  @stored[id] = Stored { id, version, feature }
}

pub fn FakeMap.remove(edit self, id: Int) {
  _ = @stored.swap_remove(id)
  @deleted.add(id)
}

pub fn FakeMap.is_in_use(self, id: Int) -> Bool {
  @stored.any((_, other) => other.feature.points().has(id))
}

pub fn FakeMap.feature(self, id: Int) -> Feature? { @stored.get(id)?.feature }

pub fn FakeMap.look_up(self, ids: [Int]) -> List<Stored> {
  ids.filter_map(id => @stored.get(id).map(found => copy found))
}

pub fn FakeMap.upload(edit self, key: Str, operations: [Operation]) -> Answer {
  if @answers.get(key) is some(answer) { return answer }

  var trial = copy self, new_ids = List<Int>()
  for operation in operations {
    trial.apply(operation, edit new_ids, @deleted) catch refusal {
      @answers[key] = refusal
      return refusal
    }
  }

  self = trial
  @applied_sizes.push(operations.size)
  @answers[key] = :accepted(new_ids)
  :accepted(new_ids)
}

fn real(id: Int, new_ids: [Int]) -> Int {
  if id < 0 { new_ids[-id - 1] } else { id }
}

fn FakeMap.apply(edit self, operation: Operation, edit new_ids: List<Int>, gone: Set<Int>) {
  match operation {
    :create(creation) => {
      expect creation.id == -new_ids.size - 1
      @last_id += 1
      @write(@last_id, creation.feature, new_ids, gone)
      new_ids.push(@last_id)
    }
    :update(update) => {
      id = real(update.id, new_ids)
      if @stored.get(id)?.version != update.version { fail Answer.stale }
      @write(id, update.feature, new_ids, gone)
    }
    :delete(removal) => {
      id = real(removal.id, new_ids)
      if @stored.get(id)?.version != removal.version { fail Answer.stale }
      if @is_in_use(id) { fail Answer.refused("in use") }
      @remove(id)
    }
  }
}

// `gone` is what was deleted before this bundle, which the uploader may not have known.
fn FakeMap.write(edit self, id: Int, sent: Feature, new_ids: [Int], gone: Set<Int>) {
  feature = sent.renumbered(point => real(point, new_ids))
  for point in feature.points() {
    if gone.has(point) { fail Answer.stale }
    expect @feature(point) is some(found) and found.is_point()
  }

  if feature.tags.has("banned") { fail Answer.refused("banned tag") }
  @put(id, feature)
}

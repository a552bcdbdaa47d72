// A slow model of the rules, which says how each edit has to end. It takes edits one at a time, on
// the whole map as it was at their lookup, and shares no logic with the uploader.
import ./calls { Answer }
import ./edits { Action, Edit, EditId }
import ./fake_map { FakeMap }
import ./features { Feature }
import ./history { Upload }
import ./outcomes { Reason }
import ./receipts { Receipt, Status }
import ./samples { numbers_in }

data Ending { status: Status, id: Int? = none, reason: Reason? = none }

fn set_aside(reason: Reason) -> Ending { Ending { status: :set_aside, reason } }

pub type Referee {
  actions: Map<EditId, Action> = Map(),
  endings: Map<EditId, Ending> = Map(),
  last_seen: FakeMap = FakeMap {},  // the map at the lookup that was most recently delivered
  seen_for_key: Map<Text, FakeMap> = Map(),
}

pub fn Referee.new() -> Referee { Referee {} }

pub fn Referee.note_edit(edit self, made: Edit) {
  if made.content is :readable(action) { _ = @actions.get_or_insert(made.id, action) }
}

pub fn Referee.note_lookup(edit self, map: FakeMap) { @last_seen = map }
pub fn Referee.note_upload(edit self, key: Str) { _ = @seen_for_key.get_or_insert(key, @last_seen) }

// Checks what an upload did to the map, the first time that the server got it.
pub fn Referee.check_upload(edit self, upload: Upload, answer: Answer, was: FakeMap, now: FakeMap) {
  seen = @seen_for_key[upload.key]
  trial = @try_edits(upload.plan.verdicts.map(verdict => verdict.id), seen, was.last_id)
  expect trial.writes.size == upload.plan.operations.size

  var expected = features_on(was)
  match answer {
    :accepted(_) => {
      for write in trial.writes {
        // Nobody has changed the feature since the lookup.
        expect was.stored.get(write.id) == seen.stored.get(write.id)
        write.apply(edit expected)
      }

      @endings = trial.endings
    }
    :refused(_) => if trial.writes is [write] { @endings[write.by] = set_aside(:refused) }
    else => expect was.stored != seen.stored
  }

  expect features_on(now) == expected
}

// An edit that has had no upload may end only if it needs none.
pub fn Referee.check_final(edit self, id: EditId, receipt: Receipt) {
  if not @endings.has(id) {
    trial = @try_edits([id], @last_seen, @last_seen.last_id)
    expect trial.writes == []
    @endings = trial.endings
  }

  ending = @endings[id]
  expect Ending { status: receipt.status, id: receipt.id, reason: receipt.reason } == ending

  target = numbers_in(@actions[id])[0]
  expect receipt.temporary_id == if target < 0 and ending.id is not none { target } else { none }
}

fn features_on(map: FakeMap) -> Map<Int, Feature> {
  Map.of(map.stored.values(), stored => (stored.id, stored.feature))
}

// `feature` is none for a deletion.
data Write { by: EditId, id: Int, feature: Feature? }

fn Write.apply(self, edit features: Map<Int, Feature>) {
  if @feature is some(feature) { features[@id] = feature } else { _ = features.swap_remove(@id) }
}

// What some edits would do if the server accepted them all.
type Trial {
  actions: Map<EditId, Action>,
  endings: Map<EditId, Ending>,
  features: Map<Int, Feature>,
  last_id: Int,
  writes: List<Write> = [],
}

fn Referee.try_edits(self, ids: [EditId], map: FakeMap, last_id: Int) -> Trial {
  var trial = Trial { actions: @actions, endings: @endings, features: features_on(map), last_id }
  for id in ids {
    expect not trial.endings.has(id)
    expect trial.overtaken_by(id) == []
    ending = trial.play(id) catch reason { set_aside(reason) }
    trial.endings[id] = ending
  }

  trial
}

// Returns the phone's earlier edits that share a feature with this one, and haven't ended.
fn Trial.overtaken_by(self, id: EditId) -> List<EditId> {
  numbers = numbers_in(@actions[id]).filter(number => not @is_void(id.phone, number))
  @actions.keys().filter(
    other => other.phone == id.phone
      and other.seq < id.seq
      and not @endings.has(other)
      and numbers_in(@actions[other]).any(number => numbers.has(number))
  )
}

fn Trial.creation(self, phone: Str, number: Int) -> Ending? {
  creator = try @actions.keys().first_where(
    id => id.phone == phone and @actions[id] is :create(create) and create.id == number
  )
  @endings.get(creator)
}

fn Trial.is_void(self, phone: Str, number: Int) -> Bool {
  @creation(phone, number) is some(ending) and ending.status is :set_aside
}

fn Trial.real_id(self, phone: Str, number: Int) -> Int {
  if number > 0 { return number }
  ending = @creation(phone, number) else panic("an edit came before the one that it needs")
  ending.id else fail Reason.depends
}

fn Trial.in_real_ids(self, phone: Str, feature: Feature) -> Feature {
  :path(points) = feature.shape else return feature
  Feature { shape: :path(points.map(number => @real_id(phone, number))), tags: feature.tags }
}

fn Trial.play(edit self, by: EditId) -> Ending {
  match @actions[by] {
    :create(create) => {
      @write(Write { by, id: @last_id + 1, feature: @in_real_ids(by.phone, create.after) })
      @last_id += 1
      Ending { status: :uploaded, id: @last_id }
    }
    :change(change) => {
      id = @real_id(by.phone, change.id)
      before = @in_real_ids(by.phone, change.before)
      after = @in_real_ids(by.phone, change.after)
      current = @features.get(id) else fail Reason.conflict
      merged = merge(before, after, current)
      if merged == current { return Ending { status: :unchanged, id } }
      @write(Write { by, id, feature: merged })
      Ending { status: if merged == after { :uploaded } else { :merged }, id }
    }
    :delete(delete) => {
      id = @real_id(by.phone, delete.id)
      current = @features.get(id) else return Ending { status: :unchanged, id }
      if current != @in_real_ids(by.phone, delete.before) { fail Reason.conflict }
      @write(Write { by, id, feature: none })
      Ending { status: :uploaded, id }
    }
  }
}

fn Trial.write(edit self, write: Write) {
  if write.feature?.shape is some(:path(points)) {
    if points.any(id => @features.get(id)?.shape is not some(:point(_))) { fail Reason.conflict }
  }

  write.apply(edit @features)
  @writes.push(write)
}

fn merge(before: Feature, after: Feature, current: Feature) -> Feature {
  var merged = Feature { shape: choose([before, after, current].map(one => one.shape)) }
  for key in before.tags.keys() + after.tags.keys() + current.tags.keys() {
    values = [before, after, current].map(one => one.tags.get(key).map(value => copy value))
    if choose(values) is some(value) { merged.tags[key] = value }
  }

  merged
}

// Takes the value that the mapper saw, theirs and the map's, and returns whichever one is new.
fn choose<T: Equal + Copy + Owned>(values: [T]) -> T {
  match values.filter(value => value != values[0]) {
    [] => values[0]
    [one] => one
    [one, other] if one == other => one
    else => fail Reason.conflict
  }
}

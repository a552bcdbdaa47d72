// Random days of mapping.
import random
import ./edits { Action, Edit }
import ./features { Feature }
import ./rigs { Rig }
import ./samples { change, create, delete, path, point, sent }

type Pick = Int where 0 <= it <= 5
type Limit = Int where 1 <= it <= 4

type Event =
  | draw_point(Bool)
  | draw_path(Bool, Pick, Pick)
  | rename(Bool, Pick)
  | erase(Bool, Pick)
  | send_one(Bool, Pick)
  | send_all(Bool)
  | stranger_renames(Bool)
  | answer(Pick)
  | crash

// Everyone starts with the real points 1 and 2. `map` is the model: what the phone shows.
type Mapper {
  phone: Text,
  map: Map<Int, Feature> = Map.of_pairs([(1, point()), (2, point())]),
  edits: List<Edit> = [],
}

fn Mapper.log(edit self, action: Action) { @edits.push(sent(@phone, @edits.size + 1, action)) }
fn Mapper.next_mark(self) -> Text { "<{@phone}{@edits.size + 1}>" }

fn Mapper.draw(edit self, take feature: Feature) {
  id = -@edits.size - 1
  feature.tags["drawn"] = @next_mark()
  @map[id] = feature
  @log(create(id, feature))
}

fn Mapper.pick(self, pick: Pick, is_wanted: fn(Feature) -> Bool) -> Int {
  ids = @map.keys().filter(id => is_wanted(@map[id]))
  ids[pick % ids.size]
}

// A new name is the old one with a mark added, so an overwritten name shows as a missing mark.
fn renamed(take feature: Feature, mark: Str) -> Feature {
  feature.tags.get_or_insert("name", "").add(mark)
  feature
}

fn Mapper.rename(edit self, pick: Pick) {
  id = @pick(pick, _ => true)
  after = renamed(@map[id], @next_mark())
  @log(change(id, replace(edit @map[id], after), after))
}

fn Mapper.erase(edit self, pick: Pick) {
  id = @pick(pick, _ => true)
  if id > 0 or @map.any((_, feature) => feature.points().has(id)) { return }
  @log(delete(id, @map.swap_remove(id) else panic("it was just picked")))
}

type Day { rig: Rig, mappers: List<Mapper>, strangers_marks: List<Text> = [] }

fn Day.mapper(self, is_first: Bool) -> edit Mapper {
  @mappers[if is_first { 0 } else { 1 }]
}

fn Day.happen(edit self, event: Event) {
  match event {
    :draw_point(who) => @mapper(who).draw(point())
    :draw_path(who, from, to) => {
      ends = [from, to].map(pick => @mapper(who).pick(pick, feature => feature.is_point()))
      @mapper(who).draw(path(ends))
    }
    :rename(who, pick) => @mapper(who).rename(pick)
    :erase(who, pick) => @mapper(who).erase(pick)
    :send_one(who, pick) => if @mapper(who).edits.get(pick) is some(one) { @rig.receive([one]) }
    :send_all(who) => @rig.receive(@mapper(who).edits)
    :stranger_renames(is_first) => {
      id = if is_first { 1 } else { 2 }
      mark = "<stranger{@strangers_marks.size}>"
      @rig.map.put(id, renamed(@rig.map.stored[id].feature, mark))
      @strangers_marks.push(mark)
    }
    :answer(pick) => if not @rig.calls.is_empty() { @rig.step(pick % @rig.calls.size) }
    :crash => {
      if not @rig.calls.is_empty() { @rig.serve() }
      @rig.restart()
    }
  }
}

fn Day.has_mark(self, mark: Str) -> Bool {
  [1, 2].any(id => (@rig.map.stored[id].feature.tags.get("name") else "").contains(mark))
}

fn Day.check(self, mapper: Mapper) {
  for id, feature in mapper.map {
    if id > 0 { continue }
    expect @rig.map.feature(@rig.real_id(mapper.phone, id))
      == feature.renumbered(number => @rig.real_id(mapper.phone, number))
  }

  for made in mapper.edits {
    finals = @rig.receipts.filter(
      receipt => receipt.phone == mapper.phone
        and receipt.seq == made.id.seq
        and receipt.status is not :queued | :waiting
    )
    expect not finals.is_empty() and finals.all(receipt => receipt == finals[0])

    // Only a change to a shared point can conflict, and its receipt says whether it's on the map.
    is_shared = made.content is :readable(action) and action.target() > 0
    is_applied = not is_shared or @has_mark("<{mapper.phone}{made.id.seq}>")
    expect finals[0].status == if is_applied { :uploaded } else { :set_aside }
  }
}

fn check_day(events: [Event], bundle_size: Limit, jobs: Limit) {
  var day = Day {
    rig: Rig.new(bundle_size, jobs),
    mappers: [Mapper { phone: "amina" }, Mapper { phone: "brian" }],
  }

  for id in [1, 2] { day.rig.map.put(id, point()) }
  for event in events { day.happen(event) }
  for who in [true, false] { day.happen(:send_all(who)) }
  day.rig.finish()

  for mapper in day.mappers { day.check(mapper) }
  expect day.rig.map.stored.size == 2 + day.mappers.sum(mapper => mapper.map.size - 2)
  expect day.strangers_marks.all(mark => day.has_mark(mark))
  expect day.rig.map.applied_sizes.all(size => size <= bundle_size)
}

test "whatever is resent or crashes, the map ends up as the phones show it" (
  events: List<Event>,
  bundle_size: Limit,
  jobs: Limit,
) {
  check_day(events, bundle_size, jobs)
}

// Generated lists are short, so this one makes a long day from a seed.
test "and so it does after a long day" (seed: u32, bundle_size: Limit, jobs: Limit) {
  var rng = random.new(seed), events = List<Event>()
  for _ in 0..80 {
    (who, a, b) = (rng.below(2) == 0, Pick(rng.below(6)), Pick(rng.below(6)))
    choices: List<Event> = [
      :draw_point(who),
      :draw_path(who, a, b),
      :rename(who, a),
      :erase(who, a),
      :send_one(who, a),
      :send_all(who),
      :stranger_renames(who),
      :answer(a),
      :answer(a),
      :answer(b),
      :answer(b),
      :crash,
    ]
    events.push(choices[rng.below(choices.size)])
  }

  check_day(events, bundle_size, jobs)
}

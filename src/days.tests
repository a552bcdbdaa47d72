// Random days of mapping. On a calm day, mappers only rename what they share, and the map has to
// end up as their phones show it. On a rough day anything can happen, and the referee judges each
// edit.
import random
import ./edits { Action, Edit }
import ./features { Feature, Position }
import ./rigs { Rig }
import ./samples { change, create, delete, path, point, sent }

type Pick = Int where 0 <= it <= 5
type Limit = Int where 1 <= it <= 4

type Event =
  | draw_point(Bool)
  | draw_path(Bool, Pick, Pick)
  | rename(Bool, Pick)
  | erase(Bool, Pick)
  | send_one(Bool, Pick)
  | send_all(Bool)
  | stranger_renames(Bool)
  | answer(Pick)
  | serve(Pick)
  | deliver(Pick)
  | crash

// Everyone starts with the real points 1 and 2. `map` is the model: what the phone shows.
type Mapper {
  phone: Text,
  map: Map<Int, Feature> = Map.of_pairs([(1, point()), (2, point())]),
  edits: List<Edit> = [],
}

fn Mapper.log(edit self, action: Action) { @edits.push(sent(@phone, @edits.size + 1, action)) }
fn Mapper.next_mark(self) -> Text { "<{@phone}{@edits.size + 1}>" }

fn Mapper.draw(edit self, take feature: Feature) {
  id = -@edits.size - 1
  feature.tags["drawn"] = @next_mark()
  @map[id] = feature
  @log(create(id, feature))
}

fn Mapper.pick(self, pick: Pick, is_wanted: fn(Feature) -> Bool) -> Int {
  ids = @map.keys().filter(id => is_wanted(@map[id]))
  ids[pick % ids.size]
}

// A new name is the old one with a mark added, so an overwritten name shows as a missing mark.
fn renamed(take feature: Feature, mark: Str) -> Feature {
  feature.tags.get_or_insert("name", "").add(mark)
  feature
}

fn Mapper.rename(edit self, pick: Pick) {
  id = @pick(pick, _ => true)
  after = renamed(@map[id], @next_mark())
  @log(change(id, replace(edit @map[id], after), after))
}

fn Mapper.erase(edit self, pick: Pick) {
  id = @pick(pick, _ => true)
  if id > 0 or @map.any((_, feature) => feature.points().has(id)) { return }
  @log(delete(id, @map.swap_remove(id) else panic("it was just picked")))
}

type Day { rig: Rig, mappers: List<Mapper>, strangers_marks: List<Text> = [] }

fn Day.mapper(self, is_first: Bool) -> edit Mapper {
  @mappers[if is_first { 0 } else { 1 }]
}

fn Day.happen(edit self, event: Event) {
  match event {
    :draw_point(who) => @mapper(who).draw(point())
    :draw_path(who, from, to) => {
      ends = [from, to].map(pick => @mapper(who).pick(pick, feature => feature.is_point()))
      @mapper(who).draw(path(ends))
    }
    :rename(who, pick) => @mapper(who).rename(pick)
    :erase(who, pick) => @mapper(who).erase(pick)
    :send_one(who, pick) => if @mapper(who).edits.get(pick) is some(one) { @rig.receive([one]) }
    :send_all(who) => @rig.receive(@mapper(who).edits)
    :stranger_renames(is_first) => {
      id = if is_first { 1 } else { 2 }
      mark = "<stranger{@strangers_marks.size}>"
      feature = @rig.map.feature(id) else return
      @rig.map.put(id, renamed(feature, mark))
      @strangers_marks.push(mark)
    }
    :answer(pick) => if not @rig.calls.is_empty() { @rig.step(pick % @rig.calls.size) }
    :serve(pick) => if not @rig.calls.is_empty() { @rig.serve(pick % @rig.calls.size) }
    :deliver(pick) => if not @rig.served.is_empty() { @rig.deliver(pick % @rig.served.size) }
    :crash => {
      if not @rig.calls.is_empty() { @rig.serve() }
      @rig.restart()
    }
  }
}

fn Day.has_mark(self, mark: Str) -> Bool {
  [1, 2].any(id => (@rig.map.stored[id].feature.tags.get("name") else "").contains(mark))
}

fn Day.check(self, mapper: Mapper) {
  for id, feature in mapper.map {
    if id > 0 { continue }
    expect @rig.map.feature(@rig.real_id(mapper.phone, id))
      == feature.renumbered(number => @rig.real_id(mapper.phone, number))
  }

  for made in mapper.edits {
    finals = @rig.receipts.filter(
      receipt => receipt.phone == mapper.phone
        and receipt.seq == made.id.seq
        and receipt.status is not :queued | :waiting
    )
    expect not finals.is_empty() and finals.all(receipt => receipt == finals[0])

    // Only a change to a shared point can conflict, and its receipt says whether it's on the map.
    is_shared = made.content is :readable(action) and action.target() > 0
    is_applied = not is_shared or @has_mark("<{mapper.phone}{made.id.seq}>")
    expect finals[0].status == if is_applied { :uploaded } else { :set_aside }
  }
}

fn Day.new(bundle_size: Limit, jobs: Limit) -> Day {
  var day = Day {
    rig: Rig.new(bundle_size, jobs),
    mappers: [Mapper { phone: "amina" }, Mapper { phone: "brian" }],
  }

  for id in [1, 2] { day.rig.map.put(id, point()) }
  day
}

fn Day.finish(edit self) {
  for who in [true, false] { @happen(:send_all(who)) }
  @rig.finish()
}

fn check_day(events: [Event], bundle_size: Limit, jobs: Limit) {
  var day = Day.new(bundle_size, jobs)
  for event in events { day.happen(event) }
  day.finish()

  for mapper in day.mappers { day.check(mapper) }
  expect day.rig.map.stored.size == 2 + day.mappers.sum(mapper => mapper.map.size - 2)
  expect day.strangers_marks.all(mark => day.has_mark(mark))
  expect day.rig.map.applied_sizes.all(size => size <= bundle_size)
}

test "whatever is resent or crashes, the map ends up as the phones show it" (
  events: List<Event>,
  bundle_size: Limit,
  jobs: Limit,
) {
  check_day(events, bundle_size, jobs)
}

fn random_event(edit rng: random.Rng) -> Event {
  (who, a, b) = (rng.below(2) == 0, Pick(rng.below(6)), Pick(rng.below(6)))
  choices: List<Event> = [
    :draw_point(who),
    :draw_path(who, a, b),
    :rename(who, a),
    :erase(who, a),
    :send_one(who, a),
    :send_all(who),
    :stranger_renames(who),
    :answer(a),
    :answer(a),
    :answer(b),
    :answer(b),
    :serve(a),
    :deliver(a),
    :crash,
  ]
  choices[rng.below(choices.size)]
}

// Generated lists are short, so this one makes a long day from a seed.
test "and so it does after a long day" (seed: u32, bundle_size: Limit, jobs: Limit) {
  var rng = random.new(seed)
  check_day(List.filled_by(95, _ => random_event(edit rng)), bundle_size, jobs)
}

// ## Rough days

// There are few values to choose from, so that people often make the same change or clashing ones.
type Alteration =
  | reshape(Pick, Pick)  // moves a point, or sends a path through other points
  | tag(Bool, Bool)
  | untag(Bool)
  | spoil  // adds a tag that the server refuses
  | remove

type RoughEvent =
  | calm(Event)
  | mapper_alters(Bool, Pick, Alteration)
  | stranger_alters(Pick, Alteration)
  | draw_spoiled(Bool)
  | tag_newest(Bool)

fn key_of(is_first: Bool) -> Str {
  if is_first { "fee" } else { "surface" }
}

// Returns none if the feature is removed. `points` are those that a path may go through.
fn altered(take feature: Feature, alteration: Alteration, points: [Int]) -> Feature? {
  match alteration {
    :reshape(a, b) => feature.shape = if feature.is_point() {
      :point(Position { lat: if a < 3 { -1.31 } else { -1.32 }, lon: 36.78 })
    } else {
      :path([feature.points()[0], points[a % points.size], points[b % points.size]])
    }
    :tag(key, value) => feature.tags[key_of(key)] = "{value}"
    :untag(key) => _ = feature.tags.swap_remove(key_of(key))
    :spoil => feature.tags["banned"] = "yes"
    :remove => return none
  }

  feature
}

// A phone keeps showing the points 1 and 2 whatever it has sent, so there's always one to pick.
fn Mapper.alter(edit self, pick: Pick, alteration: Alteration) {
  id = @pick(pick, _ => true)
  before = copy @map[id]
  if altered(before, alteration, @map.keys().filter(one => @map[one].is_point())) is some(after) {
    @log(change(id, before, after))
    if alteration is not :spoil { @map[id] = after }
  } else {
    @log(delete(id, before))
    if id is not 1 | 2 { _ = @map.swap_remove(id) }
  }
}

fn Day.stranger_alters(edit self, pick: Pick, alteration: Alteration) {
  edit map = @rig.map
  ids = map.stored.keys()
  if ids.is_empty() or alteration is :spoil { return }
  id = ids[pick % ids.size]
  points = ids.filter(one => map.stored[one].feature.is_point())
  if altered(map.stored[id].feature, alteration, points) is some(after) {
    map.put(id, after)
  } else if not map.is_in_use(id) {
    map.remove(id)
  }
}

// The phone downloads the newest feature, whose upload may not have had its reply yet, and tags it.
fn Day.tag_newest(edit self, who: Bool) {
  id = @rig.map.last_id
  feature = @rig.map.feature(id) else return
  edit mapper = @mapper(who)
  mapper.map[id] = renamed(feature, mapper.next_mark())
  mapper.log(change(id, feature, mapper.map[id]))
  @happen(:send_all(who))
}

// Everyone also starts with the point 3, and the path 4 through it.
fn play_rough_day(events: [RoughEvent], bundle_size: Limit, jobs: Limit) -> Day {
  var day = Day.new(bundle_size, jobs)
  for (id, feature) in [(3, point()), (4, path([2, 3]))] {
    day.rig.map.put(id, feature)
    for edit mapper in day.mappers { mapper.map[id] = feature }
  }

  for event in events {
    match event {
      :calm(calm) => day.happen(calm)
      :mapper_alters(who, pick, alteration) => day.mapper(who).alter(pick, alteration)
      :stranger_alters(pick, alteration) => day.stranger_alters(pick, alteration)
      :draw_spoiled(who) => day.mapper(who).draw(point("banned=yes"))
      :tag_newest(who) => day.tag_newest(who)
    }
  }

  day.finish()
  for mapper in day.mappers { expect mapper.edits.all(made => day.rig.finals.has(made.id)) }
  day
}

fn random_rough_event(edit rng: random.Rng) -> RoughEvent {
  (who, pick) = (rng.below(2) == 0, Pick(rng.below(6)))
  (a, b) = (Pick(rng.below(6)), Pick(rng.below(6)))
  alterations: List<Alteration> = [
    :reshape(a, b),
    :reshape(b, a),
    :tag(a < 3, b < 3),
    :untag(a < 3),
    :spoil,
    :remove,
  ]
  alteration = alterations[rng.below(alterations.size)]
  match rng.below(20) {
    0..=3 => :mapper_alters(who, pick, alteration)
    4..=5 => :stranger_alters(pick, alteration)
    6 if a < 2 => :draw_spoiled(who)
    7 => :tag_newest(who)
    else => :calm(random_event(edit rng))
  }
}

fn play_long_rough_day(seed: u32, bundle_size: Limit, jobs: Limit) -> Day {
  var rng = random.new(seed)
  play_rough_day(List.filled_by(120, _ => random_rough_event(edit rng)), bundle_size, jobs)
}

test "on a rough day, each edit ends as the referee says" (
  events: List<RoughEvent>,
  bundle_size: Limit,
  jobs: Limit,
) {
  _ = play_rough_day(events, bundle_size, jobs)
}

test "and so it does on a long rough day" (seed: u32, bundle_size: Limit, jobs: Limit) {
  _ = play_long_rough_day(seed, bundle_size, jobs)
}

fn by_first_mapper(event: RoughEvent) -> RoughEvent? {
  match event {
    :mapper_alters(_, pick, alteration) => :mapper_alters(true, pick, alteration)
    :draw_spoiled(_) => :draw_spoiled(true)
    :calm(:draw_point(true) | :draw_path(true, _, _) | :rename(true, _) | :send_all(true)) => event
    :calm(:answer(_) | :crash) => event
    else => none
  }
}

test "a mapper who has the map to herself is never told of someone else's change" (seed: u32) {
  var rng = random.new(seed)
  events = List.filled_by(120, _ => random_rough_event(edit rng)).filter_map(by_first_mapper)
  for _, receipt in play_rough_day(events, 3, 2).rig.finals {
    expect not (receipt.detail else "").contains("someone else")
  }
}

fn kind_of(action: Action) -> Str {
  match action {
    :create(_) => "create"
    :change(change) if change.before.shape == change.after.shape => "tag"
    :change(change) => if change.after.is_point() { "move" } else { "reshape" }
    :delete(_) => "delete"
  }
}

// The seeds are fixed, so even a quick run of the tests plays all of these days.
test "between them, rough days end each kind of edit in every way" {
  set_time_limit(120s)
  var seen = Set<Text>()
  for seed in 0..60 {
    day = play_long_rough_day(u32(seed), Limit(1 + seed % 4), Limit(1 + seed % 3))
    for made in day.mappers.flat_map(mapper => mapper.edits) {
      :readable(action) = made.content else panic("a mapper's edits can be read")
      receipt = day.rig.finals[made.id]
      seen.add("{kind_of(action)} {receipt.reason?.name else receipt.status.name}")
    }
  }

  for (kind, endings) in [
    ("create", "uploaded conflict depends refused"),
    ("tag", "uploaded merged unchanged conflict depends refused"),
    ("move", "uploaded merged unchanged conflict depends"),
    ("reshape", "uploaded merged conflict depends"),
    ("delete", "uploaded unchanged conflict depends refused"),
  ] {
    expect endings.words().filter(ending => not seen.has("{kind} {ending}")) == []
  }
}

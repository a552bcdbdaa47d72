// The edits that phones send, each of which is one line of JSON.
import format { Flat }
import json { Json }
import ./features { Feature }

pub type Phone = Text where not it.is_empty(), "can't be blank"

// Each phone numbers its edits 1, 2, 3 and so on, and keeps an edit's number when it resends it.
pub type Seq = Int where it >= 1

pub data EditId { phone: Phone, seq: Seq }
pub EditId is Json

// `before` is the feature as the mapper saw it, and `after` is the feature as they left it.
pub type Action = create(Create) | change(Change) | delete(Delete)
pub data Create { id: Int, after: Feature }
pub data Change { id: Int, before: Feature, after: Feature }
pub data Delete { id: Int, before: Feature }
pub Action is Json { tag = :member("op") }

// An edit that can't be read still uses up its number, so that the phone's later ones can go on.
pub type Content = readable(Action) | unreadable(Unreadable)

// If it's plainly meant to create a feature, it uses up that temporary number too.
pub data Unreadable { line: Text, problem: Text, new_number: Int? = none }

pub data Edit { id: EditId, content: Content }
pub Edit is Json

// The failure for a line that doesn't even say whose edit it is.
pub data NotAnEdit { problem: Text }

// Returns the id of the feature that this action creates, changes or deletes.
pub fn Action.target(self) -> Int {
  match self {
    :create(create) => create.id
    :change(change) => change.id
    :delete(delete) => delete.id
  }
}

pub spec fn Action.names(self, number: Int) -> Bool {
  match self {
    :create(Create { id, after }) => id == number or runs_through(after, number)
    :change(Change { id, before, after }) =>
      id == number or runs_through(before, number) or runs_through(after, number)
    :delete(Delete { id, before }) => id == number or runs_through(before, number)
  }
}

spec fn runs_through(feature: Feature, number: Int) -> Bool {
  feature.shape is :path(points) and points.has(number)
}

// Returns every id that this action names: its target, and the points of its path, old and new.
pub fn Action.ids(self) -> List<Int> {
  claim every number: Int { result.has(number) == @names(number) }

  var ids: List<Int> = [@target()]
  match self {
    :create(create) => ids.extend(create.after.points())
    :change(change) => {
      ids.extend(change.before.points())
      ids.extend(change.after.points())
    }
    :delete(delete) => ids.extend(delete.before.points())
  }

  ids
}

// Returns the temporary number that an edit gives to a new feature, whether or not it can be read.
pub fn Content.new_number(self) -> Int? {
  match self {
    :readable(:create(create)) => create.id
    :readable(_) => none
    :unreadable(unreadable) => unreadable.new_number
  }
}

// Says whether two edits are the same, however their JSON was spelled.
pub fn Content.is_same_as(self, other: Content) -> Bool {
  claim if self is :readable(_) or other is :readable(_) { result == (self == other) }
  claim if identical(self, other) { result }

  // Only the lines count, since the problem that's found first depends on the spelling.
  if self is :unreadable(one) and other is :unreadable(another) {
    return normalized(one.line) == normalized(another.line)
  }

  self == other
}

// A line that's too long to be normalized is left as it is.
fn normalized(line: Str) -> Text {
  json.normalize(line) catch _ { copy line }
}

pub spec fn Content.names(self, number: Int) -> Bool {
  match self {
    :readable(action) => action.names(number)
    :unreadable(unreadable) => unreadable.new_number == number
  }
}

// Returns every id that an edit is known to name.
pub fn Content.ids(self) -> List<Int> {
  claim every number: Int { result.has(number) == @names(number) }

  match self {
    :readable(action) => action.ids()
    :unreadable(unreadable) => if unreadable.new_number is some(number) { [number] } else { [] }
  }
}

fn is_too_short(feature: Feature) -> Bool { not feature.is_point() and feature.points().size < 2 }

// Says what's wrong with an action that no map could accept.
fn Action.problem(self) -> Str? {
  if @ids().has(0) { return "0 is neither a real id nor a temporary one" }
  match self {
    :create(create) if create.id > 0 => "a new feature needs a negative id"
    :change(change) if change.before.is_point() != change.after.is_point() =>
      "a point can't become a path, or a path a point"
    :create(Create { after, .. }) | :change(Change { after, .. }) if is_too_short(after) =>
      "a path needs at least two points"
    else => none
  }
}

data Line { phone: Phone, seq: Seq, action: Flat<Action> }
Line is Json

data Heading is Json { op: Text, id: Int }

fn new_number_in(line: Str) -> Int? {
  heading = json.decode<Heading>(line) catch _ { return none }
  if heading.op == "create" and heading.id < 0 { heading.id } else { none }
}

fn unreadable_line(line: Str, problem: Str) -> Content {
  :unreadable(Unreadable { line, problem, new_number: new_number_in(line) })
}

fn read_content(line: Str) -> Content {
  // This is strict because a misspelled "tags" would otherwise read as removing every tag.
  parsed = json.decode_strict<Line>(line) catch e {
    return unreadable_line(line, e.public_message())
  }

  action = parsed.action.value
  if action.problem() is some(problem) { return unreadable_line(line, problem) }
  :readable(action)
}

pub fn parse(line: [u8]) -> Edit {
  text = line.utf8() else fail NotAnEdit { problem: "it isn't UTF-8" }

  // This is strict because two phones' names could otherwise read alike.
  id = json.decode_strict<EditId>(text, ignores_unknown_names: true) catch e {
    fail NotAnEdit { problem: e.public_message() }
  }

  Edit { id, content: read_content(text) }
}

// Short ways for tests to write features and edits.
import json
import ./edits { Action, Change, Create, Delete, Edit, EditId }
import ./features { Feature, Position, Tags }

// Reads tags such as "name=Kibera surface=dirt".
pub fn tags_of(text: Str) -> Tags {
  var tags = Map<Text, Text>()
  for word in text.words() {
    (key, value) = word.cut('=')
    tags[key] = value else ""
  }

  tags
}

pub fn point(tags: Str = "") -> Feature {
  Feature { shape: :point(Position { lat: -1.3133, lon: 36.7876 }), tags: tags_of(tags) }
}

pub fn path(points: [Int], tags: Str = "") -> Feature {
  Feature { shape: :path(copy points), tags: tags_of(tags) }
}

pub fn create(id: Int, after: Feature) -> Action { :create(Create { id, after }) }
pub fn delete(id: Int, before: Feature) -> Action { :delete(Delete { id, before }) }

pub fn change(id: Int, before: Feature, after: Feature) -> Action {
  :change(Change { id, before, after })
}

pub fn sent(phone: Str, seq: Int, action: Action) -> Edit {
  Edit { id: EditId { phone, seq }, content: :readable(action) }
}

pub fn line(phone: Str, seq: Int, action: Action) -> Text {
  "\{\"phone\":\"{phone}\",\"seq\":{seq},{json.encode(action)[1..]}\n"
}

// A phone's GPS gives more decimal places than an edit may have.
pub fn too_precise(edit_line: Str) -> Text { edit_line.replace("-1.3133000", "-1.31330001") }

// Returns every number in an action. The tests don't use `Action.ids`, since they check what does.
pub fn numbers_in(action: Action) -> List<Int> {
  match action {
    :create(Create { id, after }) => [id] + after.points()
    :change(Change { id, before, after }) => [id] + before.points() + after.points()
    :delete(Delete { id, before }) => [id] + before.points()
  }
}

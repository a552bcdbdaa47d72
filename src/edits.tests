import ./samples { change, create, delete, path, point, sent }

const here = `"shape":{"point":{"lat":-1.3133,"lon":36.7876}}`

fn line_with(fields: Str) -> Text { "\{\"phone\":\"amina\",\"seq\":4,{fields}\}" }

fn problem_with(fields: Str) -> Text? {
  parsed = parse(line_with(fields))
  expect parsed.id == EditId { phone: "amina", seq: 4 }
  :unreadable(unreadable) = parsed.content else return none
  expect unreadable.line == line_with(fields)
  unreadable.problem
}

test "each kind of edit is read" {
  expect parse(line_with(`"op":"create","id":-1,"after":{` + here + `,"tags":{"name":"Tap"}}`))
    == sent("amina", 4, create(-1, point("name=Tap")))
  expect parse(
    line_with(
      `"op":"change","id":7,"before":{"shape":{"path":[1,2]}},"after":{"shape":{"path":[1,-2]}}`
    )
  ) == sent("amina", 4, change(7, path([1, 2]), path([1, -2])))
  expect parse(line_with(`"op":"delete","id":7,"before":{"shape":{"path":[1,2]}}`))
    == sent("amina", 4, delete(7, path([1, 2])))
}

test "an action names its target and the points of both versions of a path" {
  expect change(7, path([1, 2]), path([1, -2])).ids() == [7, 1, 2, 1, -2]
  expect delete(7, path([1, 2])).ids() == [7, 1, 2]
  expect create(-1, point()).ids() == [-1]
}

test "an edit that no map could accept keeps its number, and says what's wrong" {
  expect problem_with(`"op":"create","id":1,"after":{"shape":{"path":[1,2]}}`)
    == "a new feature needs a negative id"
  expect problem_with(`"op":"create","id":-1,"after":{"shape":{"path":[1]}}`)
    == "a path needs at least two points"
  expect problem_with(`"op":"create","id":-1,"after":{"shape":{"path":[1,0]}}`)
    == "0 is neither a real id nor a temporary one"
  expect problem_with(
    `"op":"change","id":1,"before":{"shape":{"path":[1,2]}},"after":{` + here + `}`
  ) == "a point can't become a path, or a path a point"
}

test "a missing, misspelled or out-of-range field makes an edit unreadable" {
  fields = each(
    `"op":"change","id":1,"before":{"shape":{"path":[1,2]}}`,
    `"op":"create","id":-1,"after":{"shape":{"path":[1,2]},"tag":{}}`,
    `"op":"create","id":-1,"after":{"shape":{"point":{"lat":91,"lon":0}}}`,
    `"op":"create","id":-1,"after":{"shape":{"point":{"lat":1.12345678,"lon":0}}}`,
    `"op":"create","id":-1,"after":{"shape":{"point":{"lat":1,"lon":0},"path":[1,2]}}`,
    `"op":"move","id":1`,
  )
  expect problem_with(fields) is not none
}

test "a line that doesn't say whose edit it is isn't an edit" {
  line = each(`{"phone":"amina","seq":1,"op":"cre`, `{"phone":"","seq":1}`, `{"phone":"a","seq":0}`)
  expect parse(line) fails NotAnEdit { .. }
  expect parse([0xff]) fails NotAnEdit { problem: "it isn't UTF-8" }
}

test "damaged input never panics" (position: u16, new_byte: u8?) {
  var line = line_with(
    `"op":"change","id":7,"before":{"shape":{"path":[1,2]}},"after":{` + here + `}`
  ).into_bytes()
  index = Int(position) % line.size
  if new_byte is some(byte) { line[index] = byte } else { line.truncate(index) }
  _ = parse(line) catch NotAnEdit(_) { return }
}

test "an unreadable edit takes a temporary number only if it says that it creates one" {
  for (fields, number) in [
    (`"op":"create","id":-3,"after":{"shape":{"path":[1]}}`, some(-3)),
    (`"op":"create","id":-3.0`, some(-3)),
    (`"op":"create","id":3`, none),
    (`"op":"create"`, none),
    (`"op":"change","id":-3`, none),
  ] {
    content = parse(line_with(fields)).content
    expect content is :unreadable(_) and content.new_number() == number
  }
}

test "phones whose names end in different halves of an emoji aren't taken for one" {
  expect parse(`{"phone":"amina \ud83d","seq":1}`) fails NotAnEdit { .. }
  expect parse(`{"phone":"amina \ud83e","seq":1}`) fails NotAnEdit { .. }
  expect parse(`{"phone":"amina \ud83d\ude00","seq":1,"op":"\ud83d"}`).id.phone == "amina 😀"
}

// Phones whose edits can't all be read. These tests start from lines of text, as the command does.
import json
import ./calls { Answer, Call, Reply }
import ./edits
import ./fake_map { FakeMap }
import ./features { Feature }
import ./history { History, Page }
import ./receipts { Receipt }
import ./samples { change, create, line, point, too_precise }
import ./uploader { Settings, Uploader }

type Flaw = too_precise | off_the_globe | unknown_field | missing_field | half_an_emoji

fn with_flaw(edit_line: Str, flaw: Flaw?) -> Text {
  match flaw {
    none => edit_line
    some(:too_precise) => too_precise(edit_line)
    some(:off_the_globe) => edit_line.replace("-1.3133000", "-91")
    some(:unknown_field) => edit_line.replace(`"op":`, `"accuracy":5,"op":`)
    some(:missing_field) => edit_line.replace(`,"lon":36.7876000`, "")
    some(:half_an_emoji) => edit_line.replace(`"drawn":"`, `"drawn":"\ud83d`)
  }
}

// What lasts from one run to the next.
type World { map: FakeMap = FakeMap {}, journal: List<Text> = [] }

// Plays a whole run, and returns its receipts in order of their numbers. The newest call is
// answered first, so an edit overtakes any that it hasn't been made to wait for.
fn World.run(edit self, input: Str) -> List<Receipt> {
  var past = History.new(), receipts = List<Receipt>(), calls = List<Call>()
  for page in @journal { past.replay(json.decode_saved<Page>(page)) }
  var work = Uploader.new(past, Settings { bundle_size: 2, jobs: 4, run_id: "{@journal.size}" })
  work.receive(input.lines().map(one => edits.parse(one)))
  loop {
    output = work.take_output()
    @journal.push(json.encode(output.page))
    receipts.extend(output.receipts)
    calls.extend(output.calls)
    call = calls.pop() else return receipts.sorted_by(receipt => receipt.seq)
    answer = match call.request {
      :look_up(ids, _) => Answer.found(@map.look_up(ids))
      :upload(upload) => @map.upload(upload.key, upload.plan.operations)
    }

    work.hear(Reply { bundle: call.bundle, answer })
  }
}

// There are only two temporary numbers, so they're often reused.
type Number = Int where -2 <= it <= -1
data Stroke { number: Number, is_new: Bool, flaw: Flaw?, ends_run: Bool }

test "an edit changes only the feature that its phone means, whichever edits can't be read" (
  strokes: List<Stroke>,
) {
  var world = World {}, input = "", receipts = List<Receipt>()
  var shown = Map<Int, Feature>(), creations = Map<Int, List<Flaw?>>()
  var endings = List<Text>(), uploaded = Map<Int, Feature>()
  for at, stroke in strokes {
    number = Int(stroke.number)
    before = copy (shown.get(number) else point("drawn=never"))
    var after = if stroke.is_new { point("drawn={at}") } else { before }
    after.tags["at"] = "{at}"
    action = if stroke.is_new { create(number, after) } else { change(number, before, after) }
    input.add(with_flaw(line("amina", at + 1, action), stroke.flaw))
    if stroke.is_new { creations.get_or_insert(number, []).push(stroke.flaw) }
    if stroke.is_new or stroke.flaw is none { shown[number] = after }
    if stroke.ends_run { receipts.append(world.run(replace(edit input, ""))) }

    ending = match creations.get_or_insert(number, []) {
      _ if stroke.flaw is not none => "unreadable"
      [none] => "uploaded"
      [some(_)] => "depends"
      else => "bad_reference"
    }

    endings.push(ending)
    if ending == "uploaded" { uploaded[number] = after }
  }

  receipts.append(world.run(input))
  expect world.map.stored.size == uploaded.size
  for _, feature in uploaded {
    expect world.map.stored.any((_, one) => one.feature == feature)
  }

  expect receipts.map(receipt => copy (receipt.reason?.name else receipt.status.name)) == endings
}

// The ways that JSON libraries differ in how they write one value.
data Spelling { swaps_tags: Bool, adds_spaces: Bool, escapes: Bool, drops_zeros: Bool }

fn tap_line(name: Str, flaw: Flaw?, spelling: Spelling) -> Text {
  tags = if spelling.swaps_tags { "name={name} drawn=é" } else { "drawn=é name={name}" }
  var text = with_flaw(line("amina", 1, create(-1, point(tags))), flaw)
  if spelling.adds_spaces { text = text.replace(":", ": ") }
  if spelling.escapes { text = text.replace("é", `\u00e9`) }
  if spelling.drops_zeros { text = text.replace("36.7876000", "36.7876") }
  text
}

test "an edit gets its receipt again however it's spelled, and a different one is rejected" (
  flaw: Flaw?,
  spellings: (Spelling, Spelling),
) {
  var world = World {}
  first = world.run(tap_line("Tap", flaw, spellings.0))
  for (name, other_flaw) in [
    ("Well", flaw),
    ("Tap", if flaw is none { some(Flaw.too_precise) } else { none }),
  ] {
    expect world.run(tap_line(name, other_flaw, spellings.1)).map(receipt => receipt.status)
      == [:rejected]
  }

  expect world.run(tap_line("Tap", flaw, spellings.1)) == first
}

test "an unreadable edit that an earlier release saved is still known when it's resent" {
  text = too_precise(line("amina", 1, create(-1, point()))).trim()
  content =
    json.object().put("line", copy text).put("problem", "it was worded differently").finish()
  var world = World {
    journal: [
      `{"records":[{"received":{"id":{"phone":"amina","seq":1},"content":{"unreadable":`
        + content
        + `}}}]}`,
    ],
  }

  first = world.run("")
  expect first.map(receipt => receipt.status) == [:set_aside]
  expect world.run(text) == first
}

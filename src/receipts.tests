import ./outcomes { Done, Outcome, SetAside }
import ./samples { create, delete, point, sent }

fn receipt_after(action: edits.Action, outcome: Outcome) -> Text {
  var known = Ledger.new()
  first = sent("amina", 1, action)
  _ = known.receive(first)
  known.settle(first.id, outcome)
  json.encode(receipt_for(known, first.id))
}

test "a receipt pairs a temporary number with its real id" {
  expect receipt_after(create(-1, point()), :done(Done { effect: :uploaded, id: 501 }))
    == `{"phone":"amina","seq":1,"status":"uploaded","temporary_id":-1,"id":501}`
  expect receipt_after(delete(7, point()), :done(Done { effect: :unchanged, id: 7 }))
    == `{"phone":"amina","seq":1,"status":"unchanged","id":7}`
}

test "a receipt says why an edit was set aside" {
  expect receipt_after(
    delete(7, point()),
    :set_aside(SetAside { reason: :refused, detail: "in use" }),
  ) == `{"phone":"amina","seq":1,"status":"set_aside","reason":"refused","detail":"in use"}`
}

test "an edit waits for a missing one, and is then queued" {
  var known = Ledger.new()
  second = sent("amina", 2, create(-2, point()))
  _ = known.receive(second)
  expect json.encode(receipt_for(known, second.id))
    == `{"phone":"amina","seq":2,"status":"waiting","missing_seq":1}`
  _ = known.receive(sent("amina", 1, create(-1, point())))
  expect receipt_for(known, second.id).status == :queued
}

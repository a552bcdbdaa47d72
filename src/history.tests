import ./edits
import ./outcomes { Done }
import ./samples { create, point, sent }

fn History.begin_one(edit self, key: Str, id: EditId) {
  @begin(Upload { key, plan: plans.plan(@known, [id], []) })
}

test "saved pages bring back the edits, their outcomes and the uploads in doubt" {
  var first_run = History.new()
  for seq in [1, 2, 4] {
    _ = first_run.receive(sent("amina", seq, create(-seq, point("a=1"))))
  }

  _ = first_run.receive(edits.parse(`{"phone":"brian","seq":1}`))
  ids = first_run.unsettled()
  first_run.begin_one("one", ids[0])
  first_run.begin_one("two", ids[1])
  first_page = json.encode(first_run.take_unsaved())
  first_run.conclude(Conclusion {
    key: "one",
    verdicts: first_run.in_doubt["one"].final_verdicts([501]),
  })

  second_page = json.encode(first_run.take_unsaved())

  var second_run = History.new()
  for page in [first_page, second_page] { second_run.replay(json.decode_saved<Page>(page)) }
  expect second_run == first_run
  expect second_run.known.outcomes[ids[0]] == :done(Done { effect: :uploaded, id: 501 })
  expect second_run.in_doubt.keys() == ["two"]
  expect second_run.unsettled() == ids[1..]
}

test "a resent edit adds nothing to the journal" {
  var history = History.new()
  for _ in 0..3 { _ = history.receive(sent("amina", 1, create(-1, point()))) }
  expect history.take_unsaved().records.size == 1
}

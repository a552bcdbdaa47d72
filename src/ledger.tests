import ./outcomes { Done }
import ./samples { create, delete, point, sent }

fn id(phone: Str, seq: Int) -> EditId { EditId { phone, seq } }

fn ledger_of(all: [Edit]) -> Ledger {
  var ledger = Ledger.new()
  for arrived in all { expect ledger.receive(arrived) is :accepted(_) }
  ledger
}

test "an edit waits for its own phone's earlier edits, and no others" {
  var ledger = Ledger.new()
  expect ledger.receive(sent("amina", 3, create(-3, point()))) == :accepted([])
  expect ledger.receive(sent("brian", 1, create(-1, point()))) == :accepted([id("brian", 1)])
  expect ledger.receive(sent("amina", 1, create(-1, point()))) == :accepted([id("amina", 1)])
  expect ledger.first_missing("amina") == 2
  expect ledger.receive(sent("amina", 2, create(-2, point())))
    == :accepted([id("amina", 2), id("amina", 3)])
}

test "a resent edit is told from a different one with its number" {
  var ledger = ledger_of([sent("amina", 1, create(-1, point("a=1 b=2")))])
  expect ledger.receive(sent("amina", 1, create(-1, point("b=2 a=1")))) == :resent
  expect ledger.receive(sent("amina", 1, create(-1, point("a=2")))) == :mismatched
}

test "each phone's temporary numbers are its own" {
  var ledger =
    ledger_of([sent("amina", 1, create(-1, point())), sent("brian", 1, create(-1, point()))])
  ledger.settle(id("amina", 1), :done(Done { effect: :uploaded, id: 501 }))
  expect ledger.identify(id("amina", 2), -1) == :real(501)
  expect ledger.identify(id("brian", 2), -1) == :to_be_created_by(id("brian", 1))
  expect ledger.identify(id("chege", 2), -1) fails SetAside { reason: :bad_reference, .. }
}

test "a number means nothing before it's created, or once it's reused" {
  ledger = ledger_of([
    sent("amina", 1, delete(-1, point())),
    sent("amina", 2, create(-1, point())),
    sent("amina", 3, delete(-1, point())),
    sent("amina", 4, create(-1, point())),
    sent("amina", 5, create(-1, point())),
  ])
  expect ledger.identify(id("amina", 1), -1) fails SetAside {
    detail: "no earlier edit creates -1",
    ..,
  }

  expect ledger.identify(id("amina", 3), -1) == :to_be_created_by(id("amina", 2))
  expect ledger.identify(id("amina", each(4, 5, 6)), -1) fails SetAside {
    detail: "edits 2 and 4 both create -1",
    ..,
  }
}

test "what needs a feature that was set aside is set aside too" {
  var ledger = ledger_of([sent("amina", 1, create(-1, point()))])
  ledger.settle(id("amina", 1), :set_aside(SetAside { reason: :refused, detail: "no" }))
  expect ledger.identify(id("amina", 2), -1) fails SetAside { reason: :depends, .. }
}

type SmallSeq = Int where 1 <= it <= 6

test "in any order and with any repeats, each edit is released once, in order" (
  seqs: List<SmallSeq>,
) {
  var ledger = Ledger.new(), released = List<Int>()
  for seq in seqs {
    if ledger.receive(sent("amina", seq, create(-seq, point()))) is :accepted(ids) {
      for each_id in ids { released.push(each_id.seq) }
    }
  }

  var expected = List<Int>()
  while seqs.any(seq => seq == expected.size + 1) { expected.push(expected.size + 1) }
  expect released == expected
}

// What a phone is told about each of its edits.
import json { Json }
import ./edits { EditId, Phone, Seq }
import ./ledger { Ledger }
import ./outcomes { Effect, Reason }

pub type Status =
  | uploaded
  | merged
  | unchanged
  | set_aside
  | queued    // saved, and still to be uploaded
  | waiting   // saved, but an earlier edit hasn't arrived
  | rejected  // not saved

pub data Receipt {
  phone: Phone,
  seq: Seq,
  status: Status,
  temporary_id: Int? = none,
  id: Int? = none,
  missing_seq: Seq? = none,
  reason: Reason? = none,
  detail: Text? = none,
}

pub Receipt is Json

table status_of(effect: Effect) -> Status {
  :uploaded  => :uploaded
  :merged    => :merged
  :unchanged => :unchanged
}

fn plain(id: EditId, status: Status) -> Receipt { Receipt { phone: id.phone, seq: id.seq, status } }

pub spec fn is_true(receipt: Receipt, known: Ledger, id: EditId) -> Bool {
  receipt.phone == id.phone and receipt.seq == id.seq and match receipt.status {
    :uploaded => reports(receipt, known, id, :uploaded)
    :merged => reports(receipt, known, id, :merged)
    :unchanged => reports(receipt, known, id, :unchanged)
    :set_aside => known.outcomes.get(id) is some(:set_aside(why)) and receipt.reason == why.reason
    :queued => not known.outcomes.has(id)
    :waiting => not known.has_released(id)
    :rejected => false
  }
}

// The receipt pairs the edit's own temporary number, if it has one, with the id in its outcome.
spec fn reports(receipt: Receipt, known: Ledger, id: EditId, effect: Effect) -> Bool {
  number = match known.edits.get(id)?.content {
    some(:readable(:create(create))) => create.id
    some(:readable(:change(change))) => change.id
    some(:readable(:delete(delete))) => delete.id
    else => 0
  }

  known.outcomes.get(id) is some(:done(done))
    and done.effect == effect
    and receipt.id == done.id
    and receipt.temporary_id == if number < 0 { some(number) } else { none }
}

// Says where an edit that's in the ledger has got to.
pub fn receipt_for(known: Ledger, id: EditId) -> Receipt {
  require known.edits.has(id)
  claim is_true(result, known, id)

  missing_seq = known.first_missing(id.phone)
  if missing_seq < id.seq { return Receipt { ..plain(id, :waiting), missing_seq } }
  outcome = known.outcomes.get(id) else return plain(id, :queued)
  match outcome {
    :done(done) => Receipt {
      ..plain(id, status_of(done.effect)),
      temporary_id: temporary_target(known, id),
      id: done.id,
    }
    :set_aside(why) => Receipt { ..plain(id, :set_aside), reason: why.reason, detail: why.detail }
  }
}

// A ledger's own claims say that it keeps these facts, so a final receipt never changes.
pub proof fn final_receipts_stay(earlier: Ledger, later: Ledger, id: EditId) {
  require earlier.has_released(id), later.has_released(id), earlier.outcomes.has(id)
  require earlier.edits.has(id), identical(later.edits.get(id), earlier.edits.get(id))
  require identical(later.outcomes.get(id), earlier.outcomes.get(id))
  claim if receipt_for(earlier, id) returns first and receipt_for(later, id) returns second {
    first == second
  }
}

fn temporary_target(known: Ledger, id: EditId) -> Int? {
  if known.edits[id].content is :readable(action) and action.target() < 0 {
    action.target()
  } else {
    none
  }
}

pub fn for_mismatch(id: EditId) -> Receipt {
  Receipt { ..plain(id, :rejected), detail: "a different edit already has this number" }
}

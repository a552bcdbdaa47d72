// What a phone is told about each of its edits.
import json { Json }
import ./edits { EditId, Phone, Seq }
import ./ledger { Ledger }
import ./outcomes { Effect, Reason }

pub type Status =
  | uploaded
  | merged
  | unchanged
  | set_aside
  | queued    // saved, and still to be uploaded
  | waiting   // saved, but an earlier edit hasn't arrived
  | rejected  // not saved

pub data Receipt {
  phone: Phone,
  seq: Seq,
  status: Status,
  temporary_id: Int? = none,
  id: Int? = none,
  missing_seq: Seq? = none,
  reason: Reason? = none,
  detail: Text? = none,
}

pub Receipt is Json

table status_of(effect: Effect) -> Status {
  :uploaded  => :uploaded
  :merged    => :merged
  :unchanged => :unchanged
}

fn plain(id: EditId, status: Status) -> Receipt { Receipt { phone: id.phone, seq: id.seq, status } }

// Says where an edit that's in the ledger has got to.
pub fn receipt_for(known: Ledger, id: EditId) -> Receipt {
  missing_seq = known.first_missing(id.phone)
  if missing_seq < id.seq { return Receipt { ..plain(id, :waiting), missing_seq } }
  outcome = known.outcomes.get(id) else return plain(id, :queued)
  match outcome {
    :done(done) => Receipt {
      ..plain(id, status_of(done.effect)),
      temporary_id: temporary_target(known, id),
      id: done.id,
    }
    :set_aside(why) => Receipt { ..plain(id, :set_aside), reason: why.reason, detail: why.detail }
  }
}

fn temporary_target(known: Ledger, id: EditId) -> Int? {
  if known.edits[id].content is :readable(action) and action.target() < 0 {
    action.target()
  } else {
    none
  }
}

pub fn for_mismatch(id: EditId) -> Receipt {
  Receipt { ..plain(id, :rejected), detail: "a different edit already has this number" }
}

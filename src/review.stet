// What a reviewer needs in order to decide about each edit that was set aside.
import json { Json }
import ./edits { Action, EditId, Phone, Seq }
import ./features { Feature }
import ./ledger { Ledger }
import ./outcomes { Reason, SetAside }

pub data Item {
  phone: Phone,
  seq: Seq,
  reason: Reason,
  detail: Text,
  action: Action? = none,       // as the phone sent it
  line: Text? = none,           // in place of an action that couldn't be read
  real_ids: List<RealId> = [],  // for those of the action's temporary numbers that have one
  on_map: Feature? = none,      // as it was at the time of the conflict
}

pub Item is Json { action as "edit" }

pub data RealId { temporary_id: Int, id: Int }

// The oldest comes first, so a later list begins with all of an earlier one.
pub fn items(known: Ledger) -> List<Item> {
  known.outcomes.filter_map((id, outcome) => if outcome is :set_aside(why) {
    item(known, id, why)
  } else {
    none
  })
}

fn item(known: Ledger, id: EditId, why: SetAside) -> Item {
  common = Item {
    phone: id.phone,
    seq: id.seq,
    reason: why.reason,
    detail: why.detail,
    on_map: why.on_map,
  }

  match known.edits[id].content {
    :readable(action) => Item { ..common, action, real_ids: real_ids(known, id, action) }
    :unreadable(unreadable) => Item { ..common, line: unreadable.line }
  }
}

fn real_ids(known: Ledger, user: EditId, action: Action) -> List<RealId> {
  var found = List<RealId>()
  for number in Set.of(action.ids()) {
    if number > 0 { continue }
    feature = known.identify(user, number) catch SetAside(_) { continue }
    if feature is :real(id) { found.push(RealId { temporary_id: number, id }) }
  }

  found
}

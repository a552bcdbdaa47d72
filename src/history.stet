// All that has to outlast a run. Each change adds a record for the journal, and replaying those
// records makes the same changes again.
import json { Json }
import ./edits { Edit, EditId }
import ./ledger { Arrival, Ledger }
import ./plans { Plan, Verdict }

// The server applies the operations for a key at most once, however often they're sent.
pub data Upload { key: Text, plan: Plan }

// This ends the upload that has `key`. A plan with no operations needs no upload, and has none.
pub data Conclusion { key: Text?, verdicts: List<Verdict> }

pub type Record = received(Edit) | sending(Upload) | concluded(Conclusion)

// Records that are saved together, so that a crash keeps all of them or none.
pub data Page { records: List<Record> }
pub Page is Json { is_saved = true }

// Whatever is saved reads back the same.
claim every page: Page { json.decode_saved<Page>(json.encode(page)) == page }

pub type History {
  pub readonly known: Ledger = Ledger.new(),

  // Uploads that the server may or may not have applied. Their edits mustn't be planned again until
  // it has said which, or a new key would create their features a second time.
  pub readonly in_doubt: Map<Text, Plan> = Map(),
  pub readonly unsaved: List<Record> = [],
}
  // Each new edit, upload and outcome has a record, which stays until it's taken to be saved.
  claim every method except [take_unsaved, replay] {
    identical(@unsaved.first_items((old @unsaved).size), old @unsaved)
      and (every id, arrived in @known.edits {
        (old @known).edits.has(id)
          or (@unsaved.last() is some(:received(saved)) and identical(saved, arrived))
      })
      and (every key, plan in @in_doubt {
        identical((old @in_doubt).get(key), plan)
          or (@unsaved.last() is some(:sending(saved)) and identical(saved, Upload { key, plan }))
      })
      and every id, outcome in @known.outcomes {
        (old @known).outcomes.has(id)
          or (@unsaved.last() is some(:concluded(saved))
            and any verdict in saved.verdicts { identical(verdict, Verdict { id, outcome }) })
      }
  }

pub fn History.new() -> History { History {} }

pub fn History.receive(edit self, arrived: Edit) -> Arrival {
  arrival = @known.receive(arrived)
  if arrival is :accepted(_) { @unsaved.push(:received(arrived)) }
  arrival
}

pub fn History.begin(edit self, upload: Upload) {
  // A key is never shared, and an edit that has ended is never uploaded again.
  require not @in_doubt.has(upload.key)
  require upload.plan.verdicts.all(verdict => not @known.outcomes.has(verdict.id))

  @in_doubt[upload.key] = upload.plan
  @unsaved.push(:sending(upload))
}

pub fn History.conclude(edit self, conclusion: Conclusion) {
  claim every key: Text {
    conclusion.key == key or identical(@in_doubt.get(key), (old @in_doubt).get(key))
  }

  claim every verdict in conclusion.verdicts {
    identical(@known.outcomes.get(verdict.id), verdict.outcome)
  }

  claim every id, _ in @known.outcomes {
    (old @known).outcomes.has(id) or any verdict in conclusion.verdicts { verdict.id == id }
  }

  if conclusion.key is some(key) { _ = @in_doubt.swap_remove(key) }
  for verdict in conclusion.verdicts { @known.settle(verdict.id, verdict.outcome) }
  @unsaved.push(:concluded(conclusion))
}

// Returns the records that have been added since the last call.
pub fn History.take_unsaved(edit self) -> Page {
  claim identical(result.records, old @unsaved)

  Page { records: replace(edit @unsaved, []) }
}

pub fn History.replay(edit self, page: Page) {
  for record in page.records {
    match record {
      :received(arrived) => _ = @receive(arrived)
      // allow(slow-guard): it checks each of the upload's edits once.
      :sending(upload) => @begin(upload)
      :concluded(conclusion) => @conclude(conclusion)
    }
  }

  @unsaved.clear()
}

// Returns the edits that could be uploaded but have no outcome yet, in the order to upload them.
pub fn History.unsettled(self) -> List<EditId> {
  @known.released.filter(id => not @known.outcomes.has(id))
}

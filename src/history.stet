// All that has to outlast a run. Each change adds a record for the journal, and replaying those
// records makes the same changes again.
import json { Json }
import ./edits { Edit, EditId }
import ./ledger { Arrival, Ledger }
import ./plans { Plan, Verdict }

// The server applies the operations for a key at most once, however often they're sent.
pub data Upload { key: Text, plan: Plan }

// This ends the upload that has `key`. A plan with no operations needs no upload, and has none.
pub data Conclusion { key: Text?, verdicts: List<Verdict> }

pub type Record = received(Edit) | sending(Upload) | concluded(Conclusion)

// Records that are saved together, so that a crash keeps all of them or none.
pub data Page { records: List<Record> }
pub Page is Json { is_saved = true }

pub type History {
  pub readonly known: Ledger = Ledger.new(),

  // Uploads that the server may or may not have applied. Their edits mustn't be planned again until
  // it has said which, or a new key would create their features a second time.
  pub readonly in_doubt: Map<Text, Plan> = Map(),
  unsaved: List<Record> = [],
}

pub fn History.new() -> History { History {} }

pub fn History.receive(edit self, arrived: Edit) -> Arrival {
  arrival = @known.receive(arrived)
  if arrival is :accepted(_) { @unsaved.push(:received(arrived)) }
  arrival
}

pub fn History.begin(edit self, upload: Upload) {
  @in_doubt[upload.key] = upload.plan
  @unsaved.push(:sending(upload))
}

pub fn History.conclude(edit self, conclusion: Conclusion) {
  claim every verdict in conclusion.verdicts {
    identical(@known.outcomes.get(verdict.id), verdict.outcome)
  }

  claim every id, _ in @known.outcomes {
    (old @known).outcomes.has(id) or any verdict in conclusion.verdicts { verdict.id == id }
  }

  if conclusion.key is some(key) { _ = @in_doubt.swap_remove(key) }
  for verdict in conclusion.verdicts { @known.settle(verdict.id, verdict.outcome) }
  @unsaved.push(:concluded(conclusion))
}

// Returns the records that have been added since the last call.
pub fn History.take_unsaved(edit self) -> Page { Page { records: replace(edit @unsaved, []) } }

pub fn History.replay(edit self, page: Page) {
  for record in page.records {
    match record {
      :received(arrived) => _ = @receive(arrived)
      :sending(upload) => @begin(upload)
      :concluded(conclusion) => @conclude(conclusion)
    }
  }

  @unsaved.clear()
}

// Returns the edits that could be uploaded but have no outcome yet, in the order to upload them.
pub fn History.unsettled(self) -> List<EditId> {
  @known.released.filter(id => not @known.outcomes.has(id))
}

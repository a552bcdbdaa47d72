// Takes each bundle from its lookup to its receipts. This uses no ports: it's told what has
// arrived, and says what to save, print and send.
import backoff
import ./calls { Call, Reply }
import ./drafts { Stored }
import ./edits { Edit, EditId }
import ./history { Conclusion, History, Page, Upload }
import ./ledger { Ledger }
import ./outcomes { SetAside }
import ./plans { Plan, Verdict }
import ./receipts { Receipt }
import ./schedule { BundleId, BundleSize, Schedule }

pub type Jobs = Int where it >= 1

// `run_id` has to differ from every other run's, since the idempotency keys are made from it.
pub data Settings { bundle_size: BundleSize, jobs: Jobs, run_id: Text }

// The page has to be saved first, because the receipts and the calls rely on it.
pub data Output { page: Page, receipts: List<Receipt>, calls: List<Call> }

// A bundle that's under way.
type Run {
  edits: List<EditId>,  // those that have no outcome yet
  reach: BundleSize,    // how many to try at once, which shrinks to find one that's refused
  stale_count: Int = 0,
  upload: Text? = none,  // the key that the server has yet to answer
}

fn Run.next_part(self) -> [EditId] { @edits.first_items(@reach) }

pub type Uploader {
  pub readonly past: History,
  settings: Settings,
  queue: Schedule,
  runs: Map<BundleId, Run> = Map(),
  upload_count: Int = 0,
  receipts: List<Receipt> = [],
  calls: List<Call> = [],
}
  claim every _, run in @runs { run.reach <= @settings.bundle_size }
  claim every receipt in @receipts { is_backed(receipt, @past.known) }

// A receipt that says an edit is saved is about one in the ledger, and a final one gives its
// outcome.
spec fn is_backed(receipt: Receipt, known: Ledger) -> Bool {
  id = EditId { phone: receipt.phone, seq: receipt.seq }
  match receipt.status {
    :rejected => true
    :queued | :waiting => known.edits.has(id)
    else => receipts.is_true(receipt, known, id) and known.edits.has(id)
  }
}

// Carries on from where the last run stopped.
pub fn Uploader.new(take past: History, settings: Settings) -> Uploader {
  var uploader = Uploader { past, settings, queue: Schedule.new(settings.bundle_size) }
  var resumed = Set<EditId>()
  for key, plan in copy uploader.past.in_doubt {
    uploader.resume(Upload { key, plan })
    resumed.extend(plan.verdicts.map(verdict => verdict.id))
  }

  for id in uploader.past.unsettled() {
    if not resumed.has(id) { uploader.enqueue(id) }
  }

  uploader
}

fn Uploader.resume(edit self, upload: Upload) {
  ids = upload.plan.verdicts.map(verdict => verdict.id)
  bundle = @queue.resume(ids.flat_map(id => plans.features_of(@past.known, id)))
  @runs[bundle] = Run { edits: ids, reach: @settings.bundle_size, upload: upload.key }
  @calls.push(Call { bundle, request: :upload(upload) })
}

fn Uploader.enqueue(edit self, id: EditId) { @queue.add(id, plans.features_of(@past.known, id)) }

// Takes in edits that arrived together. A new one that can be uploaded gets its receipt when it's
// settled, and the others get one now.
pub fn Uploader.receive(edit self, batch: [Edit]) {
  arrivals = batch.map(arrived => @past.receive(arrived))
  for at, arrival in arrivals {
    id = batch[at].id
    match arrival {
      :accepted(released) => {
        for next in released { @enqueue(next) }
        receipt = receipts.receipt_for(@past.known, id)
        if receipt.status is :waiting { @receipts.push(receipt) }
      }
      :resent => @receipts.push(receipts.receipt_for(@past.known, id))
      :mismatched => @receipts.push(receipts.for_mismatch(id))
    }
  }
}

spec fn Uploader.plan_in_doubt(self, bundle: BundleId) -> Plan? {
  @past.in_doubt.get(try @runs.get(bundle)?.upload)
}

// Says whether a reply is grounds for a verdict.
spec fn Uploader.is_grounds_for(self, reply: Reply, verdict: Verdict) -> Bool {
  run = @runs.get(reply.bundle) else return false
  if reply.answer is :found(looked_up) {
    return any plan: Plan {
      plans.is_plan_for(plan, @past.known, run.next_part(), looked_up)
        and plan.operations.is_empty()
        and any planned in plan.verdicts { plans.is_final_form(verdict, planned, []) }
    }
  }

  plan = @plan_in_doubt(reply.bundle) else return false
  match reply.answer {
    :accepted(new_ids) => any planned in plan.verdicts {
      plans.is_final_form(verdict, planned, new_ids)
    }
    :refused(_) => verdict.outcome is :set_aside(why)
      and why.reason is :refused
      and any planned in plan.verdicts {
        planned.id == verdict.id and is_sole_suspect(plan, planned)
      }
    :stale | :found(_) => false
  }
}

spec fn is_sole_suspect(plan: Plan, verdict: Verdict) -> Bool {
  verdict.has_operation() and plan.verdicts.count(other => other.has_operation()) == 1
}

pub fn Uploader.hear(edit self, reply: Reply) {
  claim every id, outcome in @past.known.outcomes {
    (old @past).known.outcomes.has(id) or (old self).is_grounds_for(reply, Verdict { id, outcome })
  }

  // An accepted upload settles all of its edits, and a refusal settles the one that it must be
  // about.
  claim if (old self).plan_in_doubt(reply.bundle) is some(plan) {
    every verdict in plan.verdicts {
      if reply.answer is :accepted(_)
          or (reply.answer is :refused(_) and is_sole_suspect(plan, verdict)) {
        @past.known.outcomes.has(verdict.id)
      }
    }
  }

  // An upload stays in doubt until the server has answered it.
  claim every key, plan in (old @past).in_doubt {
    identical(@past.in_doubt.get(key), plan)
      or (reply.answer is not :found(_) and (old @runs).get(reply.bundle)?.upload == key)
  }

  // What's uploaded is a plan for the lookup that has just been heard, and is within the size
  // limit.
  claim every at, call in @calls {
    if at >= (old @calls).size and call.request is :upload(upload) {
      reply.answer is :found(looked_up)
        and plans.is_plan_for(
          upload.plan,
          (old @past).known,
          (old @runs)[reply.bundle].next_part(),
          looked_up,
        )
        and upload.plan.operations.size <= upload.plan.verdicts.size <= (old @settings).bundle_size
        and identical(@past.in_doubt.get(upload.key), upload.plan)
    }
  }

  bundle = reply.bundle
  match reply.answer {
    :found(looked_up) => return @submit(bundle, looked_up)
    :accepted(new_ids) => {
      upload = @answered_upload(bundle)
      @conclude(upload.key, upload.plan.final_verdicts(new_ids))
      @runs[bundle].stale_count = 0
    }
    :stale => {
      @conclude(@answered_upload(bundle).key, [])
      @runs[bundle].stale_count += 1
    }
    :refused(why) => @narrow_down(bundle, why)
  }

  @go_on(bundle)
}

// Starts the bundles that there's room for, and returns all that there is to do.
pub fn Uploader.take_output(edit self) -> Output {
  claim identical(result.page.records, (old @past).unsaved)
  claim every receipt in result.receipts { is_backed(receipt, @past.known) }

  // This adds only lookups, so it's `hear` that decides each upload.
  claim every at, call in result.calls {
    identical((old @calls).get(at), call) or call.request is :look_up(_, _)
  }

  while @runs.size < @settings.jobs and @queue.start_next() is some(bundle) {
    @runs[bundle.id] = Run { edits: bundle.edits, reach: @settings.bundle_size }
    @go_on(bundle.id)
  }

  Output {
    page: @past.take_unsaved(),
    receipts: replace(edit @receipts, []),
    calls: replace(edit @calls, []),
  }
}

// After `take_output`, this means that every edit is settled or waiting for a missing one.
pub fn Uploader.is_idle(self) -> Bool { @runs.is_empty() }

// Looks up what the bundle's remaining edits need, or finishes it if there are none.
fn Uploader.go_on(edit self, bundle: BundleId) {
  edit run = @runs[bundle]
  run.edits.retain(id => not @past.known.outcomes.has(id))

  // A phone can find a new feature on the map before its id is heard here. Only then do two bundles
  // turn out to share it, so the rest of this one has to wait for the other.
  if run.edits.is_empty() or not @queue.is_alone(bundle) {
    @queue.finish(bundle, run.edits)
    _ = @runs.swap_remove(bundle)
    return
  }

  delay = if run.stale_count == 0 { 0s } else { backoff.delay_after(run.stale_count, 50ms, 10s) }
  ids = plans.ids_to_look_up(@past.known, run.next_part())
  @calls.push(Call { bundle, request: :look_up(ids, delay) })
}

fn Uploader.submit(edit self, bundle: BundleId, looked_up: [Stored]) {
  plan = plans.plan(@past.known, @runs[bundle].next_part(), looked_up)
  if plan.operations.is_empty() {
    @conclude(none, plan.final_verdicts([]))
    return @go_on(bundle)
  }

  @upload_count += 1
  upload = Upload { key: "{@settings.run_id}-{@upload_count}", plan }
  @past.begin(upload)  // allow(slow-guard): it checks each of the upload's edits once.
  @runs[bundle].upload = upload.key
  @calls.push(Call { bundle, request: :upload(upload) })
}

fn Uploader.answered_upload(edit self, bundle: BundleId) -> Upload {
  key = @runs[bundle].upload.take() else panic("only an upload gets this answer")
  Upload { key, plan: @past.in_doubt[key] }
}

// The server doesn't say which operation it refused, so half as many edits are tried each time,
// until one is refused by itself.
fn Uploader.narrow_down(edit self, bundle: BundleId, why: Str) {
  claim (old self).plan_in_doubt(bundle) is some(plan) and every verdict in plan.verdicts {
    if is_sole_suspect(plan, verdict) { @past.known.outcomes.has(verdict.id) }
  }

  claim every key: Text {
    (old @runs).get(bundle)?.upload == key
      or identical(@past.in_doubt.get(key), (old @past).in_doubt.get(key))
  }

  upload = @answered_upload(bundle)
  suspects = upload.plan.verdicts.filter(verdict => verdict.has_operation())
  if suspects is [culprit] {
    outcome = SetAside { reason: :refused, detail: why }
    @conclude(upload.key, [Verdict { id: culprit.id, outcome: :set_aside(outcome) }])
    @runs[bundle].reach = @settings.bundle_size
  } else {
    @conclude(upload.key, [])
    @runs[bundle].reach = min(upload.plan.verdicts.size / 2, @settings.bundle_size)
  }
}

fn Uploader.conclude(edit self, key: Text?, verdicts: [Verdict]) {
  claim every other: Text {
    key == other or identical(@past.in_doubt.get(other), (old @past).in_doubt.get(other))
  }

  claim every verdict in verdicts { @past.known.outcomes.has(verdict.id) }
  claim every id, outcome in @past.known.outcomes {
    (old @past).known.outcomes.has(id)
      or any verdict in verdicts { identical(verdict, Verdict { id, outcome }) }
  }

  @past.conclude(Conclusion { key, verdicts: copy verdicts })
  for verdict in verdicts {
    @receipts.push(receipts.receipt_for(@past.known, verdict.id))
    if verdict.outcome is :done(done)
        and @past.known.edits[verdict.id].content is :readable(:create(_)) {
      @queue.link(:to_be_created_by(verdict.id), :real(done.id))
    }
  }
}

// An uploader and a map, with the calls between them held until the test lets each one through.
// After each step, the rig checks the rules that have to hold at every moment, and has a referee
// check each upload and each final receipt.
import ./calls { Answer, Call, Reply }
import ./edits { Action, Edit, EditId }
import ./fake_map { FakeMap }
import ./history { History, Page }
import ./receipts { Receipt, Status }
import ./referees { Referee }
import ./samples { numbers_in, sent }
import ./schedule { BundleSize }
import ./uploader { Jobs, Settings, Uploader }

// A call that the map has carried out, and whose reply is still on its way.
pub data Served { call: Call, answer: Answer, map: FakeMap }

pub data Rig {
  settings: Settings,
  uploader: Uploader,
  map: FakeMap = FakeMap {},
  referee: Referee = Referee.new(),
  pages: List<Page> = [],
  receipts: List<Receipt> = [],
  finals: Map<EditId, Receipt> = Map(),
  calls: List<Call> = [],
  served: List<Served> = [],
}

pub fn Rig.new(bundle_size: BundleSize = 10, jobs: Jobs = 4) -> Rig {
  settings = Settings { bundle_size, jobs, run_id: "run" }
  Rig { settings, uploader: Uploader.new(History.new(), settings) }
}

pub fn Rig.collect(edit self) {
  output = @uploader.take_output()
  @pages.push(output.page)
  for receipt in output.receipts { @note_receipt(receipt) }
  for call in output.calls {
    if call.request is :upload(upload) { @referee.note_upload(upload.key) }
    @calls.push(call)
  }

  @check_calls()
}

fn Rig.note_receipt(edit self, receipt: Receipt) {
  @receipts.push(receipt)
  id = EditId { phone: receipt.phone, seq: receipt.seq }
  if receipt.status is :rejected { return }
  if @finals.get(id) is some(final) {
    expect receipt == final
  } else if receipt.status is not :queued | :waiting {
    @referee.check_final(id, receipt)
    @finals[id] = receipt
  }
}

// No call is about a feature that another one is, and no upload is over the size limit.
fn Rig.check_calls(self) {
  var in_use = Set<Text>()
  for call in @calls + @served.map(served => served.call) {
    names = match call.request {
      :look_up(ids, _) => ids.map(id => "{id}")
      :upload(upload) => upload.plan.verdicts.flat_map(verdict => @features_named(verdict.id))
    }

    expect names.filter(name => in_use.has(name)) == []
    in_use.extend(names)
    if call.request is :upload(upload) {
      expect upload.plan.operations.size <= upload.plan.verdicts.size <= @settings.bundle_size
    }
  }
}

// Names each of an edit's features by its real id, or as its phone's own until a receipt gives one.
// A number that will never have a feature is left out.
fn Rig.features_named(self, id: EditId) -> List<Text> {
  :readable(action) = @uploader.past.known.edits[id].content else return []
  numbers_in(action).filter_map(number => {
    if @find_real_id(id.phone, number) is some(real_id) { return some("{real_id}") }
    is_set_aside = @finals.any(
      (other, _) => other.phone == id.phone
        and @uploader.past.known.edits[other].content is :readable(:create(create))
        and create.id == number
    )
    if is_set_aside { none } else { some("{id.phone}'s {number}") }
  })
}

pub fn Rig.receive(edit self, batch: [Edit]) {
  for made in batch { @referee.note_edit(made) }
  @uploader.receive(batch)
  @collect()
}

pub fn Rig.send(edit self, phone: Str, actions: [Action]) {
  @receive(List.filled_by(actions.size, at => sent(phone, at + 1, actions[at])))
}

// Has the map carry out a call, and holds its reply back.
pub fn Rig.serve(edit self, at: Size = 0) {
  call = @calls.remove(at)
  was = copy @map
  answer = match call.request {
    :look_up(ids, _) => Answer.found(@map.look_up(ids))
    :upload(upload) => @map.upload(upload.key, upload.plan.operations)
  }

  if call.request is :upload(upload) and not was.answers.has(upload.key) {
    @referee.check_upload(upload, answer, was, @map)
  }

  @served.push(Served { call, answer, map: was })
}

pub fn Rig.deliver(edit self, at: Size = 0) {
  served = @served.remove(at)
  if served.answer is :found(_) { @referee.note_lookup(served.map) }
  @uploader.hear(Reply { bundle: served.call.bundle, answer: served.answer })
  @collect()
}

pub fn Rig.step(edit self, at: Size = 0) {
  @serve(at)
  @deliver(@served.size - 1)
}

pub fn Rig.finish(edit self) {
  while not @served.is_empty() { @deliver() }
  while not @calls.is_empty() { @step() }
  expect @uploader.is_idle() and @uploader.past.unsettled().is_empty()
}

// Starts a new run from the saved pages, which have to hold all that the old one knew.
pub fn Rig.restart(edit self) {
  var past = History.new()
  for page in @pages { past.replay(page) }
  expect past == @uploader.past
  @uploader = Uploader.new(past, Settings { ..@settings, run_id: "run{@pages.size}" })
  @calls.clear()
  @served.clear()
  @collect()
}

pub fn Rig.statuses(self) -> List<Status> {
  @receipts.sorted_by(receipt => receipt.seq).map(receipt => receipt.status)
}

// Returns the id that the phone's receipts gave it for one of its numbers.
fn Rig.find_real_id(self, phone: Str, number: Int) -> Int? {
  if number > 0 { return number }
  @receipts.first_where(receipt => receipt.phone == phone and receipt.temporary_id == number)?.id
}

pub fn Rig.real_id(self, phone: Str, number: Int) -> Int {
  @find_real_id(phone, number) else panic("no receipt has that number")
}

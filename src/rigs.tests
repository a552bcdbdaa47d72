// An uploader and a map, with the calls between them held until the test lets each one through.
import ./calls { Answer, Call, Reply }
import ./edits { Action }
import ./fake_map { FakeMap }
import ./history { History, Page }
import ./receipts { Receipt, Status }
import ./samples { sent }
import ./schedule { BundleSize }
import ./uploader { Jobs, Settings, Uploader }

pub data Rig {
  settings: Settings,
  uploader: Uploader,
  map: FakeMap = FakeMap {},
  pages: List<Page> = [],
  receipts: List<Receipt> = [],
  calls: List<Call> = [],
}

pub fn Rig.new(bundle_size: BundleSize = 10, jobs: Jobs = 4) -> Rig {
  settings = Settings { bundle_size, jobs, run_id: "run" }
  Rig { settings, uploader: Uploader.new(History.new(), settings) }
}

pub fn Rig.collect(edit self) {
  output = @uploader.take_output()
  @pages.push(output.page)
  @receipts.extend(output.receipts)
  @calls.extend(output.calls)
}

pub fn Rig.send(edit self, phone: Str, actions: [Action]) {
  @uploader.receive(List.filled_by(actions.size, at => sent(phone, at + 1, actions[at])))
  @collect()
}

// Has the map carry out a call, and returns the reply without delivering it.
pub fn Rig.serve(edit self, at: Size = 0) -> Reply {
  call = @calls.remove(at)
  answer = match call.request {
    :look_up(ids, _) => Answer.found(@map.look_up(ids))
    :upload(upload) => @map.upload(upload.key, upload.plan.operations)
  }

  Reply { bundle: call.bundle, answer }
}

pub fn Rig.step(edit self, at: Size = 0) {
  reply = @serve(at)
  @uploader.hear(reply)
  @collect()
}

pub fn Rig.finish(edit self) {
  while not @calls.is_empty() { @step() }
  expect @uploader.is_idle() and @uploader.past.unsettled().is_empty()
}

pub fn Rig.restart(edit self) {
  var past = History.new()
  for page in @pages { past.replay(page) }
  @uploader = Uploader.new(past, Settings { ..@settings, run_id: "run{@pages.size}" })
  @calls.clear()
  @collect()
}

pub fn Rig.statuses(self) -> List<Status> {
  @receipts.sorted_by(receipt => receipt.seq).map(receipt => receipt.status)
}

// Returns the id that the phone's receipts gave it for one of its numbers.
pub fn Rig.real_id(self, phone: Str, number: Int) -> Int {
  if number > 0 { return number }
  @receipts.first_where(receipt => receipt.phone == phone and receipt.temporary_id == number)?.id
    else panic("no receipt has that number")
}

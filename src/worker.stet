// Runs the uploader. One task reads edits, several call the map server, and one owns the uploader
// and the journal and hears from all the others.
import io
import json
import queue
import system
import tasks
import ./calls { Call, Reply }
import ./input { Batch, Input }
import ./journal { Journal }
import ./map_server { MapServer }
import ./receipts { Receipt }
import ./uploader { Jobs, Uploader }

const inbox_size = 256

pub type Failure = not_authorized | unreadable_input(LogLine)

// `rejected` counts the lines that weren't saved, and `queued` the edits left for the next run.
pub data Summary { rejected: Int, queued: Int }

type News = arrived(Batch) | end_of_input | replied(Reply) | failed(Failure)

shared port Inbox = queue.Queue<News> { handle }
shared port Outbox = queue.Queue<Call> { handle }

fn inbox(take request: queue.Request<News>) -> queue.Response<News> { Inbox.handle(request) }
fn outbox(take request: queue.Request<Call>) -> queue.Response<Call> { Outbox.handle(request) }

// A put fails only when the run is ending, and then nobody needs the news.
fn announce(take news: News) { _ = queue.put(inbox, news) }

// Uploads the edits on standard input. Once that has ended, it returns when there's nothing left to
// upload, or when no edit has been settled for as long as `patience`.
pub fn run(
  edit work: Uploader,
  edit log: Journal,
  server: MapServer,
  jobs: Jobs,
  patience: Duration,
) -> Summary {
  // `carry_out` is the only way for the uploader's output to leave, and it saves first.
  claim never uses Uploader.take_output except [carry_out]

  // The owner mustn't wait for room in the outbox while the callers wait for room in the inbox.
  with Inbox = queue.Queue<News>.new(inbox_size), Outbox = queue.Queue<Call>.new(system.no_limit) {
    tasks.cancel_when(
      () => coordinate(edit work, edit log, patience),
      () => { _ = tasks.all(read_input, () => make_calls(server, jobs)) },
    )
  }
}

fn coordinate(edit work: Uploader, edit log: Journal, patience: Duration) -> Summary {
  // Only time spent waiting for news counts, since a slow disk or reader isn't the server's fault.
  var rejected = 0, has_input_ended = false, waited = 0s
  loop {
    rejected += carry_out(edit work, edit log)
    if has_input_ended and work.is_idle() { break }

    began = Clock.monotonic()
    time_left = if has_input_ended { patience - waited } else { forever }
    :ok(all_news) = tasks.limit_waits(time_left, () => queue.pop_many(inbox, inbox_size)) else break
    if has_input_ended { waited += Clock.monotonic() - began }

    settled_before = work.past.known.outcomes.size
    for news in all_news {
      match news {
        :arrived(batch) => {
          work.receive(batch.edits)
          rejected += batch.bad_lines
        }
        :end_of_input => has_input_ended = true
        :replied(reply) => work.hear(reply)
        :failed(failure) => fail failure
      }
    }

    if work.past.known.outcomes.size > settled_before { waited = 0s }
  }

  queued = work.past.unsettled()
  print_receipts(queued.map(id => receipts.receipt_for(work.past.known, id)))
  Summary { rejected, queued: queued.size }
}

// Does what the uploader asks, and returns how many edits it rejected.
fn carry_out(edit work: Uploader, edit log: Journal) -> Int {
  // No receipt or call goes out until what it relies on has been saved.
  claim before release(released) {
    any Journal.save(_, page) returned _ { identical(page, released.page) }
  }

  output = work.take_output()
  log.save(output.page)
  release(output)
  output.receipts.count(receipt => receipt.status is :rejected)
}

fn release(output: uploader.Output) {
  for call in output.calls { _ = queue.put(outbox, call) }
  print_receipts(output.receipts)
}

fn print_receipts(all: [Receipt]) {
  if not all.is_empty() {
    io.write_stdout(all.map(receipt => "{json.encode(receipt)}\n").join(""))
  }
}

fn make_calls(server: MapServer, jobs: Jobs) {
  tasks.workers(
    max_tasks: jobs,
    () => queue.pop(outbox),
    call => {
      answer = server.ask(call.request) catch stopped {
        if stopped is :not_authorized { announce(:failed(:not_authorized)) }
        return
      }

      announce(:replied(Reply { bundle: call.bundle, answer }))
    },
  )
}

fn read_input() {
  var lines = Input.new()
  while not lines.has_ended {
    batch = lines.next_batch() catch e { return announce(:failed(:unreadable_input("{e}"))) }
    announce(:arrived(batch))
  }

  announce(:end_of_input)
}

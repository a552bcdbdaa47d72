// Keeps the history on disk. Its pages are never dropped, since a phone may resend an edit or use
// one of its temporary numbers at any later time.
import backoff
import error
import json
import server/wal
import ./history { History, Page }

const log_name = "journal"

pub unique type Journal { log: wal.BlockingLog }

// Opens or creates the journal in a folder, and keeps other writers out until the program ends.
pub fn open(folder: Path) -> (Journal, History) {
  claim if succeeds { wal.BlockingLog.is_ok returned true }

  var past = History.new()
  log = wal.open_blocking(folder, log_name, record => replay(edit past, record))

  // What was replayed may not be on the disk until the log has been copied, so nothing may rely on
  // it.
  if not log.is_ok() { fail error.other("the disk needs room for a copy of it") }
  (Journal { log }, past)
}

// Reads the journal without opening it to write, so it works while an upload is running.
pub fn read_history(folder: Path) -> History {
  // It's busy if an upload starts just then, since that rewrites the log.
  backoff.retry(should_retry: e => e.cause is :busy, attempt: () => {
    var past = History.new()
    wal.read(folder, log_name, record => replay(edit past, record))
    past
  })
}

fn replay(edit past: History, record: [u8]) -> Bool {
  past.replay(json.decode_saved<Page>(record) catch _ { return false })
  true
}

// Returns once the page would survive a power cut.
pub fn Journal.save(edit self, page: Page) {
  claim if succeeds and not page.records.is_empty() {
    any wal.BlockingLog.append(_, saved) returned _ { json.spells(saved, page) }
  }

  if not page.records.is_empty() { @log.append(json.encode(page)) }
}

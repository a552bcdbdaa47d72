import error
import system { FakeDisk }
import ./samples { create, point, sent }

with Fs, Disk, FileInfo, FileControl = FakeDisk.new()

// Saves one more edit, and returns how many there are.
fn add_edit() -> Int {
  var (journal, past) = open("state")
  seq = past.known.first_missing("amina")
  _ = past.receive(sent("amina", seq, create(-seq, point())))
  journal.save(past.take_unsaved())
  past.known.edits.size
}

test "what's saved is there after a power cut" {
  expect add_edit() == 1
  Disk.restart(each(0..10))
  expect add_edit() == 2
}

test "a record that can't be read is an error, and not an empty history" {
  var log = wal.open_blocking("state", log_name, _ => true)
  log.append(`{"records":[{"from_the_future":1}]}`)
  Disk.restart(0)
  expect add_edit() fails error.Error { cause: :damaged, .. }
}

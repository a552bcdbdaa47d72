import system { FakeDisk }
import ./samples { create, point, sent }

with Fs, Disk, FileInfo, FileControl = FakeDisk.new()

// Saves one more edit, and returns how many there are.
fn add_edit() -> Int {
  var (journal, past) = open("state")
  seq = past.known.first_missing("amina")
  _ = past.receive(sent("amina", seq, create(-seq, point())))
  journal.save(past.take_unsaved())
  past.known.edits.size
}

test "what's saved is there after a power cut" {
  expect add_edit() == 1
  Disk.restart(each(0..10))
  expect add_edit() == 2
}

test "a record that can't be read is an error, and not an empty history" {
  var log = wal.open_blocking("state", log_name, _ => true)
  log.append(`{"records":[{"from_the_future":1}]}`)
  Disk.restart(0)
  expect add_edit() fails error.Error { cause: :damaged, .. }
}

fn count_edits() -> Int { open("state").1.known.edits.size }

// A run uploads and prints receipts from what it has read, before it has anything to save.
test "whatever a run reads at its start is still there after a power cut" {
  expect add_edit() == 1
  {
    var (journal, past) = open("state")
    _ = past.receive(sent("amina", 2, create(-2, point("a={"x".repeat(each(1, 10_000))}"))))
    Disk.snapshot_at = each(0..8)  // The run is killed before each change that the save makes.
    Disk.failing_syncs = each(0, 1, 5)
    journal.save(past.take_unsaved()) catch _ {}
  }

  var disk = Disk.at_snapshot()
  disk.failing_syncs = 0
  is_full = each(true, false)
  if is_full { disk.free_bytes = 0 }
  with Fs, Disk, FileInfo, FileControl = edit disk {
    seen = count_edits() catch _ {
      expect is_full
      1
    }

    Disk.restart(0)
    Disk.free_bytes = 1 << 30
    expect count_edits() >= seen
  }
}

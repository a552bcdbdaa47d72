// Reads edits from standard input, a batch at a time.
import io
import tasks
import ./edits { Edit, NotAnEdit }

// Edits that arrive this close together are scheduled together, so that a path's points aren't sent
// off one by one just ahead of it.
const gathering_time = 500ms
const max_batch_size = 10_000

pub data Batch { edits: List<Edit> = [], bad_lines: Int = 0 }

pub unique type Input {
  reader: io.Reader,
  line_number: Int = 0,
  pub readonly has_ended: Bool = false,
}

pub fn Input.new() -> Input { Input { reader: io.stdin() } }

// Waits for a line, and then gathers those that follow it closely.
pub fn Input.next_batch(edit self) -> Batch {
  var batch = Batch {}
  @read_into(edit batch)
  tasks.limit_waits(gathering_time, () => {
    while not @has_ended and batch.edits.size < max_batch_size {
      // A line that's still arriving when the time is up stays unread, for the next batch.
      @read_into(edit batch) catch e {
        if tasks.is_canceled() { break } else { fail e }
      }
    }
  })

  batch
}

fn Input.read_into(edit self, edit batch: Batch) {
  line = @reader.read_line() else {
    @has_ended = true
    return
  }

  @line_number += 1
  if line.trim().is_empty() { return }
  parsed = edits.parse(line) catch NotAnEdit(mistake) {
    Log.line("map-uploader: line {@line_number} isn't an edit: {mistake.problem}")
    batch.bad_lines += 1
    return
  }

  batch.edits.push(parsed)
}

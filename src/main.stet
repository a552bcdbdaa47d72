// map-uploader COMMAND --state FOLDER
//
// Uploads mappers' offline edits to the map server at MAP_URL, with the token in MAP_TOKEN.
import cli
import error
import io
import json
import uuid
import ./history
import ./journal
import ./map_server
import ./review
import ./schedule { BundleSize }
import ./uploader { Jobs, Settings, Uploader }
import ./worker

// Only a reply from the map server settles an edit or starts an upload, as `hear` claims.
claim never uses history.History.conclude except [Uploader.hear, history.History.replay]
claim never uses history.History.begin except [Uploader.hear, history.History.replay]

// Uploads mappers' offline edits to the map server at MAP_URL, with the token in MAP_TOKEN.
data Options {
  state: cli.File,  // the folder that keeps every edit and its outcome between runs
  command: Command,
}

type Command =
  | upload(Upload)  // upload the edits on standard input, and print their receipts
  | review          // print the edits that were set aside

data Upload {
  bundle_size: BundleSize = 100,  // the most edits in one bundle
  jobs: Jobs = 4,                 // how many bundles to upload at once
  patience: Patience = 2m,        // after the input ends, stop if nothing is settled for this long
}

type Patience = Duration where it > 0s

Options is cli.Cli { state as "--state FOLDER", command as "COMMAND" }
Upload is cli.Cli { patience as "--patience DURATION" }

table Exit     | code: u8 {
  success      | 0
  rejected     | 1
  bad_setting  | 2
  still_queued | 3
  io_failed    | 4
}

fn report(exit: Exit, message: LogLine) -> u8 { io.report(exit.code, "map-uploader: {message}") }

fn upload(folder: Path, options: Upload) -> u8 {
  server = map_server.from_env() catch e { return report(:bad_setting, "{e}") }
  var (log, past) = journal.open(folder) catch e {
    return report(:io_failed, "can't open the journal: {e}")
  }

  run_id = "{uuid.v4(Random.bytes(16))}"
  var work =
    Uploader.new(past, Settings { bundle_size: options.bundle_size, jobs: options.jobs, run_id })
  summary = worker.run(edit work, edit log, server, options.jobs, options.patience) catch e {
    return match e {
      worker.Failure(:not_authorized) => report(:bad_setting, "the map server refused MAP_TOKEN")
      worker.Failure(:unreadable_input(why)) => report(:io_failed, "can't read the edits: {why}")
      error.Error(why) => report(:io_failed, "can't save to the journal: {why}")
      io.Error(why) => report(:io_failed, "can't print the receipts: {why}")
    }
  }

  if summary.queued > 0 {
    report(
      :still_queued,
      "gave up on the map server; edits saved for the next run: {summary.queued}",
    )
  } else if summary.rejected > 0 {
    report(:rejected, "lines that weren't saved: {summary.rejected}")
  } else {
    Exit.success.code
  }
}

fn print_review(folder: Path) -> u8 {
  past = journal.read_history(folder) catch e {
    return report(:io_failed, "can't read the journal: {e}")
  }

  io.with_stdout(add => {
    for item in review.items(past.known) { add("{json.encode(item)}\n") }
  }) catch e {
    return report(:io_failed, "can't print the list: {e}")
  }

  Exit.success.code
}

fn main() -> u8 {
  options = cli.read<Options>("map-uploader") catch e { return cli.report(e) }
  match options.command {
    :upload(chosen) => upload(options.state.path(), chosen)
    :review => print_review(options.state.path())
  }
}

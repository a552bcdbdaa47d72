// These tests run the real main against a fake map server, on a simulated network, disk and clock.
import json { Json }
import tasks
import server/scenarios {
  Behavior, CommandResult, FakeResponse, PeerRequest, Peers, becomes_true, checkpoint, main_host,
  peer_address, power_loss, run_command, set_peer, set_peer_behavior, start_command, wait,
}
import ./drafts { Operation }
import ./fake_map { FakeMap }
import ./receipts { Receipt }
import ./samples { change, create, line, path, point, too_precise }

shared type Server { map: FakeMap = FakeMap {} }

Server is Peers {
  fn respond(edit self, request: PeerRequest) -> FakeResponse {
    if request.header("authorization") != "Bearer secret" { return FakeResponse { status: 401 } }
    match request.route {
      ["GET", "features"] => {
        ids = request.query["ids"].split(',').map(id => id.to_int() else panic("a bad id"))
        FakeResponse { body: "\{\"features\":{json.encode(@map.look_up(ids))}\}" }
      }
      ["POST", "bundles"] => {
        key = request.header("idempotency-key") else panic("an upload has a key")
        sent = json.try_decode<SentBundle>(request.body) else panic("a bad bundle")
        match @map.upload(key, sent.operations) {
          :accepted(ids) => FakeResponse { body: "\{\"new_ids\":{json.encode(ids)}\}" }
          :refused(why) => FakeResponse {
            status: 422,
            body: json.object().put("error", why).finish(),
          }
          else => FakeResponse { status: 412 }
        }
      }
      else => FakeResponse { status: 404 }
    }
  }
}

data SentBundle is Json { operations: List<Operation> }

// The map starts with one tap, which is point 7.
fn server_with_tap() -> Server {
  var map = FakeMap {}
  map.put(7, point("name=Tap"))
  Server { map }
}

with scenarios, Peers = server_with_tap()

fn with_tool(scene: fn()) {
  variables: [Str] = ["MAP_URL={peer_address("map")}", "MAP_TOKEN=secret"]
  scenarios.run(main, autostart: false, settings: variables, scene)
}

const upload_command = "--state state upload"

// A new point, and a path from it to the tap.
fn footpath(phone: Str) -> Text {
  line(phone, 1, create(-1, point("by={phone}")))
    + line(phone, 2, create(-2, path([-1, 7], "by={phone}")))
}

test "edits are uploaded, and a resend gets the same receipts and creates nothing" {
  receipts = """
    \{"phone":"amina","seq":1,"status":"uploaded","temporary_id":-1,"id":501\}
    \{"phone":"amina","seq":2,"status":"uploaded","temporary_id":-2,"id":502\}

    """
  with_tool(() => {
    notice = "journal: journal wasn't in state, so a new empty one was created there\n"
    for stderr in [notice, ""] {
      expect run_command(upload_command, input: footpath("amina"))
        == CommandResult { stdout: receipts, stderr }
    }

    expect Peers.map.applied_sizes == [2]
    expect Peers.map.feature(502) == path([501, 7], "by=amina")
  })
}

test "a line that can't be saved is reported, and the others go on" {
  with_tool(() => {
    input = "\{\"phone\n\n" + footpath("amina") + line("amina", 1, change(7, point(), point("a=1")))
    run = run_command(upload_command, input: input)
    expect run.exit_code == 1
    expect run.stderr.contains("line 1 isn't an edit") and run.stderr.contains("weren't saved: 2")
    expect run.stdout.lines()[0]
      == `{"phone":"amina","seq":1,"status":"rejected","detail":"a different edit already has this number"}`
    expect Peers.map.stored.size == 3
  })
}

fn receipts_in(output: Str) -> List<Receipt> {
  // A kill can cut the last line short.
  (whole_lines, rest) = output.cut_last('\n')
  if rest is none { return [] }
  whole_lines.lines().map(one => json.try_decode<Receipt>(one) else panic("a bad receipt"))
}

test "independent bundles are uploaded at once, up to the number of jobs" {
  with_tool(() => {
    set_peer_behavior("map", Behavior { path: "/bundles", delay: 10s })
    since = checkpoint()
    process = start_command("{upload_command} --jobs 3")
    for seq in 1..=5 { process.type_text(line("amina", seq, create(-seq, point()))) }
    process.close_input()
    wait(5s)
    expect since.outgoing_calls("POST").size == 3
    expect process.wait_for_exit(20s) == 0 and Peers.map.stored.size == 6
  })
}

test "receipts come while the input is open, and a line may arrive in pieces" {
  with_tool(() => {
    process = start_command(upload_command)
    input = footpath("amina")
    process.type_text(input[..input.size - 9])
    expect becomes_true(2s, () => receipts_in(process.stdout()).size == 1)
    wait(1m)
    process.type_text(input[input.size - 9..])
    expect becomes_true(2s, () => receipts_in(process.stdout()).size == 2)
    process.close_input()
    expect process.wait_for_exit(1s) == 0
    expect Peers.map.feature(502) == path([501, 7], "by=amina")
  })
}

test "a path that arrives before its point waits for it, even until another run" {
  with_tool(() => {
    [first, second] = footpath("amina").lines() else panic("a footpath has two edits")
    early = run_command(upload_command, input: second)
    expect early.exit_code == 0
    expect early.stdout.lines() == [`{"phone":"amina","seq":2,"status":"waiting","missing_seq":1}`]
    expect receipts_in(run_command(upload_command, input: first).stdout).map(receipt => receipt.id)
      == [501, 502]
  })
}

test "an outage is waited out while the input is open" {
  with_tool(() => {
    set_peer("map", :status(503))
    process = start_command("{upload_command} --patience 5s")
    process.type_text(footpath("amina"))
    wait(10m)
    set_peer("map", :ok)
    expect becomes_true(1m, () => receipts_in(process.stdout()).size == 2)
    process.close_input()
    expect process.wait_for_exit(1s) == 0
  })
}

test "when the server is down or refuses the token, the edits are kept for the next run" {
  (status, exit_code) = each((503, 3), (401, 2))
  with_tool(() => {
    set_peer("map", :status(status))
    expect run_command(upload_command, input: footpath("amina")).exit_code == exit_code
    set_peer("map", :ok)
    expect run_command(upload_command).exit_code == 0
    expect Peers.map.feature(502) == path([501, 7], "by=amina")
  })
}

test "patience starts again each time an edit is settled" {
  with_tool(() => {
    set_peer_behavior("map", Behavior { path: "/bundles", delay: 10s })
    expect run_command(
      "{upload_command} --bundle-size 1 --patience 15s",
      input: footpath("amina"),
    ).exit_code == 0
  })
}

test "a server that always says a bundle is stale doesn't keep the run going" {
  with_tool(() => {
    set_peer_behavior("map", Behavior { path: "/bundles", response: :status(412) })
    run = run_command(upload_command, input: footpath("amina"))
    expect run.exit_code == 3
    expect receipts_in(run.stdout).map(receipt => receipt.status) == [:queued, :queued]
  })
}

// Two phones use the same numbers, and rename the tap differently.
fn busy_day() -> Text {
  ["amina", "brian"]
    .map(
      phone => footpath(phone) + line(phone, 3, change(7, point("name=Tap"), point("name={phone}")))
    )
    .join("")
}

// Sends the day's edits again, and checks the map and every earlier receipt against the result.
fn check_busy_day(earlier_output: Str) {
  run = run_command(upload_command, input: busy_day())
  expect run.exit_code == 0

  // An edit that's settled before its resend is read gets the same receipt twice.
  var finals = receipts_in(run.stdout)
    .filter(receipt => receipt.status is not :queued)
    .sorted_by(receipt => (receipt.phone[..], receipt.seq))
  finals.dedup()
  expect finals.size == 6 and Peers.map.stored.size == 5
  expect receipts_in(earlier_output)
    .all(receipt => receipt.status is :queued or finals.has(receipt))
  for own in finals.chunks(3) {
    (point_id, path_id) = (own[0].id else panic("no point"), own[1].id else panic("no path"))
    expect Peers.map.feature(point_id) == point("by={own[0].phone}")
    expect Peers.map.feature(path_id) == path([point_id, 7], "by={own[0].phone}")

    has_won = Peers.map.feature(7) == point("name={own[0].phone}")
    expect own[2].status == if has_won { :uploaded } else { :set_aside }
  }

  expect Peers.map.stored[7].version == 2
}

test "whatever fails, each feature is created once and each receipt holds" {
  set_time_limit(120s)
  with_tool(() => {
    run = simulate(() => run_command("{upload_command} --bundle-size 3", input: busy_day()))
    power_loss()
    check_busy_day(run.stdout)
  })
}

test "two runs that start at once, on a flaky server, create each feature once" {
  set_time_limit(120s)
  with_tool(() => {
    set_peer("map", :flaky(30))
    runs = simulate(
      only: [],
      () => tasks.map_index(2, _ => run_command(upload_command, input: busy_day())),
    )
    set_peer("map", :ok)
    check_busy_day(runs.map(run => run.stdout).join(""))
  })
}

test "a reviewer sees both sides of each conflict, even while an upload is running" {
  with_tool(() => {
    expect run_command("--state state review").exit_code == 4

    process = start_command(upload_command)
    process.type_text(
      footpath("amina") + line("amina", 3, change(-2, path([-1, 7]), path([-1, 7], "by=me")))
    )
    wait(2s)
    process.type_text(
      `{"phone":"amina","seq":4,"op":"create","id":1,"after":{"shape":{"path":[1,2]}}}` + "\n"
    )
    wait(2s)

    run = run_command("--state state review")
    expect run.exit_code == 0
    expect run.stdout.lines() == [
      `{"phone":"amina","seq":3,"reason":"conflict","detail":"the map differs from what the mapper saw in the tag \"by\"",`
        + `"edit":{"op":"change","id":-2,"before":{"shape":{"path":[-1,7]},"tags":{}},`
        + `"after":{"shape":{"path":[-1,7]},"tags":{"by":"me"}}},`
        + `"real_ids":[{"temporary_id":-2,"id":502},{"temporary_id":-1,"id":501}],`
        + `"on_map":{"shape":{"path":[501,7]},"tags":{"by":"amina"}}}`,
      `{"phone":"amina","seq":4,"reason":"unreadable","detail":"a new feature needs a negative id",`
        + `"line":"{\"phone\":\"amina\",\"seq\":4,\"op\":\"create\",\"id\":1,`
        + `\"after\":{\"shape\":{\"path\":[1,2]}}}","real_ids":[]}`,
    ]
    process.close_input()
    expect process.wait_for_exit(1s) == 0
  })
}

// ## Edits that can't be read

// Returns how each edit ended, in order of their numbers.
fn endings_in(output: Str) -> List<Text> {
  receipts_in(output)
    .sorted_by(receipt => receipt.seq)
    .map(receipt => copy (receipt.reason?.name else receipt.status.name))
}

test "a path isn't drawn through an old point because the new one with its number is unreadable" {
  with_tool(() => {
    input = line("amina", 1, create(-1, point("name=Old")))
      + too_precise(line("amina", 2, create(-1, point("name=New"))))
      + line("amina", 3, create(-2, path([-1, 7])))
    expect endings_in(run_command(upload_command, input: input).stdout)
      == ["uploaded", "unreadable", "bad_reference"]
    expect not Peers.map.is_in_use(501)
  })
}

test "a path whose new point is unreadable is told which edit it depends on" {
  with_tool(() => {
    output = run_command(upload_command, input: too_precise(footpath("amina"))).stdout
    expect endings_in(output) == ["unreadable", "depends"]
    expect output.contains("edit 1, which creates -1, was set aside")
  })
}

test "an unreadable edit keeps its receipt when it's resent with its tags in another order" {
  with_tool(() => {
    runs = ["a=1 b=2", "b=2 a=1"].map(
      tags => run_command(
        upload_command,
        input: too_precise(line("amina", 1, create(-1, point(tags)))),
      )
    )
    expect endings_in(runs[0].stdout) == ["unreadable"]
    expect runs[1] == CommandResult { stdout: runs[0].stdout }
  })
}

// ## A failing disk

test "an upload that a failing disk may not have saved isn't sent from a full one" {
  input = line("amina", 1, create(-1, point("note={"x".repeat(10_000)}")))
  with_tool(() => {
    // The disk takes the upload's record, but can't sync it or remove it again.
    set_peer_behavior("map", Behavior { path: "/features", delay: 10s })
    process = start_command(upload_command)
    process.type_text(input + line("amina", 2, create(-2, path([-1, 7]))))
    wait(5s)
    main_host().edit_disk(disk => disk.failing_changes = [each(0..4)] + List.filled(20, 0))
    expect process.wait_for_exit(1m) == 4

    main_host().edit_disk(disk => {
      disk.failing_changes = []
      disk.free_bytes = 0
    })

    expect run_command(upload_command).exit_code == 4

    power_loss()
    main_host().edit_disk(disk => disk.free_bytes = 1 << 30)
    expect run_command(upload_command).exit_code == 0
    expect Peers.map.applied_sizes == [2]
  })
}

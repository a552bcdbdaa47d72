// These tests run the real main against a fake map server, on a simulated network, disk and clock.
import json { Json }
import server/scenarios {
  CommandResult, FakeResponse, PeerRequest, Peers, peer_address, run_command,
}
import ./drafts { Operation }
import ./edits { Action }
import ./fake_map { FakeMap }
import ./samples { change, create, path, point }

shared type Server { map: FakeMap = FakeMap {} }

Server is Peers {
  fn respond(edit self, request: PeerRequest) -> FakeResponse {
    if request.header("authorization") != "Bearer secret" { return FakeResponse { status: 401 } }
    match request.route {
      ["GET", "features"] => {
        ids = request.query["ids"].split(',').map(id => id.to_int() else panic("a bad id"))
        FakeResponse { body: "\{\"features\":{json.encode(@map.look_up(ids))}\}" }
      }
      ["POST", "bundles"] => {
        key = request.header("idempotency-key") else panic("an upload has a key")
        sent = json.try_decode<SentBundle>(request.body) else panic("a bad bundle")
        match @map.upload(key, sent.operations) {
          :accepted(ids) => FakeResponse { body: "\{\"new_ids\":{json.encode(ids)}\}" }
          :refused(why) => FakeResponse {
            status: 422,
            body: json.object().put("error", why).finish(),
          }
          else => FakeResponse { status: 412 }
        }
      }
      else => FakeResponse { status: 404 }
    }
  }
}

data SentBundle is Json { operations: List<Operation> }

// The map starts with one tap, which is point 7.
fn server_with_tap() -> Server {
  var map = FakeMap {}
  map.put(7, point("name=Tap"))
  Server { map }
}

with scenarios, Peers = server_with_tap()

fn with_tool(scene: fn()) {
  variables: [Str] = ["MAP_URL={peer_address("map")}", "MAP_TOKEN=secret"]
  scenarios.run(main, autostart: false, settings: variables, scene)
}

const upload_command = "--state state upload"

fn line(phone: Str, seq: Int, action: Action) -> Text {
  "\{\"phone\":\"{phone}\",\"seq\":{seq},{json.encode(action)[1..]}\n"
}

// A new point, and a path from it to the tap.
fn footpath(phone: Str) -> Text {
  line(phone, 1, create(-1, point("by={phone}")))
    + line(phone, 2, create(-2, path([-1, 7], "by={phone}")))
}

test "edits are uploaded, and a resend gets the same receipts and creates nothing" {
  receipts = """
    \{"phone":"amina","seq":1,"status":"uploaded","temporary_id":-1,"id":501\}
    \{"phone":"amina","seq":2,"status":"uploaded","temporary_id":-2,"id":502\}

    """
  with_tool(() => {
    notice = "journal: journal wasn't in state, so a new empty one was created there\n"
    for stderr in [notice, ""] {
      expect run_command(upload_command, input: footpath("amina"))
        == CommandResult { stdout: receipts, stderr }
    }

    expect Peers.map.applied_sizes == [2]
    expect Peers.map.feature(502) == path([501, 7], "by=amina")
  })
}

test "a line that can't be saved is reported, and the others go on" {
  with_tool(() => {
    input = "\{\"phone\n\n" + footpath("amina") + line("amina", 1, change(7, point(), point("a=1")))
    run = run_command(upload_command, input: input)
    expect run.exit_code == 1
    expect run.stderr.contains("line 1 isn't an edit") and run.stderr.contains("weren't saved: 2")
    expect run.stdout.lines()[0]
      == `{"phone":"amina","seq":1,"status":"rejected","detail":"a different edit already has this number"}`
    expect Peers.map.stored.size == 3
  })
}

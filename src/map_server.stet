// The map server's HTTP API, which README.md describes.
import backoff
import json { Json }
import tasks
import web
import ./calls { Answer, Request }
import ./drafts { Operation, Stored }
import ./history { Upload }

// This keeps a lookup's address within the 8 KB that most servers allow.
const ids_per_lookup = 300

// The last integer that every JSON library can hold. It leaves room to count on from a version.
const max_version = (1 << 53) - 1

pub type MapServer { api: web.Client }

// The ways that a call can end without an answer.
pub type Stopped = canceled | not_authorized

// One attempt got no definite answer.
data Unanswered { why: LogLine, retry_after: Duration = 0s }

// The client's own retries are off. They would report a refusal as a lost call whenever an earlier
// attempt was lost, though this server's answer to a key never changes.
pub fn from_env() -> MapServer {
  MapServer {
    api: web.Client { ..web.from_env(url: "MAP_URL", bearer: "MAP_TOKEN"), timeout: 30s },
  }
}

// Keeps trying until the server gives a definite answer.
pub fn MapServer.ask(self, request: Request) -> Answer {
  match request {
    :look_up(ids, delay) => {
      if delay > 0s and tasks.sleep(delay) is not :woke { fail Stopped.canceled }
      var found = List<Stored>()
      for part in ids.chunks(ids_per_lookup) { found.append(keep_trying(() => @look_up(part))) }
      :found(found)
    }
    :upload(upload) => keep_trying(() => @upload(upload))
  }
}

fn keep_trying<T: Owned>(attempt: fn() -> T fails Unanswered | Stopped) -> T {
  var pause = backoff.Backoff.new(Int.max_value(), first_delay: 200ms, max_delay: 30s)
  loop {
    return attempt() catch Unanswered(failure) {
      Log.line("map-uploader: will try again: {failure.why}")
      if not pause.wait(at_least: failure.retry_after) { fail Stopped.canceled }
      continue
    }
  }
}

fn MapServer.response_to(self, path: Url, request: web.Request) -> web.Response {
  sent = @api.send(path, request)
  if tasks.is_canceled() { fail Stopped.canceled }
  :response(response) = sent else fail Unanswered { why: "{sent.describe()}" }
  if response.status is 401 | 403 { fail Stopped.not_authorized }
  response
}

fn read_success<T: Json + Owned>(response: web.Response) -> T {
  if not response.ok() {
    fail Unanswered {
      why: "the map server answered {response.status}",
      retry_after: response.retry_after(Clock.now(), limit: 10m) else 0s,
    }
  }

  response.parse_json<T>() catch e { fail Unanswered { why: "{e}" } }
}

// `features` has no default, since a feature that's left out is taken to be deleted.
data Found is Json { features: List<Stored> }

fn is_possible(stored: Stored) -> Bool {
  stored.id > 0 and 1 <= stored.version <= max_version and stored.feature.points().all(id => id > 0)
}

fn MapServer.look_up(self, ids: [Int]) -> List<Stored> {
  list = ids.map(id => "{id}").join(",")
  found =
    read_success<Found>(@response_to("/features?ids={list}", web.Request { max_body: 1 << 30 }))
  if not found.features.all(is_possible) {
    fail Unanswered { why: "the map server sent an impossible id or version" }
  }

  found.features
}

data Operations is Json { operations: List<Operation> }
data Accepted is Json { new_ids: List<Int> }
data Refusal is Json { error: Text }

fn MapServer.upload(self, upload: Upload) -> Answer {
  body = json.encode(Operations { operations: upload.plan.operations })
  request = web.Request {
    method: "POST",
    headers: [("idempotency-key", upload.key)],
    body: :json(body),
  }

  response = @response_to("/bundles", request)
  if response.status == 412 { return :stale }
  if response.status is 413 | 422 {
    refusal = json.try_decode<Refusal>(response.lossy_text())
    return :refused(refusal?.error else "the map server answered {response.status}")
  }

  ids = read_success<Accepted>(response).new_ids
  if ids.size != upload.plan.created_count()
      or ids.any(id => id <= 0)
      or Set.of(ids).size != ids.size {
    fail Unanswered { why: "the map server didn't give each new feature an id of its own" }
  }

  :accepted(ids)
}

import ./drafts { Creation }
import ./plans { Plan }
import ./samples { path }

fn ask_with(edit http: web.FakeHttp, request: Request) -> Answer {
  server = MapServer { api: web.Client { site: web.site("https://map.example") } }
  with Http = edit http { server.ask(request) }
}

fn two_paths() -> Request {
  operations = [-1, -2].map(id => Operation.create(Creation { id, feature: path([1, 2]) }))
  :upload(Upload { key: "run-1", plan: Plan { operations, verdicts: [] } })
}

test "an upload is sent again with the same key until it has a usable answer" {
  var http = web.FakeHttp {
    replies: [
      web.reply(500),
      web.reply(409),
      web.reply(200, "<html>"),
      web.reply(200, `{"new_ids":[501]}`),
      web.reply(200, `{"new_ids":[501,501]}`),
      web.reply(200, `{"new_ids":[501,-2]}`),
      web.reply(200, `{"new_ids":[501,502]}`),
    ],
  }

  expect ask_with(edit http, two_paths()) == :accepted([501, 502])
  expect http.sent.size == 7 and http.sent.all(call => call.header("idempotency-key") == "run-1")
}

test "no other status is taken for a refusal, and new ids keep the server's order" {
  status = each(400, 404, 408, 429, 502, 503, 504)
  var http = web.FakeHttp { replies: [web.reply(u16(status)), web.reply(200, `{"new_ids":[9,3]}`)] }
  expect ask_with(edit http, two_paths()) == :accepted([9, 3])
}

test "each definite answer ends the attempts" {
  var http = web.FakeHttp {
    replies: [
      web.reply(412),
      web.reply(422, `{"error":"in use"}`),
      web.reply(413, "<html>"),
      web.reply(401),
    ],
  }

  expect ask_with(edit http, two_paths()) == :stale
  expect ask_with(edit http, two_paths()) == :refused("in use")
  expect ask_with(edit http, two_paths()) == :refused("the map server answered 413")
  expect ask_with(edit http, two_paths()) fails Stopped.not_authorized
}

test "a bad reply to a lookup isn't taken to mean that the features are gone" {
  var http = web.FakeHttp {
    replies: [
      web.reply(404),
      web.reply(200, "\{\}"),
      web.reply(200, `{"features":[{"id":9,"version":1,"feature":{"shape":{"path":[1,-2]}}}]}`),
      web.reply(200, `{"features":[{"id":9,"version":0,"feature":{"shape":{"path":[1,2]}}}]}`),
      web.reply(200, `{"features":[{"id":9,"version":1,"feature":{"shape":{"path":[1,2]}}}]}`),
    ],
  }

  expect ask_with(edit http, :look_up([9], 0s))
    == :found([Stored { id: 9, version: 1, feature: path([1, 2]) }])
}

test "a long lookup is made in parts, and an empty one isn't made" {
  var http = web.FakeHttp { replies: List.filled(2, web.reply(200, `{"features":[]}`)) }
  expect ask_with(edit http, :look_up([], 0s)) == :found([])
  expect ask_with(edit http, :look_up(List.filled_by(301, i => i + 1), 0s)) == :found([])
  expect http.sent.size == 2
}

test "each id of a long lookup is asked for once, and each part's features are kept" {
  ids = List.filled_by(601, i => i + 1)
  found = [1, 301, 601].map(id => Stored { id, version: 1, feature: path([1, 2]) })
  var http = web.FakeHttp {
    replies: found.map(stored => web.reply(200, "\{\"features\":[{json.encode(stored)}]\}")),
  }

  expect ask_with(edit http, :look_up(ids, 0s)) == :found(found)
  asked = http.sent.map(call => call.url.cut('=').1 else "").join(",").replace("%2C", ",")
  expect asked == ids.map(id => "{id}").join(",")
}

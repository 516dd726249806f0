// A reference server on simulated sockets, whose replies a test scripts.
import fake_net
import test_peers { Step, with_peers }
import ./pacing { RequestsPerSecond }
import ./reference { Query, Server }

// A request that reached the server. `target` is its path and query.
pub data Request { at_ms: Int, target: Text }

// Two queries, and the body of an answer to each.
pub const wax = Query { phase: "WAX", min: 970, max: 1130 }
pub const empty_body = `{"phase":"WAX","compounds":[]}`
pub const db5 = Query { phase: "DB-5", min: 989, max: 1110 }
pub const limonene = `{"phase":"DB-5","compounds":[{"name":"Limonene","index":1030}]}`

pub fn respond(status: Int, body: Str = "") -> List<Step> {
  test_peers.response_steps(10, status, body)
}

pub fn reply(phase: Str, compounds: Str = "") -> List<Step> {
  respond(200, `{"phase":"` + phase + `","compounds":[` + compounds + "]\}")
}

pub fn reply_after(ms: Int) -> List<Step> { test_peers.response_steps(ms, 200, empty_body) }

pub const silence: List<Step> = []
pub const hang_up: List<Step> = [Step { action: :close }]
pub const reset: List<Step> = [Step { action: :reset }]

// How the end of a reply's body is marked. In HTTP/1.0, that's by closing the connection too.
pub type Framing = by_length | chunked | by_closing | http_1_0

// Returns a reply's bytes, for a test to send whole or damaged. Each of `headers` is one line.
pub fn raw_reply(
  status: Int,
  body: [u8],
  framing: Framing = :by_length,
  headers: [Str] = [],
) -> List<u8> {
  version = if framing is :http_1_0 { "1.0" } else { "1.1" }
  head = "HTTP/{version} {status} Any\r\n" + headers.map(header => "{header}\r\n").join("")
  match framing {
    :by_length => concat(["{head}content-length: {body.size}\r\n\r\n", body])
    :chunked => concat([
      "{head}transfer-encoding: chunked\r\n\r\n{body.size.hex(1)}\r\n",
      body,
      "\r\n0\r\n\r\n",
    ])
    :by_closing | :http_1_0 => concat(["{head}\r\n", body])
  }
}

pub fn then_close(bytes: [u8]) -> List<Step> { [Step { action: :send(copy bytes) }] + hang_up }

pub fn kept_open(bytes: [u8]) -> List<Step> { [Step { after_ms: 10, action: :send(copy bytes) }] }

// The statuses that can ask for a pause.
pub table Busy | status: Int {
  too_many     | 429
  bad_gateway  | 502
  unavailable  | 503
  timeout      | 504
}

pub fn pause(seconds: Int, status: Int = 429) -> List<Step> {
  kept_open(raw_reply(status, "", :by_length, ["retry-after: {seconds}"]))
}

// Asks the server, and returns the reply's compounds or the failure's message.
pub fn outcome(edit server: Server, query: Query = wax) -> Text {
  answer = server.ask(query) catch e { return "{e}" }
  answer.compounds.map(compound => "{compound.name} {compound.index}").join(", ")
}

// Runs `program` against a server that answers each request with the next of `script`, and returns
// the requests. The program has to use up the script, and ask for nothing more. Its connections
// take the times in `connect_ms` to make, and the last of those is repeated.
pub fn with_server(
  script: [List<Step>],
  rate: RequestsPerSecond = 100,
  connect_ms: [Int] = [],
  program: concurrent fn(edit Server),
) -> List<Request> {
  var requests = List<Request>()
  outcome = with_peers(
    1h,
    [
      test_peers.Server {
        port: 80,
        dials: connect_ms.map(ms => fake_net.ConnectOutcome.delay(ms)),
      },
    ],
    [],
    (event, received) => {
      message = test_peers.read_http_message(edit received) else return []
      target = message.words().get(1) else panic("a request has a target")
      requests.push(Request { at_ms: event.at_ms, target })
      script.get(requests.size - 1) else panic("the script has no reply to {target}")
    },
    () => {
      var server = Server.new("http://reference:80", rate)
      program(edit server)
      true
    },
  )
  expect outcome.result == true and requests.size == script.size
  requests
}

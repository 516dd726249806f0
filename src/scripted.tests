// A reference server on simulated sockets, whose replies a test scripts.
import fake_net
import test_peers { Step, with_peers }
import ./pacing { RequestsPerSecond }
import ./reference { Server }

// A request that reached the server. `target` is its path and query.
pub data Request { at_ms: Int, target: Text }

pub fn respond(status: Int, body: Str = "") -> List<Step> {
  test_peers.response_steps(10, status, body)
}

pub fn reply(phase: Str, compounds: Str = "") -> List<Step> {
  respond(200, `{"phase":"` + phase + `","compounds":[` + compounds + "]\}")
}

// Runs `program` against a server that answers each request with the next of `script`, and returns
// the requests. The program has to use up the script, and ask for nothing more. Its connections
// take the times in `connect_ms` to make, and the last of those is repeated.
pub fn with_server(
  script: [List<Step>],
  rate: RequestsPerSecond = 100,
  connect_ms: [Int] = [],
  program: concurrent fn(edit Server),
) -> List<Request> {
  var requests = List<Request>()
  outcome = with_peers(
    1h,
    [
      test_peers.Server {
        port: 80,
        dials: connect_ms.map(ms => fake_net.ConnectOutcome.delay(ms)),
      },
    ],
    [],
    (event, received) => {
      message = test_peers.read_http_message(edit received) else return []
      target = message.words().get(1) else panic("a request has a target")
      requests.push(Request { at_ms: event.at_ms, target })
      script.get(requests.size - 1) else panic("the script has no reply to {target}")
    },
    () => {
      var server = Server.new("http://reference:80", rate)
      program(edit server)
      true
    },
  )
  expect outcome.result == true and requests.size == script.size
  requests
}

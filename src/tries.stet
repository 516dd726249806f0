// Stands between the web client and the network, where it sees each try of a request.
import json { Json }
import web { Http }

pub type RequestsPerSecond = Int where 1 <= it <= 1_000_000

pub data Tries { rate: RequestsPerSecond }

pub Tries is Http {
  fn send(self, url: Url, via: web.Route, request: web.Request) -> Http.send {
    // The status is the server's own, and so is the body of an answer.
    claim if result is :ok(passed_on) {
      any Http.send(_, _, _) returned :ok(sent) { sent.status() == passed_on.status() }
    }

    claim if result is :ok(:response(passed_on)) and passed_on.status == 200 {
      any Http.send(_, _, _) returned :ok(:response(sent)) { sent.body == passed_on.body }
    }

    // The client tries any truncated 2xx again, but only a 200's body matters.
    answer = @send_after_pause(url, via, request)
    match answer {
      :ok(:response(response)) if is_cut_off(response) => :ok(:truncated(200, :ended_early))
      :ok(:truncated(status, _) | :too_large(status, _)) if 201 <= status <= 299 =>
        :ok(:response(web.Response { status }))
      else => answer
    }
  }

  forward send_listed, send_public, count_try, new_call, read, write, finish, close
  forward socket_headers, accept_socket, run_socket, receive, send_message, unsent_bytes
  forward wait_until_sent, close_socket, wait_to_retry
}

// Nothing says when a request reaches the server, except that it's before the reply. So each try
// waits its share of a second after the last one ended. The first waits too, since another command
// may have just ended.
fn Tries.send_after_pause(self, url: Url, via: web.Route, request: web.Request) -> Http.send {
  claim Http.send.calls.size <= 1
  claim before Http.send(_, _, _) {
    last Timer.sleep(pause) returned :woke and pause.micros() * @rate >= 1_000_000
  }

  match Timer.sleep(1_000_000.ceil_div(@rate) * 1us) {
    :woke => Http.send(url, via, request)
    :timed_out => :timed_out
    :canceled => :canceled
    :malformed => :malformed
  }
}

data AnyObject is Json {}

const byte_order_mark = "\u{feff}"

// If a reply has no length, only its unfinished JSON shows that the connection was lost.
fn is_cut_off(response: web.Response) -> Bool {
  if not (response.status == 200 and response.maybe_truncated) { return false }
  if byte_order_mark.bytes.starts_with(response.body) { return true }

  unmarked = response.body.strip_prefix(byte_order_mark) else response.body
  if unmarked.trim_start().first() is some(byte) and byte != '{' { return false }

  _ = json.decode<AnyObject>(response.body) catch _ { return true }
  false
}

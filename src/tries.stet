// Stands between the web client and the network, where it sees each try of a request.
import gzip
import json { Json }
import web { Http }

pub type RequestsPerSecond = Int where 1 <= it <= 1_000_000

// The statuses that are tried again, and whose Retry-After is obeyed.
pub const busy_statuses: List<u16> = [429, 502, 503, 504]

// No try is sent before `ready_at`, whichever request it's for. That keeps to both the rate and the
// server's pauses.
pub type Tries { pub readonly rate: RequestsPerSecond, ready_at: MonotonicTime }

fn share_of_a_second(rate: RequestsPerSecond) -> Duration {
  claim result.micros() * rate >= 1_000_000

  1_000_000.ceil_div(rate) * 1us
}

// The first try waits too, since another command may have just ended.
pub fn Tries.new(rate: RequestsPerSecond) -> Tries {
  claim last Clock.monotonic returned now and result.ready_at >= now + share_of_a_second(rate)

  Tries { rate, ready_at: Clock.monotonic() + share_of_a_second(rate) }
}

pub Tries is Http {
  fn send(edit self, url: Url, via: web.Route, request: web.Request) -> Http.send {
    // The status is the server's own, and so is the body of an answer, once it's unpacked.
    claim if result is :ok(passed_on) {
      any Http.send(_, _, _) returned :ok(sent) { sent.status() == passed_on.status() }
    }

    claim if result is :ok(:response(passed_on)) and passed_on.status == 200 {
      any Http.send(_, _, _) returned :ok(:response(sent)) {
        if is_packed(sent) {
          any gzip.decompress(packed, _, _, _) returned body {
            packed == sent.body and body == passed_on.body
          }
        } else {
          sent.body == passed_on.body
        }
      }
    }

    answer: Http.send = match @send_when_ready(url, via, request) {
      :ok(:response(response)) if is_packed(response) => :ok(unpacked(response, request.max_body))
      other => other
    }

    match answer {
      :ok(:response(response)) if is_cut_off(response) => :ok(:truncated(200, :ended_early))
      // The client would try any truncated 2xx again, but only a 200's body matters.
      :ok(:truncated(status, _) | :too_large(status, _)) if 201 <= status <= 299 =>
        :ok(:response(web.Response { status }))
      // It would also take a 507 with Retry-After for a 503.
      :ok(:response(response)) if response.status == 507 =>
        :ok(:response(web.Response { status: 507 }))
      else => answer
    }
  }

  forward send_listed, send_public, count_try, new_call, read, write, finish, close
  forward socket_headers, accept_socket, run_socket, receive, send_message, unsent_bytes
  forward wait_until_sent, close_socket, wait_to_retry
}

// Returns how long it is until the next try may be sent.
pub fn Tries.time_left(self) -> Duration { max(@ready_at - Clock.monotonic(), 0s) }

pub fn Tries.wait_until_ready(self) -> Timer.sleep {
  claim last Clock.monotonic returned now
    and last Timer.sleep(wait) returned result
    and wait >= @ready_at - now

  Timer.sleep(@time_left())
}

// Sets the time of the next try, when one has just ended with `answer`. Nothing says when a request
// reaches the server, except that it's before the reply, so the rate is counted from now.
fn Tries.hold_back(edit self, answer: Http.send) {
  claim last Clock.monotonic returned now and @ready_at >= now + share_of_a_second(@rate)
  claim if answer is :ok(:response(sent)) and sent.status is 429 | 502 | 503 | 504 {
    last Clock.monotonic returned now
      and last Clock.now returned today
      and if sent.retry_after(today, limit: forever) is some(asked) { @ready_at >= now + asked }
  }

  pause = if answer is :ok(:response(response)) { pause_after(response) } else { 0s }
  @ready_at = Clock.monotonic() + max(share_of_a_second(@rate), pause)
}

// Returns the pause that the server has asked for. A 429 gets a second if it asks for none.
fn pause_after(response: web.Response) -> Duration {
  if not busy_statuses.has(response.status) { return 0s }
  if response.retry_after(Clock.now(), limit: forever) is some(asked) and asked > 0s {
    return asked
  }

  if response.status == 429 { 1s } else { 0s }
}

fn Tries.send_when_ready(edit self, url: Url, via: web.Route, request: web.Request) -> Http.send {
  // A try waits for the time that the one before it set, and then sets the next one's.
  claim Http.send.calls.size <= 1
  claim before Http.send(_, _, _) {
    last Tries.wait_until_ready(waited) returned :woke and waited == old self
  }

  claim after Http.send(_, _, _) returned answer {
    last Tries.hold_back(held, given) returned _ and given == answer and held == self
  }

  claim if Http.send never called { self == old self }

  match @wait_until_ready() {
    :woke => {}
    :timed_out => return :timed_out
    :canceled => return :canceled
    :malformed => return :malformed
  }

  answer = Http.send(url, via, request)
  @hold_back(answer)
  answer
}

// Whether the response has a whole body in gzip, which matters. A busy server's page doesn't.
fn is_packed(response: web.Response) -> Bool {
  if busy_statuses.has(response.status) or response.truncated or response.body.is_empty() {
    return false
  }

  response.headers.all("content-encoding") is [coding] and coding.lower_ascii() is "gzip" | "x-gzip"
}

// This does what `Request.decompress` would. But that unpacks a busy server's page too, and drops
// its Retry-After if it can't.
fn unpacked(response: web.Response, max_body: Int) -> web.SendResult {
  body = gzip.decompress(response.body, max_output: max_body, allow_trailing_data: true) catch e {
    return if e is :too_big {
      :too_large(response.status, :decompressed)
    } else {
      :truncated(response.status, :bad_gzip)
    }
  }

  :response(web.Response { ..response, body })
}

data AnyObject is Json {}

const byte_order_mark = "\u{feff}"

// If a reply has no length, only its unfinished JSON shows that the connection was lost.
fn is_cut_off(response: web.Response) -> Bool {
  if not (response.status == 200 and response.maybe_truncated) { return false }
  if byte_order_mark.bytes.starts_with(response.body) { return true }

  unmarked = response.body.strip_prefix(byte_order_mark) else response.body
  if unmarked.trim_start().first() is some(byte) and byte != '{' { return false }

  _ = json.decode<AnyObject>(response.body) catch _ { return true }
  false
}

// Decides when each try of a request may be sent, by the rate and the server's pauses.
import web { Http }

pub type RequestsPerSecond = Int where 1 <= it <= 1_000_000

// The statuses that are tried again, and whose Retry-After is obeyed.
pub const busy_statuses: List<u16> = [429, 502, 503, 504]

// No try is sent before `ready_at`, whichever request it's for. That keeps to both the rate and the
// server's pauses.
pub type Pacer { pub readonly rate: RequestsPerSecond, ready_at: MonotonicTime }

fn share_of_a_second(rate: RequestsPerSecond) -> Duration {
  claim result.micros() * rate >= 1_000_000

  1_000_000.ceil_div(rate) * 1us
}

// The first try waits too, since another command may have just ended.
pub fn Pacer.new(rate: RequestsPerSecond) -> Pacer {
  claim last Clock.monotonic returned now and result.ready_at >= now + share_of_a_second(rate)

  Pacer { rate, ready_at: Clock.monotonic() + share_of_a_second(rate) }
}

// It stands between the web client and the network, so it sees retries too.
pub Pacer is Http {
  fn send(edit self, url: Url, via: web.Route, request: web.Request) -> Http.send {
    // A try waits for the time that the one before it set, and then sets the next one's.
    claim Http.send.calls.size <= 1
    claim before Http.send(_, _, _) {
      last Pacer.wait_until_ready(waited) returned :woke and waited == old self
    }

    claim after Http.send(_, _, _) returned answer {
      last Pacer.hold_back(held, given) returned _ and given == answer and held == self
    }

    claim if Http.send never called { self == old self }

    // A reply is passed on as it came.
    claim if result is :ok(_) { Http.send returned result }

    match @wait_until_ready() {
      :woke => {}
      :timed_out => return :timed_out
      :canceled => return :canceled
      :malformed => return :malformed
    }

    answer = Http.send(url, via, request)
    @hold_back(answer)
    answer
  }

  forward send_listed, send_public, count_try, new_call, read, write, finish, close
  forward socket_headers, accept_socket, run_socket, receive, send_message, unsent_bytes
  forward wait_until_sent, close_socket, wait_to_retry
}

pub fn Pacer.time_until_ready(self) -> Duration { max(@ready_at - Clock.monotonic(), 0s) }

pub fn Pacer.wait_until_ready(self) -> Timer.sleep {
  claim last Clock.monotonic returned now
    and last Timer.sleep(wait) returned result
    and wait >= @ready_at - now

  Timer.sleep(@time_until_ready())
}

// Sets the time of the next try, when one has just ended with `answer`. Nothing says when a request
// reaches the server, except that it's before the reply, so the rate is counted from now.
fn Pacer.hold_back(edit self, answer: Http.send) {
  claim last Clock.monotonic returned now and @ready_at >= now + share_of_a_second(@rate)
  claim if answer is :ok(:response(sent)) and sent.status is 429 | 502 | 503 | 504 {
    last Clock.monotonic returned now
      and last Clock.now returned today
      and if sent.retry_after(today, limit: forever) is some(asked) { @ready_at >= now + asked }
  }

  pause = if answer is :ok(:response(response)) { pause_after(response) } else { 0s }
  @ready_at = Clock.monotonic() + max(share_of_a_second(@rate), pause)
}

// Returns the pause that the server has asked for. A 429 gets a second if it asks for none.
fn pause_after(response: web.Response) -> Duration {
  if not busy_statuses.has(response.status) { return 0s }
  if response.retry_after(Clock.now(), limit: forever) is some(asked) and asked > 0s {
    return asked
  }

  if response.status == 429 { 1s } else { 0s }
}

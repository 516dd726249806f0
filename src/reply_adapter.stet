// Rewrites each reply before the web client sees it, so that the client tries again just when
// README.md and NOTES.md say.
import gzip
import json { Json }
import web { Http }
import ./pacing { busy_statuses }

pub data ReplyAdapter {}

pub ReplyAdapter is Http {
  fn send(self, url: Url, via: web.Route, request: web.Request) -> Http.send {
    // The status is the server's own, and so is the body of an answer, once it's unpacked.
    claim if result is :ok(passed_on) {
      any Http.send(_, _, _) returned :ok(sent) { sent.status() == passed_on.status() }
    }

    claim if result is :ok(:response(passed_on)) and passed_on.status == 200 {
      any Http.send(_, _, _) returned :ok(:response(sent)) {
        if is_packed(sent) {
          any gzip.decompress(packed, _, _, _) returned body {
            packed == sent.body and body == passed_on.body
          }
        } else {
          sent.body == passed_on.body
        }
      }
    }

    match Http.send(url, via, request) {
      :ok(sent) => :ok(with_retry_settled(unpacked(sent, request.max_body)))
      other => other
    }
  }

  forward send_listed, send_public, count_try, new_call, read, write, finish, close
  forward socket_headers, accept_socket, run_socket, receive, send_message, unsent_bytes
  forward wait_until_sent, close_socket, wait_to_retry
}

// ## Unpacking gzip

// Whether the response has a whole body in gzip, which matters. A busy server's page doesn't.
fn is_packed(response: web.Response) -> Bool {
  if busy_statuses.has(response.status) or response.truncated or response.body.is_empty() {
    return false
  }

  response.headers.all("content-encoding") is [coding] and coding.lower_ascii() is "gzip" | "x-gzip"
}

// This does what `Request.decompress` would. But that unpacks a busy server's page too, and drops
// its Retry-After if it can't.
fn unpacked(take sent: web.SendResult, max_body: Int) -> web.SendResult {
  :response(response) = sent else return sent
  if not is_packed(response) { return sent }

  body = gzip.decompress(response.body, max_output: max_body, allow_trailing_data: true) catch e {
    return if e is :too_big {
      :too_large(response.status, :decompressed)
    } else {
      :truncated(response.status, :bad_gzip)
    }
  }

  :response(web.Response { ..response, body })
}

// ## Which replies are tried again

// The client tries again after a truncated reply, and not after a bare status, unless it's a busy
// one. So a reply that it would judge wrongly is turned into one of those.
fn with_retry_settled(take sent: web.SendResult) -> web.SendResult {
  if sent is :response(response) and is_cut_off(response) { return :truncated(200, :ended_early) }
  if final_status(sent) is some(status) { return :response(web.Response { status }) }
  sent
}

// Returns the status of a reply that mustn't be tried again, but that the client might retry.
fn final_status(sent: web.SendResult) -> u16? {
  match sent {
    // It would try any truncated 2xx again, but only a 200's body matters.
    :truncated(status, _) | :too_large(status, _) if 201 <= status <= 299 => status
    // It would take a 507 with Retry-After for a 503.
    :response(response) if response.status == 507 => response.status
    else => none
  }
}

data AnyObject is Json {}

const byte_order_mark = "\u{feff}"

// If a reply has no length, only its unfinished JSON shows that the connection was lost.
fn is_cut_off(response: web.Response) -> Bool {
  if not (response.status == 200 and response.maybe_truncated) { return false }
  if byte_order_mark.bytes.starts_with(response.body) { return true }

  unmarked = response.body.strip_prefix(byte_order_mark) else response.body
  if unmarked.trim_start().first() is some(byte) and byte != '{' { return false }

  _ = json.decode<AnyObject>(response.body) catch _ { return true }
  false
}

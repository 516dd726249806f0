#!/usr/bin/env -S python3 -B
# Runs the built tool on the largest replies, however their ends are marked.
import codecs
import gzip
import http.server
import json
import threading

from harness import PORT, look_up, write_ladders, write_run

MAX_REPLY = 16 << 20

write_ladders({"WAX": "polar"}, [10, 11])
write_run([("WAX", "u", 1000)])
replies = []


class Handler(http.server.BaseHTTPRequestHandler):
    def do_GET(self):
        status, (headers, body) = replies.pop()
        self.send_response(status)
        for name, value in headers.items():
            self.send_header(name, value)
        self.end_headers()
        try:
            self.wfile.write(body)
        except ConnectionError:
            pass  # The tool hangs up on a reply that's too large.

    def log_message(self, *_):
        pass


server = http.server.HTTPServer(("127.0.0.1", PORT), Handler)
threading.Thread(target=server.serve_forever, daemon=True).start()


def with_length(body):
    return {"Content-Length": str(len(body))}, body


def until_closed(body):
    return {}, body


def marked_until_closed(body):
    return {}, codecs.BOM_UTF8 + body[: -len(codecs.BOM_UTF8)]  # It's as long as it was.


def compressed(body):
    packed = gzip.compress(body, 1)
    return {"Content-Length": str(len(packed)), "Content-Encoding": "gzip"}, packed


def answered_with(reply, status=200):
    replies.append((status, reply))
    return look_up()


def body_of(compounds):
    listed = [{"name": name, "index": index} for name, index in compounds]
    return json.dumps({"phase": "WAX", "compounds": listed}).encode()


# The only candidate comes last. The padding is after the JSON, so a reply that was cut at the limit
# would still parse.
largest = body_of([(f"compound {i}", 1100) for i in range(380_000)] + [("last", 1001)])
assert len(largest) <= MAX_REPLY, len(largest)
for framed in [with_length, until_closed, marked_until_closed, compressed]:
    done = answered_with(framed(largest.ljust(MAX_REPLY)))
    assert (done.returncode, done.stderr) == (0, ""), (framed, done)
    assert done.stdout.splitlines()[1:] == ["run.csv,u,WAX,1000,1000.00,candidate,1,last,1001.00,1.00"]

    done = answered_with(framed(largest.ljust(MAX_REPLY + 1)))
    assert (done.returncode, done.stdout) == (3, ""), (framed, done)
    assert "the response was too large" in done.stderr, (framed, done)

# A reply that's no answer is reported by its status, however large it is.
done = answered_with(with_length(largest.ljust(MAX_REPLY + 1)), status=206)
assert (done.returncode, done.stdout) == (3, "") and "206" in done.stderr, done

# A busy server is tried again, however large its page is.
for framed in [with_length, until_closed, compressed]:
    replies.append((200, with_length(body_of([]))))
    done = answered_with(framed(largest.ljust(MAX_REPLY + 1)), status=503)
    assert (done.returncode, done.stderr, replies) == (0, "", []), (framed, done)

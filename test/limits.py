#!/usr/bin/env python3
# Runs the built tool, $PROGRAM, on the largest reply, and with output that can't be written.
import codecs
import gzip
import http.server
import json
import os
import pathlib
import signal
import subprocess
import threading

MAX_REPLY = 16 << 20

pathlib.Path("ladders.csv").write_text(
    "column,phase,polarity,carbons,time\nA,WAX,polar,10,1000\nA,WAX,polar,11,1100\n"
)
pathlib.Path("run.csv").write_text("column,peak,time\nA,u,1000\n")
replies = []


class Handler(http.server.BaseHTTPRequestHandler):
    def do_GET(self):
        status, (headers, body) = replies.pop()
        self.send_response(status)
        for name, value in headers.items():
            self.send_header(name, value)
        self.end_headers()
        try:
            self.wfile.write(body)
        except ConnectionError:
            pass  # The tool hangs up on a reply that's too large.

    def log_message(self, *_):
        pass


server = http.server.HTTPServer(("127.0.0.1", int(os.environ["PORT"])), Handler)
threading.Thread(target=server.serve_forever, daemon=True).start()


def with_length(body):
    return {"Content-Length": str(len(body))}, body


def until_closed(body):
    return {}, body


def marked_until_closed(body):
    return {}, codecs.BOM_UTF8 + body[: -len(codecs.BOM_UTF8)]  # It's as long as it was.


def compressed(body):
    packed = gzip.compress(body, 1)
    return {"Content-Length": str(len(packed)), "Content-Encoding": "gzip"}, packed


def run(reply, stdout=subprocess.PIPE, status=200):
    replies.append((status, reply))
    return subprocess.run(
        [os.environ["PROGRAM"], "--ladders", "ladders.csv", "run.csv"],
        env={**os.environ, "REFERENCE_URL": os.environ["URL"]},
        stdout=stdout,
        stderr=subprocess.PIPE,
        text=True,
        timeout=60,
    )


def body_of(compounds):
    listed = [{"name": name, "index": index} for name, index in compounds]
    return json.dumps({"phase": "WAX", "compounds": listed}).encode()


# The only candidate comes last. The padding is after the JSON, so a reply that was cut at the limit
# would still parse.
largest = body_of([(f"compound {i}", 1100) for i in range(380_000)] + [("last", 1001)])
assert len(largest) <= MAX_REPLY, len(largest)
for framed in [with_length, until_closed, marked_until_closed, compressed]:
    done = run(framed(largest.ljust(MAX_REPLY)))
    assert (done.returncode, done.stderr) == (0, ""), (framed, done)
    assert done.stdout.splitlines()[1:] == ["run.csv,u,WAX,1000,1000.00,candidate,1,last,1001.00,1.00"]

    done = run(framed(largest.ljust(MAX_REPLY + 1)))
    assert (done.returncode, done.stdout) == (3, ""), (framed, done)
    assert "the response was too large" in done.stderr, (framed, done)

# A reply that's no answer is reported by its status, however large it is.
done = run(with_length(largest.ljust(MAX_REPLY + 1)), status=206)
assert (done.returncode, done.stdout) == (3, "") and "206" in done.stderr, done

# A busy server is tried again, however large its page is.
for framed in [with_length, until_closed, compressed]:
    replies.append((200, with_length(body_of([]))))
    done = run(framed(largest.ljust(MAX_REPLY + 1)), status=503)
    assert (done.returncode, done.stderr, replies) == (0, "", []), (framed, done)

# A short report is written as the tool ends, and a long one before that.
for count in [1, 20_000]:
    reply = with_length(body_of([("Hexanal", 1000)] * count))
    with open("/dev/full", "w") as full:
        done = run(reply, stdout=full)
    assert done.returncode == 101 and "couldn't write" in done.stderr, done

    # Nobody is reading, as after `| head`.
    reader, writer = os.pipe()
    os.close(reader)
    done = run(reply, stdout=writer)
    os.close(writer)
    assert (done.returncode, done.stderr) == (-signal.SIGPIPE, ""), done

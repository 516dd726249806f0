#!/usr/bin/env python3
# Runs the built tool, $PROGRAM, with --keep-going: with no server, on more failed requests than the
# cache holds replies, and with output that can't be written.
import os
import pathlib
import signal
import subprocess
import sys

project = pathlib.Path(__file__).resolve().parent.parent
sys.dont_write_bytecode = True
sys.path.insert(0, str(project / "example"))
import server

queries = server.start(int(os.environ["PORT"]), {"known": [("Limonene", 1030)]})

# The server knows only the last phase. Each alkane elutes at its index.
MISSING = ["p1", "p2", "p3", "p4", "p5"]
pathlib.Path("ladders.csv").write_text(
    "column,phase,polarity,carbons,time\n"
    + "".join(f"{p},{p},nonpolar,{c},{c * 100}\n" for p in [*MISSING, "known"] for c in (1, 1000))
)


def run(peaks, *options, url=os.environ["URL"], stdout=subprocess.PIPE):
    lines = "".join(f"{phase},u{i},{time}\n" for i, (phase, time) in enumerate(peaks))
    pathlib.Path("run.csv").write_text("column,peak,time\n" + lines)
    queries.clear()
    return subprocess.run(
        [os.environ["PROGRAM"], "--keep-going", *options, "--rate", "1000000"]
        + ["--ladders", "ladders.csv", "run.csv"],
        env={**os.environ, "REFERENCE_URL": url},
        stdout=stdout,
        stderr=subprocess.PIPE,
        text=True,
        timeout=120,
    )


def row(i, phase, time, is_answered):
    found = "candidate,1,Limonene,1030.00,0.00" if is_answered else "lookup failed,,,,"
    return f"run.csv,u{i},{phase},{time},{time}.00,{found}"


def peaks_named(done):
    return [line.removeprefix("peak-lookup: can't look up ").split()[0] for line in done.stderr.splitlines()]


# Nothing listens on the next port.
peaks = [("known", 1030), ("known", 1145), ("known", 1065)]
done = run(peaks, url=f"http://127.0.0.1:{int(os.environ['PORT']) + 1}")
assert (done.returncode, peaks_named(done)) == (3, ["u0", "u1"]), done
assert done.stdout.splitlines()[1:] == [row(i, *peak, False) for i, peak in enumerate(peaks)], done

# 5,000 requests fail, and each is needed 20 times. The peak after them is answered.
failing = [(phase, time) for phase in MISSING for time in range(100, 100_001, 100)]
peaks = (failing + [("known", 1030)]) * 20
rows = [row(i, phase, time, phase == "known") for i, (phase, time) in enumerate(peaks)]
for options, expected in [([], rows), (["--confirm"], [f"run.csv,{line},," for line in rows])]:
    done = run(peaks, *options)
    assert (done.returncode, len(queries)) == (3, len(failing) + 1), (done.returncode, len(queries))
    assert done.stdout.splitlines()[1:] == expected
    assert peaks_named(done) == [f"u{i}" for i in range(len(failing))]

# A lost report outranks a failed lookup. A short one is written as the tool ends, and a long one
# before that.
for count in [1, 20_000]:
    peaks = [("p1", 1030)] * count
    with open("/dev/full", "w") as full:
        done = run(peaks, stdout=full)
    assert done.returncode == 101 and "couldn't write" in done.stderr, done

    # Nobody is reading, as after `| head`.
    reader, writer = os.pipe()
    os.close(reader)
    done = run(peaks, stdout=writer)
    os.close(writer)
    assert (done.returncode, peaks_named(done)) == (-signal.SIGPIPE, ["u0"]), done

#!/usr/bin/env -S python3 -B
# Runs the built tool with --keep-going: with no server, and on more failed requests than the cache
# holds replies.
from harness import NO_SERVER, look_up, serve, write_ladders, write_run

MISSING = ["p1", "p2", "p3", "p4", "p5"]
queries = serve({"known": [("Limonene", 1030)]})
write_ladders({phase: "nonpolar" for phase in [*MISSING, "known"]}, [1, 1000])


def keep_going(peaks, *options, **settings):
    write_run((phase, f"u{i}", time) for i, (phase, time) in enumerate(peaks))
    queries.clear()
    return look_up("--keep-going", *options, "--rate", "1000000", **settings)


def row(i, phase, time, is_answered):
    found = "candidate,1,Limonene,1030.00,0.00" if is_answered else "lookup failed,,,,"
    return f"run.csv,u{i},{phase},{time},{time}.00,{found}"


def peaks_named(done):
    return [line.removeprefix("peak-lookup: can't look up ").split()[0] for line in done.stderr.splitlines()]


peaks = [("known", 1030), ("known", 1145), ("known", 1065)]
done = keep_going(peaks, url=NO_SERVER)
assert (done.returncode, peaks_named(done)) == (3, ["u0", "u1"]), done
assert done.stdout.splitlines()[1:] == [row(i, *peak, False) for i, peak in enumerate(peaks)], done

# 5,000 requests fail, and each is needed 20 times. The peak after them is answered.
failing = [(phase, time) for phase in MISSING for time in range(100, 100_001, 100)]
peaks = (failing + [("known", 1030)]) * 20
rows = [row(i, phase, time, phase == "known") for i, (phase, time) in enumerate(peaks)]
for options, expected in [([], rows), (["--confirm"], [f"run.csv,{line},," for line in rows])]:
    done = keep_going(peaks, *options)
    assert (done.returncode, len(queries)) == (3, len(failing) + 1), (done.returncode, len(queries))
    assert done.stdout.splitlines()[1:] == expected
    assert peaks_named(done) == [f"u{i}" for i in range(len(failing))]

#!/usr/bin/env -S python3 -B
# Runs the built tool with output that can't be written.
import os
import signal

from harness import look_up, serve, write_ladders, write_run

serve({"known": [("Hexanal", 1000)]})
write_ladders({"known": "polar", "missing": "polar"}, [10, 11])
failed_lookup = (
    "peak-lookup: can't look up u of run.csv on missing: "
    "the server doesn't know that phase, or its URL is wrong (404)\n"
)

# A lost report outranks a failed lookup.
for phase, options, messages in [("known", [], ""), ("missing", ["--keep-going"], failed_lookup)]:
    # A short report is written as the tool ends, and a long one before that.
    for count in [1, 20_000]:
        write_run([(phase, "u", 1000)] * count)
        with open("/dev/full", "w") as full:
            done = look_up(*options, stdout=full)
        assert done.returncode == 101 and "couldn't write" in done.stderr, done

        # Nobody is reading, as after `| head`.
        reader, writer = os.pipe()
        os.close(reader)
        done = look_up(*options, stdout=writer)
        os.close(writer)
        assert (done.returncode, done.stderr) == (-signal.SIGPIPE, messages), done

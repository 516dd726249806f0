#!/usr/bin/env -S python3 -B
# Runs the built tool with --confirm on many unknowns, and on one with very long lists.
import collections
import csv
import io
import math
import random
from fractions import Fraction

from harness import look_up, serve, write_ladders, write_run

WINDOWS = {"nonpolar": 10, "midpolar": 20, "polar": 30}

# Each phase is named for its polarity.
write_ladders({polarity: polarity for polarity in WINDOWS}, [8, 25])
library = {}
queries = serve(library)


def report(*options):
    """Returns the rows of the report on run.csv, and the requests that it took."""
    queries.clear()
    done = look_up(*options, "--rate", "1000")
    assert (done.returncode, done.stderr) == (0, ""), done.stderr
    return list(csv.reader(io.StringIO(done.stdout)))[1:], list(queries)


def crossed(rows):
    """Returns what --confirm should make of one unknown's rows."""
    phases = {row[2] for row in rows if row[4]}
    nearest = collections.defaultdict(dict)
    for _, _, phase, _, _, result, _, name, _, distance in reversed(rows):
        if result == "candidate" and len(phases) >= 2:
            nearest[name][phase] = int(distance.replace(".", ""))

    scores = []
    for name, found in nearest.items():
        if len(found) == len(phases):
            mean = sum(Fraction(100 * d, WINDOWS[phase]) for phase, d in found.items()) / len(found)
            scores.append((math.floor(mean + Fraction(1, 2)), name))

    numbers = {name: (i + 1, score) for i, (score, name) in enumerate(sorted(scores))}
    for row in sorted(rows, key=lambda row: numbers.get(row[7], (math.inf,))):
        result, ending = row[5], ["", ""]
        if row[7] in numbers:
            number, score = numbers[row[7]]
            result, ending = "confirmed", [str(number), f"{score // 100}.{score % 100:02}"]
        elif result == "candidate" and len(phases) >= 2:
            result = "unconfirmed"
        yield ["run.csv", *row[:5], result, *row[6:], *ending]


def check(peaks):
    """Compares the two reports on `peaks`, and returns how many rows are confirmed."""
    write_run((column, name, f"{time:.2f}") for column, name, time in peaks)
    plain, plain_queries = report()
    unknowns = collections.defaultdict(list)
    for row in plain:
        unknowns[row[1]].append(row)

    rows, confirm_queries = report("--confirm")
    assert confirm_queries == plain_queries
    assert rows == [row for unknown in unknowns.values() for row in crossed(unknown)]
    return sum(row[6] == "confirmed" for row in rows)


# 2,200 compounds, and 2,000 unknowns whose rows are scattered. Some are outside the ladder.
rng = random.Random(1)
usual = [rng.uniform(780, 2520) for _ in range(2200)]
for phase in WINDOWS:
    library[phase] = [(f"c{i}", round(index + rng.uniform(-40, 40), 2)) for i, index in enumerate(usual)]
peaks = [
    (phase, f"u{i}", library[phase][i][1] + rng.uniform(-8, 8))
    for i in range(2000)
    for phase in rng.sample(list(WINDOWS), rng.randint(1, 3))
]
rng.shuffle(peaks)
assert check(peaks) > 2000

# One unknown with 60,000 candidates on each of two phases, where each name is listed twice.
for phase in WINDOWS:
    library[phase] = [(f"c{i // 2}", round(rng.uniform(990, 1010), 2)) for i in range(60_000)]
assert check([("nonpolar", "u", 1000), ("polar", "u", 1000)]) == 120_000

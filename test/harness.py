# What the scripts in this folder share. `stet test --scripts` starts each of them in an empty
# folder, with the built tool in $PROGRAM and a free port in $PORT.
import os
import pathlib
import subprocess
import sys

PROJECT = pathlib.Path(__file__).resolve().parent.parent
PORT = int(os.environ["PORT"])
NO_SERVER = f"http://127.0.0.1:{PORT + 1}"  # Nothing listens on the next port.

sys.path.insert(0, str(PROJECT / "example"))
import server as example_server


def serve(library):
    """Starts the example's server on `library`, and returns its list of queries."""
    return example_server.start(PORT, library)


def write_ladders(polarities, carbons):
    """Writes ladders.csv, with a column named for each phase, where a peak's time is its index."""
    rows = [f"{p},{p},{polarity},{c},{c * 100}\n" for p, polarity in polarities.items() for c in carbons]
    pathlib.Path("ladders.csv").write_text("column,phase,polarity,carbons,time\n" + "".join(rows))


def write_run(peaks):
    """Writes run.csv, from each peak's column, name and time."""
    rows = [f"{column},{name},{time}\n" for column, name, time in peaks]
    pathlib.Path("run.csv").write_text("column,peak,time\n" + "".join(rows))


def run(*arguments, folder=".", url=os.environ["URL"], stdout=subprocess.PIPE):
    return subprocess.run(
        [os.environ["PROGRAM"], *arguments],
        cwd=folder,
        env={**os.environ, "REFERENCE_URL": url},
        stdout=stdout,
        stderr=subprocess.PIPE,
        text=True,
        timeout=60,
    )


def look_up(*options, **settings):
    """Runs the tool on ladders.csv and run.csv."""
    return run(*options, "--ladders", "ladders.csv", "run.csv", **settings)

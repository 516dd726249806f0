#!/usr/bin/env -S python3 -B
# Runs the built tool against the example's server over a real socket.
import csv
import io
import os
import pathlib

from harness import NO_SERVER, PROJECT, example_server, look_up, run, serve, write_ladders, write_run

# The large phase has a compound at each whole index from C8 to C40.
large = [(f"compound {index}", index) for index in range(800, 4001)]
queries = serve({**example_server.LIBRARY, "large": large})

example = ["--ladders", "example/ladders.csv", "example/oil.csv"]
done = run(*example, folder=PROJECT)
assert (done.returncode, done.stderr) == (0, ""), done
assert done.stdout == """\
run,peak,phase,time,index,result,rank,candidate,reference,distance
example/oil.csv,u1,DB-5,6.61,1030.50,candidate,1,Limonene,1030.00,0.50
example/oil.csv,u1,DB-5,6.61,1030.50,candidate,2,"1,8-Cineole",1032.00,1.50
example/oil.csv,u1,DB-5,6.61,1030.50,candidate,3,p-Cymene,1025.00,5.50
example/oil.csv,u2,DB-5,7.3,1065.00,no candidates,,,,
example/oil.csv,u3,DB-5,20,,outside ladder,,,,
example/oil.csv,u4,WAX,2.5,1050.00,candidate,1,Camphene,1069.00,19.00
example/oil.csv,u4,WAX,2.5,1050.00,candidate,2,alpha-Pinene,1025.00,25.00
""", done.stdout
assert [query["phase"] for query in queries] == ["DB-5", "WAX"], queries

done = run("--confirm", "--ladders", "example/ladders.csv", "example/paired.csv", folder=PROJECT)
assert (done.returncode, done.stderr) == (0, ""), done
assert done.stdout == """\
sample,run,peak,phase,time,index,result,rank,candidate,reference,distance,overall,score
oil,example/paired.csv,u1,DB-5,6.61,1030.50,confirmed,1,Limonene,1030.00,0.50,1,4.17
oil,example/paired.csv,u1,WAX,3.99,1199.00,confirmed,1,Limonene,1198.00,1.00,1,4.17
oil,example/paired.csv,u1,DB-5,6.61,1030.50,confirmed,2,"1,8-Cineole",1032.00,1.50,2,27.50
oil,example/paired.csv,u1,WAX,3.99,1199.00,confirmed,2,"1,8-Cineole",1211.00,12.00,2,27.50
oil,example/paired.csv,u1,DB-5,6.61,1030.50,unconfirmed,3,p-Cymene,1025.00,5.50,,
oil,example/paired.csv,u2,DB-5,7.96,1098.00,candidate,1,Linalool,1099.00,1.00,,
""", done.stdout

done = run("--keep-going", "--ladders", "example/ladders.csv", "example/mixed.csv", folder=PROJECT)
assert done.returncode == 3 and done.stderr == """\
peak-lookup: can't look up u1 of example/mixed.csv on DB-17: the server doesn't know that phase, or its URL is wrong (404)
""", done
assert done.stdout == """\
run,peak,phase,time,index,result,rank,candidate,reference,distance
example/mixed.csv,u1,DB-17,2.1,1110.00,lookup failed,,,,
example/mixed.csv,u2,DB-5,7.96,1098.00,candidate,1,Linalool,1099.00,1.00
example/mixed.csv,u3,DB-17,2.5,1150.00,lookup failed,,,,
""", done.stdout

done = run(*example, folder=PROJECT, url=NO_SERVER)
assert (done.returncode, done.stdout) == (3, ""), done

# Two files whose names aren't UTF-8 are two samples, though they're printed alike.
latin_names = [b"\xe4l.csv", b"\xf6l.csv"]
for name in latin_names:
    pathlib.Path(os.fsdecode(name)).write_text("column,peak,time\nA,u1,20\n")
done = run("--confirm", "--ladders", PROJECT / "example/ladders.csv", *latin_names)
assert (done.returncode, done.stderr) == (0, ""), done
assert done.stdout.splitlines()[1:] == ["\ufffdl.csv,\ufffdl.csv,u1,DB-5,20,,outside ladder,,,,,,"] * 2

# 32,000 peaks, in a scattered order.
tenths = [8000 + i * 7919 % 32_000 for i in range(32_000)]
write_ladders({"large": "nonpolar"}, range(8, 41))
write_run(("large", t, t / 10) for t in tenths)
queries.clear()
done = look_up("--rate", "100")
assert (done.returncode, done.stderr) == (0, ""), done.stderr
assert len(queries) == 32, len(queries)

expected = []
for t in tenths:
    nearby = range(max(t // 10 - 20, 800), min(t // 10 + 20, 4000) + 1)
    ranked = sorted((abs(index * 10 - t), f"compound {index}") for index in nearby)
    expected += [(str(t), name, f"{distance / 10:.2f}") for distance, name in ranked if distance <= 100]

rows = csv.DictReader(io.StringIO(done.stdout))
assert [(row["peak"], row["candidate"], row["distance"]) for row in rows] == expected

# A whole sheet of cleared rows, with a mistake in its last one.
sheet = "column,peak,time,area\n" + ",,,\n" * ((1 << 20) - 2)
pathlib.Path("run.csv").write_text(sheet + "B,u,1000,\n")
done = look_up()
assert (done.returncode, done.stdout) == (1, ""), done
assert done.stderr == "peak-lookup: run.csv: line 1048576: column B has no ladder\n", done.stderr

# peak-lookup

Lists candidate compounds for the unknown peaks of gas chromatography runs. It computes each peak's retention index from an alkane ladder, asks a reference server for the compounds near that index on the column's stationary phase, and ranks those that agree.

## Running it

Build it with `stet build`, which writes tmp/main. To try it against a stand-in server, which stops after five minutes:

    python3 example/server.py 8431 &
    sleep 1
    REFERENCE_URL=http://127.0.0.1:8431 tmp/main --ladders example/ladders.csv example/oil.csv

It prints CSV, with a row for each candidate, or one row for a peak that has none:

    run,peak,phase,time,index,result,rank,candidate,reference,distance
    example/oil.csv,u1,DB-5,6.61,1030.50,candidate,1,Limonene,1030.00,0.50
    example/oil.csv,u1,DB-5,6.61,1030.50,candidate,2,"1,8-Cineole",1032.00,1.50
    example/oil.csv,u1,DB-5,6.61,1030.50,candidate,3,p-Cymene,1025.00,5.50
    example/oil.csv,u2,DB-5,7.3,1065.00,no candidates,,,,
    example/oil.csv,u3,DB-5,20,,outside ladder,,,,
    example/oil.csv,u4,WAX,2.5,1050.00,candidate,1,Camphene,1069.00,19.00
    example/oil.csv,u4,WAX,2.5,1050.00,candidate,2,alpha-Pinene,1025.00,25.00

- **The ladders file** is CSV with the header `column,phase,polarity,carbons,time`, and a row for each alkane on each of your columns. `column` is any label, and `phase` is the server's name for the stationary phase.
- **Each run file** is CSV with the header `column,peak,time`. You can name several. A column's times can be in any unit, as long as it's the same in every file.
- **`polarity`** sets the window: ±10 index units for `nonpolar`, ±20 for `midpolar` and ±30 for `polar`.
- **`--rate N`** is the most requests to send in a second, 5 by default.

The index is the linear one, for temperature-programmed runs.

It exits with 1 for a bad file, 2 for a bad option or REFERENCE_URL, and 3 if a lookup fails. In those cases it prints no report. It exits with 101 if the report can't be written, but a closed pipe, as after `| head`, ends it quietly by SIGPIPE.

## The server's API

`GET /compounds?phase=DB-5&min=989&max=1110` has to return all of that phase's compounds whose indices are from `min` to `max`, inclusive, or 404 for a phase that it doesn't know:

    {"phase": "DB-5", "compounds": [{"name": "Limonene", "index": 1030}]}

## What's proved, and what's tested

Proved, for every input:
- A peak's index lies between the indices of the alkanes that bracket its time.
- A peak gets an index exactly when it's inside the ladder, and one outside gets no candidates.
- Every candidate is within the window for its column's polarity. A peak's query covers that whole window, and no compound of the reply that's inside it is left out.
- A peak's candidates come from a reply that's labelled with its own phase, whether or not that was cached. So a failed request never becomes "no candidates".
- Candidates are ordered by distance, then by name.

Checked at run time: that the server labels each reply with the phase that was asked for, and that each ladder's alkanes elute in order. The server is trusted to send all that it has in a range.

Only tested: the index's exact value, the windows' widths, reading the files and the replies, that the cache saves requests and keeps one phase's ranges apart, the request rate, retries, and printing the report. The whole command is compared with a simple model on generated inputs, and run against a failing server.

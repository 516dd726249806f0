# peak-lookup

Lists candidate compounds for the unknown peaks of gas chromatography runs. It computes each peak's retention index from an alkane ladder, asks a reference server for the compounds near that index on the column's stationary phase, and ranks those that agree.

## Running it

Build it with `stet build`, which writes tmp/main. To try it against a stand-in server, which stops after five minutes:

    python3 example/server.py 8431 &
    sleep 1
    REFERENCE_URL=http://127.0.0.1:8431 tmp/main --ladders example/ladders.csv example/oil.csv

It prints CSV, with a row for each candidate, or one row for a peak that has none:

    run,peak,phase,time,index,result,rank,candidate,reference,distance
    example/oil.csv,u1,DB-5,6.61,1030.50,candidate,1,Limonene,1030.00,0.50
    example/oil.csv,u1,DB-5,6.61,1030.50,candidate,2,"1,8-Cineole",1032.00,1.50
    example/oil.csv,u1,DB-5,6.61,1030.50,candidate,3,p-Cymene,1025.00,5.50
    example/oil.csv,u2,DB-5,7.3,1065.00,no candidates,,,,
    example/oil.csv,u3,DB-5,20,,outside ladder,,,,
    example/oil.csv,u4,WAX,2.5,1050.00,candidate,1,Camphene,1069.00,19.00
    example/oil.csv,u4,WAX,2.5,1050.00,candidate,2,alpha-Pinene,1025.00,25.00

- **The ladders file** is CSV with the header `column,phase,polarity,carbons,time`, and a row for each alkane on each of your columns. `column` is any label, and `phase` is the server's name for the stationary phase.
- **Each run file** is CSV with the header `column,peak,time`. You can name several. A column's times can be in any unit, as long as it's the same in every file.
- **Empty rows** after the header are skipped in both kinds of file, however many cells they have, if those are all empty or only spaces. They still count in a message's line number.
- **A line break (CR or LF) in any cell is refused,** in both kinds of file, even in the header or under a heading that isn't used. Otherwise two ditto marks (`"`) would make one cell of all the rows between them. So a note has to be on one line.
- **`polarity`** sets the window: ±10 index units for `nonpolar`, ±20 for `midpolar` and ±30 for `polar`.
- **Phases are compared exactly,** so DB-5 and db-5 are two phases. With `--confirm`, one phase under two names can confirm itself.
- **The cache holds 4,096 replies,** and a phase needs about 40. A reply that's been dropped is asked for again.
- **`--rate N`** is the most requests to send in a second, 5 by default. Each request waits 1/N of a second after the last one has ended. Commands that run at once each have the whole rate.
- **An option can't be given twice,** even with the same value. That's refused before any file or REFERENCE_URL is looked at.

Files have to be UTF-8, with cells separated by commas. In Excel, save them as "CSV UTF-8". A file needn't end with a line ending, so one that was cut short may go unnoticed.

The report is UTF-8 with no byte-order mark, so import it into Excel as UTF-8, or a name such as α-Pinene will be garbled. A name that a spreadsheet would run as a formula gets a ' before it. That ' may also follow a comma or semicolon inside a name, as in `2,4,'-Dimethylphenol`.

The index is the linear one (van den Dool and Kratz), for temperature-programmed runs. Isothermal runs aren't supported.

It exits with 1 for a bad file, 2 for a bad option or REFERENCE_URL, and 3 if a lookup fails. In those cases it prints no report, except after a failed lookup with `--keep-going`. It exits with 101 if the report can't be written, but a closed pipe, as after `| head`, ends it quietly by SIGPIPE.

## Confirming on a second phase

One index hardly identifies a peak. Run the sample again on another phase, and `--confirm` crosses the lists. With the stand-in server still running:

    REFERENCE_URL=http://127.0.0.1:8431 tmp/main --confirm --ladders example/ladders.csv example/paired.csv

It prints:

    sample,run,peak,phase,time,index,result,rank,candidate,reference,distance,overall,score
    oil,example/paired.csv,u1,DB-5,6.61,1030.50,confirmed,1,Limonene,1030.00,0.50,1,4.17
    oil,example/paired.csv,u1,WAX,3.99,1199.00,confirmed,1,Limonene,1198.00,1.00,1,4.17
    oil,example/paired.csv,u1,DB-5,6.61,1030.50,confirmed,2,"1,8-Cineole",1032.00,1.50,2,27.50
    oil,example/paired.csv,u1,WAX,3.99,1199.00,confirmed,2,"1,8-Cineole",1211.00,12.00,2,27.50
    oil,example/paired.csv,u1,DB-5,6.61,1030.50,unconfirmed,3,p-Cymene,1025.00,5.50,,
    oil,example/paired.csv,u2,DB-5,7.96,1098.00,candidate,1,Linalool,1099.00,1.00,,

- **You pair the peaks yourself, by naming them alike.** Rows with exactly the same sample and peak name are the *measurements* of one *unknown*, whichever files they're in. An unknown can't have two on one phase, even on different columns or outside the ladder.
- **The sample** is under the heading `sample`, and can't be blank. In a run without that heading it's the file's name as you gave it, so you need the heading to pair peaks across files.
- **A run that lacks that heading is refused if another has "sample" in it,** in any case, as `Sample Name` does. Rename that one to `sample`. A heading without that word, such as `vial`, isn't noticed, so the samples under it would be taken for one, and could confirm each other.
- **A compound is `confirmed`** if the unknown has an index on two phases or more, and the compound is a candidate on every one of them. The unknown's other candidates are `unconfirmed`. With fewer than two indices, they stay `candidate`, and so may some after a failed lookup (see below).
- **`score`** is the mean of the compound's distances, each as a percentage of its phase's window. So 0.00 is a perfect match, and 100.00 is the edge of every window. If the server lists a compound twice, the nearest counts. `overall` numbers an unknown's confirmed compounds by score, and then by name.
- **Every row of the usual report is kept,** with its `rank`. Each unknown's rows are together, with its confirmed compounds first.

Several compounds may be confirmed by chance, so a confirmed compound isn't yet an identification. And one that the server lacks on a phase, or spells differently there, can't be confirmed, even if it's the true one. So look at the `unconfirmed` rows too.

## Keeping going after a failed lookup

The first lookup that fails usually ends the command. With `--keep-going`, it goes on and reports what it can. The stand-in server doesn't know DB-17:

    REFERENCE_URL=http://127.0.0.1:8431 tmp/main --keep-going --ladders example/ladders.csv example/mixed.csv

It prints a message on standard error, and then the report:

    peak-lookup: can't look up u1 of example/mixed.csv on DB-17: the server doesn't know that phase, or its URL is wrong (404)
    run,peak,phase,time,index,result,rank,candidate,reference,distance
    example/mixed.csv,u1,DB-17,2.1,1110.00,lookup failed,,,,
    example/mixed.csv,u2,DB-5,7.96,1098.00,candidate,1,Linalool,1099.00,1.00
    example/mixed.csv,u3,DB-17,2.5,1150.00,lookup failed,,,,

- **A peak whose lookup failed gets one row,** with its index and the result `lookup failed`.
- **A request that has failed isn't made again,** so the peaks that share it fail with it. Those are the ones on its phase whose indices are in the same hundred. There's one message for each such request, which names the first peak that needed it.
- **Other requests are still made,** each with its usual tries. So a server that never answers costs about 30 s for each. But a pause that the server has asked for is obeyed (see below), so they may wait, or fail without being sent.
- **It still exits with 3** if any lookup failed. If none did, the option changes nothing.
- **With `--confirm`, nothing is confirmed for an unknown that has a failed lookup,** since that phase might rule it out. A compound that's a candidate on all the phases that were answered stays `candidate`, and the rest are `unconfirmed`. To confirm on just the other phases, take that row out of the run.

## The server's API

`GET /compounds?phase=DB-5&min=989&max=1110` has to return all of that phase's compounds whose indices are from `min` to `max`, inclusive, or 404 for a phase that it doesn't know:

    {"phase": "DB-5", "compounds": [{"name": "Limonene", "index": 1030}]}

The whole range has to come in one reply. A server that pages or caps its replies isn't supported, and candidates would be left out without a warning. A reply's other fields, such as `next` or `error`, are ignored, and its range isn't checked. So a reply for another range, or an empty list with an `error`, may give `no candidates`.

The JSON may begin with a byte-order mark, and the reply needn't have a Content-Length. Only a 200 is an answer. Any other 2xx, such as 206 (Partial Content), fails the lookup at once. So does a redirect, which isn't followed, so REFERENCE_URL has to be the server's own address.

## When the server is busy

A request gets up to three tries, and 2 minutes in all, which start when it's first sent. A 429, 502, 503 or 504 is tried again whatever its body is, even if that's broken.

- **Retry-After on a 429, 502, 503 or 504 is a pause,** and the command sends nothing during it. It holds back every later request, even if it came with a last try. On other statuses it's ignored.
- **A request that's been sent** fails at once if a pause would outlast its 2 minutes.
- **One that hasn't been sent** waits out a pause that has 2 minutes or less left, and fails unsent if more is left.
- **A reply whose headers are malformed or too large asks for no pause,** since they can't be read.
- **A pause isn't remembered by the next command,** so a script that runs one for each file keeps asking.

## What's proved, and what's tested

Proved, for every input:
- **Columns.** Each column has the phase, polarity and alkanes that its rows in the ladders file give it, and no others. A phase has one polarity. A ladder is accepted exactly when it has two alkanes or more, and each heavier one elutes later, with no carbon number twice.
- **Rows that are skipped.** After the header, a row is marked as empty only if its cells have nothing but spaces and tabs. Every row that's read from what's left is used.
- **Line breaks.** In a file that's accepted, no cell has a line break, so no row swallows another line. That's proved of a first reading of the whole file. That the second, which takes the values, finds the same rows is only tested.
- **Peaks.** Each row of each run is looked up at its own time, on its own column. It's reported once, and without `--confirm` that's in the order of the files and their rows.
- **The index.** A peak gets one exactly when it's inside the ladder, and one outside gets no candidates. It's the linear index, to the nearest hundredth, and lies between the indices of the alkanes that bracket its time. On one column, a later peak never gets a lower index.
- **The cache.** A peak's candidates come from what the server sent for that peak's own phase and range, whether or not that was cached. The range covers the whole window, including the indices that are rounded into it.
- **Candidates.** They're just the reply's compounds that are within the window for the column's polarity, each as many times as the server listed it. So if the server keeps to its API, none that it knows of in the window is left out.
- **Their order.** It's by distance, then name, then index, whatever order the server sent them in.
- **Rows.** Each candidate gets one row, whose cells show its peak, rank, name, index and distance. A peak with none gets one row that says why.
- **Failures.** If a lookup fails, the exit code isn't 0, and without `--keep-going` no report is printed. A failure never becomes "no candidates".
- **Statuses.** A reply whose status isn't 200 never gives candidates or "no candidates".
- **The rate.** The server is never asked faster than `--rate N` allows. Only a part of that is proved: every request goes through one client, and the code that paces a try has that rate, and waits until at least 1/N of a second after the last try ended, or after it was set up. That every try is paced, one at a time, is only tested.
- **Pauses.** The same code waits out the whole Retry-After of a 429, 502, 503 or 504 that the last try got. Again, that every try goes through it is only tested, and so is that the header reaches it whatever the body is.

And with `--confirm`:
- **Unknowns.** An unknown has just the rows with its sample and peak name, in their order. If one has two on a phase, no request is made and no report is printed.
- **What's confirmed.** A compound is confirmed exactly when the unknown has an index on two or more different phases, and the compound is a candidate on every one of those. If the server keeps to its API and answers for each, that's when it's within each of their windows.
- **Scores.** A score is the exact mean for the compound's nearest listings, to the nearest hundredth. Confirmed compounds are numbered from 1, by score and then by name.
- **No row is lost or invented.** Each row of the usual report is there just once, with its cells as they were except for `result`, and with the right sample, result, number and score. An unknown's rows are together, with its confirmed compounds' first and by number, and otherwise in the usual order.

And with `--keep-going`:
- **The report.** A failed lookup doesn't stop it from being printed, with every peak. A peak's row says `lookup failed`, with its index, exactly when the request for its own phase and range fails, or has already failed for an earlier peak.
- **Requests.** A request that has failed isn't made again. It gives one message, however many peaks share it.
- **Confirming.** An unknown that has a failed lookup has no confirmed compound. A candidate is `unconfirmed` only if a phase that was answered lacks it.

Where the proofs stop:
- They start at the rows that are parsed from CSV and the replies that are parsed from JSON, and end at the cells that are given to the CSV writer. Parsing, which includes ignoring spaces and other headings, finding the `sample` heading, and refusing a blank under it or a heading like it, is only tested. So are quoting, the report's header, and that the writer still has every row at the end.
- That every empty row is marked, and that taking those out leaves the others as they were, is only tested.
- They take as given the windows' widths, how a number that's read is rounded, how a query is spelled as a URL and how a name is made safe to print. Those are only tested.
- They cover the code that puts a reply in the cache and takes one out. That no other code fills the cache is only tested.
- Apart from a ladder's own rule, they don't say that a good file or reply is accepted. That's only tested.
- They count a request and all its tries as one, even if it failed without being sent. How often it's tried, and when, is only tested.
- They don't rule out a crash, or show that the report reaches its file or pipe.
- They assume the claims of Stet's own libraries. The server is trusted to send all that it has in a range.

Checked at run time: that the server labels each reply with the phase that was asked for, and that the files and replies are well formed, with their numbers in range.

Also only tested:
- The command line, with its default rate and its refusal of a repeated option.
- What the messages say, and each failure's exit code.
- Which failures are retried, which replies are unpacked as gzip, and the limits of 10 s, 2 minutes and 16 MiB.
- That Retry-After is ignored on other statuses, and when a request waits for a pause or fails unsent.
- That the cache saves requests, and that `--confirm` makes no extra one.
- The order of the unknowns.

The whole command is compared with a simple model on generated inputs, in which two columns share a phase but not a ladder, and it's run against a failing server. With `--confirm`, it's compared with a model that crosses the lists of the usual report. Both comparisons are also made with `--keep-going`, while some ranges fail.

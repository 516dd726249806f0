# peak-lookup

peak-lookup helps an analytical chemist to identify the unknown peaks of gas chromatography runs. It computes each peak's retention index from an alkane ladder that was run on the same column. Then it asks a reference server for the compounds near that index on the column's stationary phase, and lists those that agree, nearest first.

The index is the linear one (van den Dool and Kratz), for temperature-programmed runs. Isothermal runs aren't supported.

## Running it

Build it with `stet build`, which writes the program as tmp/main. It's used like this:

    REFERENCE_URL=ADDRESS tmp/main --ladders FILE [--confirm] [--keep-going] [--rate N] RUN...

- **`REFERENCE_URL`** is an environment variable that gives the address of your reference server, starting with http:// or https://. That's the server which knows the compounds' indices. It isn't part of this program, and has to have [the API below](#the-reference-server).
- **`--ladders FILE`** names the file of your alkanes' retention times.
- **Each `RUN`** is a file of peaks to look up.
- **`--confirm`** crosses the candidates of a peak that you've measured [on two phases or more](#confirming-on-a-second-phase).
- **`--keep-going`** reports the other peaks [if a lookup fails](#keeping-going-after-a-failed-lookup).
- **`--rate N`** sets the most requests to send in a second, which is 5 by default.

To try it, start the stand-in server, which knows a few compounds and stops after five minutes, and look up the example's peaks:

    python3 example/server.py 8431 &
    sleep 1
    REFERENCE_URL=http://127.0.0.1:8431 tmp/main --ladders example/ladders.csv example/oil.csv

It prints a report in CSV, with a row for each candidate, or one row for a peak that has none:

    run,peak,phase,time,index,result,rank,candidate,reference,distance
    example/oil.csv,u1,DB-5,6.61,1030.50,candidate,1,Limonene,1030.00,0.50
    example/oil.csv,u1,DB-5,6.61,1030.50,candidate,2,"1,8-Cineole",1032.00,1.50
    example/oil.csv,u1,DB-5,6.61,1030.50,candidate,3,p-Cymene,1025.00,5.50
    example/oil.csv,u2,DB-5,7.3,1065.00,no candidates,,,,
    example/oil.csv,u3,DB-5,20,,outside ladder,,,,
    example/oil.csv,u4,WAX,2.5,1050.00,candidate,1,Camphene,1069.00,19.00
    example/oil.csv,u4,WAX,2.5,1050.00,candidate,2,alpha-Pinene,1025.00,25.00

`index` is your peak's retention index, `reference` is the server's index for the candidate, and `distance` is the difference between them. A peak is `outside ladder` if it elutes before the column's first alkane or after its last.

## Your files

Both kinds of file are CSV in UTF-8, with cells separated by commas. In Excel, save them as "CSV UTF-8".

**The ladders file** has a row for each alkane on each of your columns, and each column needs two alkanes or more. example/ladders.csv begins:

    column,phase,polarity,carbons,time
    A,DB-5,nonpolar,10,6.00
    A,DB-5,nonpolar,11,8.00

`column` is any label that you choose, and `phase` is the server's name for the stationary phase. `polarity` sets the *window*, which is how far a compound's index may be from a peak's. It's ±10 index units for `nonpolar`, ±20 for `midpolar` and ±30 for `polar`.

**A run file** has a row for each peak, with its column's label, a name that you choose and its retention time. example/oil.csv begins:

    column,peak,time
    A,u1,6.61
    A,u2,7.30

A column's times can be in any unit, as long as it's the same in every file. Other headings are ignored, and so are spaces around a cell.

## Confirming on a second phase

One index hardly identifies a peak. Run the sample again on another phase, and `--confirm` crosses the lists. With the stand-in server still running, try this:

    REFERENCE_URL=http://127.0.0.1:8431 tmp/main --confirm --ladders example/ladders.csv example/paired.csv

It prints:

    sample,run,peak,phase,time,index,result,rank,candidate,reference,distance,overall,score
    oil,example/paired.csv,u1,DB-5,6.61,1030.50,confirmed,1,Limonene,1030.00,0.50,1,4.17
    oil,example/paired.csv,u1,WAX,3.99,1199.00,confirmed,1,Limonene,1198.00,1.00,1,4.17
    oil,example/paired.csv,u1,DB-5,6.61,1030.50,confirmed,2,"1,8-Cineole",1032.00,1.50,2,27.50
    oil,example/paired.csv,u1,WAX,3.99,1199.00,confirmed,2,"1,8-Cineole",1211.00,12.00,2,27.50
    oil,example/paired.csv,u1,DB-5,6.61,1030.50,unconfirmed,3,p-Cymene,1025.00,5.50,,
    oil,example/paired.csv,u2,DB-5,7.96,1098.00,candidate,1,Linalool,1099.00,1.00,,

- **You pair the peaks yourself, by naming them alike.** Rows with exactly the same sample and peak name are the *measurements* of one *unknown*, whichever files they're in. An unknown can't have two on one phase, even on different columns or outside the ladder.
- **The sample** is under the heading `sample`, and can't be blank. In a run without that heading it's the file's name as you gave it, so you need the heading to pair peaks across files.
- **A run that lacks that heading is refused if another has "sample" in it,** in any case, as `Sample Name` does. Rename that one to `sample`. A heading without that word, such as `vial`, isn't noticed, so the samples under it would be taken for one, and could confirm each other.
- **A compound is `confirmed`** if the unknown has an index on two phases or more, and the compound is a candidate on every one of them. The unknown's other candidates are `unconfirmed`. With fewer than two indices, they stay `candidate`, and so may some after a failed lookup.
- **`score`** is the mean of the compound's distances, each as a percentage of its phase's window. So 0.00 is a perfect match, and 100.00 is the edge of every window. If the server lists a compound twice, the nearest counts. `overall` numbers an unknown's confirmed compounds by score, and then by name.
- **Every row of the plain report is kept,** with its `rank`. Each unknown's rows are together, with its confirmed compounds first.

Several compounds may be confirmed by chance, so a confirmed compound isn't yet an identification. And one that the server lacks on a phase, or spells differently there, can't be confirmed, even if it's the true one. So look at the `unconfirmed` rows too.

## Keeping going after a failed lookup

The first lookup that fails usually ends the command. With `--keep-going`, it goes on and reports what it can. This run has two peaks on DB-17, which the stand-in server doesn't know:

    REFERENCE_URL=http://127.0.0.1:8431 tmp/main --keep-going --ladders example/ladders.csv example/mixed.csv

It prints a message on standard error, and then the report:

    peak-lookup: can't look up u1 of example/mixed.csv on DB-17: the server doesn't know that phase, or its URL is wrong (404)
    run,peak,phase,time,index,result,rank,candidate,reference,distance
    example/mixed.csv,u1,DB-17,2.1,1110.00,lookup failed,,,,
    example/mixed.csv,u2,DB-5,7.96,1098.00,candidate,1,Linalool,1099.00,1.00
    example/mixed.csv,u3,DB-17,2.5,1150.00,lookup failed,,,,

- **A peak whose lookup failed gets one row,** with its index and the result `lookup failed`.
- **A request that has failed isn't made again,** so the peaks that share it fail with it. There's one message for each such request, which names the first peak that needed it.
- **Other requests are still made,** each with its usual tries. So a server that never answers costs about 30 s for each. If the server has [asked for a pause](#when-the-server-is-busy), they may wait, or fail without being sent.
- **With `--confirm`, nothing is confirmed for an unknown that has a failed lookup,** since that phase might rule it out. A compound that's a candidate on all the phases that were answered stays `candidate`, and the rest are `unconfirmed`. To confirm on just the other phases, take that row out of the run.

## Exit codes

| Code | What it means |
|-|-|
| 0 | The report was printed, and no lookup failed. |
| 1 | A file is bad, so there's no report. |
| 2 | An option or REFERENCE_URL is bad, so there's no report. |
| 3 | A lookup failed. There's a report only with `--keep-going`. |
| 101 | The report couldn't be written. |

A closed pipe, as after `| head`, ends the command quietly by SIGPIPE. An option can't be given twice, even with the same value, and that's refused before any file or REFERENCE_URL is looked at.

## Things to watch for

- **Phases are compared exactly,** so DB-5 and db-5 are two phases. With `--confirm`, one phase under two names can confirm itself.
- **A line break (CR or LF) in any cell is refused,** in both kinds of file, even in the header or under a heading that isn't used. Otherwise two ditto marks (`"`) would make one cell of all the rows between them. So a note has to be on one line.
- **Empty rows after the header are skipped,** however many cells they have, if those are all empty or only spaces. They still count in a message's line number.
- **A file that was cut short may go unnoticed,** since it needn't end with a line ending.
- **Import the report into Excel as UTF-8.** It has no byte-order mark, so a name such as α-Pinene is garbled otherwise.
- **A name that a spreadsheet would run as a formula gets a ' before it.** That ' may also follow a comma or semicolon inside a name, as in `2,4,'-Dimethylphenol`.

## The reference server

### Its API

`GET /compounds?phase=DB-5&min=989&max=1110` has to return all of that phase's compounds whose indices are from `min` to `max`, inclusive, or 404 for a phase that the server doesn't know:

    {"phase": "DB-5", "compounds": [{"name": "Limonene", "index": 1030}]}

The whole range has to come in one reply, of up to 16 MiB. A server that pages or caps its replies isn't supported, and candidates would be left out without a warning. A reply's other fields, such as `next` or `error`, are ignored, and its range isn't checked. So a reply for another range, or an empty list with an `error`, may give `no candidates`.

The JSON may begin with a byte-order mark, and the reply needn't have a Content-Length. Only a 200 is an answer. Any other 2xx, such as 206 (Partial Content), fails the lookup at once. So does a redirect, which isn't followed, so REFERENCE_URL has to be the server's own address.

### How often it's asked

Peaks on one phase whose indices are in the same hundred share a request, whose reply is cached. The cache holds 4,096 replies, and a phase needs about 40. A reply that's been dropped is asked for again.

With `--rate N`, each request waits 1/N of a second after the last one has ended. Commands that run at once each have the whole rate.

### When the server is busy

A request gets up to three tries of 10 s each, and 2 minutes in all, which start when it's first sent. A 429, 502, 503 or 504 is tried again whatever its body is, even if that's broken.

- **Retry-After on a 429, 502, 503 or 504 is a pause,** and the command sends nothing during it. It holds back every later request, even if it came with a last try. On other statuses it's ignored.
- **A request that's been sent** fails at once if a pause would outlast its 2 minutes.
- **One that hasn't been sent** waits out a pause that has 2 minutes or less left, and fails unsent if more is left.
- **A reply whose headers are malformed or too large asks for no pause,** since they can't be read.
- **A pause isn't remembered by the next command,** so a script that runs one for each file keeps asking.

## What's proved

`stet prove` shows that these hold for every input.

- **Files.** Each column has just the phase, polarity and alkanes that its rows give it, and a phase has one polarity. A ladder is accepted exactly when it has two alkanes or more, and each heavier one elutes later, with no carbon number twice. A row is marked as empty only if it has nothing but spaces and tabs, and every other row that's read is used. No cell of an accepted file has a line break.
- **The index.** Each peak is looked up once, at its own time and on its own column. It gets an index exactly when it's inside the ladder, and otherwise has no candidates. The index is the linear one, to the nearest hundredth, so it's between those of the bracketing alkanes, and a later peak on that column never gets a lower one.
- **Candidates.** They come from the server's reply for the peak's own phase and range, cached or not, and that range covers the whole window. They're just the reply's compounds that are in the window, each as often as it was listed. They're ordered by distance, then name, then index, however they arrived.
- **Rows.** Each candidate gets one row with the right cells, and a peak with none gets one row that says why. In the plain report, the peaks are in the order of the files and their rows.
- **Confirming.** An unknown has just the rows with its sample and peak name, and if two are on one phase, there's no request and no report. A compound is `confirmed` exactly when the unknown has an index on two or more phases and it's a candidate on every one, so never after a failed lookup. It's `unconfirmed` only if a phase that was answered lacks it. Scores are right to the nearest hundredth, and the confirmed compounds are numbered by score and then name.
- **The report with `--confirm`.** Each row of the plain report is there just once. An unknown's rows are together, with the confirmed ones first and by number, and otherwise they keep their order.
- **Failures.** A failed request, or a reply whose status isn't 200, never gives candidates or `no candidates`, and the exit code isn't 0. Without `--keep-going`, no report is printed. With it, the report has every peak, and just those whose own request has failed say `lookup failed`. That request gives one message, and isn't made again.
- **Pacing.** Every request goes through one client. The code that paces a try waits 1/N of a second after the last try ended, or after it was set up, and waits out the last try's whole Retry-After on a 429, 502, 503 or 504.

The proofs run from the rows and replies that have been parsed to the cells that are given to the CSV writer. They assume the claims of Stet's own libraries, and trust the server to send all that it has in a range. They don't rule out a crash. That files and replies are well formed, with their numbers in range, and that a reply is labelled with the right phase, is checked as the program runs.

## What's only tested

- **Parsing** is only tested, including spaces, other headings and the rules for the `sample` heading. So is that a good file or reply is accepted, that every empty row is skipped and leaves the others as they were, and that the reading which takes a file's values finds the same rows as the one that looks for line breaks.
- **The proofs take as given** the windows' widths, how a number that's read is rounded, how a query is spelled as a URL and how a name is made safe to print.
- **Printing** is only tested, including the report's header, its quoting, the order of the unknowns, that the writer still has every row at the end, and that the report reaches its file or pipe.
- **Tries** are only tested, since the proofs count a request and all its tries as one, even if it was never sent. That covers which failures are retried, when a request waits or fails unsent, gzip, and the limits of 10 s, 2 minutes and 16 MiB.
- **The rate and the pauses** rest on tests too. Those show that every try is paced, one at a time, that Retry-After is seen whatever the body is, and that it's ignored on other statuses.
- **The cache** is only tested to save requests, and to be filled by no other code. So is that `--confirm` makes the same requests as the plain report.
- **The command line,** the default rate, the messages and each failure's exit code are only tested.

`stet test --scripts` runs the tests. They include a failing server, and compare both reports with simple models on generated inputs, with and without `--keep-going`.

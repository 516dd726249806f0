# Reviews

## 2027-01-07, at acd6ce5

Three small bugs were found. None gives a wrong index, rank or confirmation, or hides a failed lookup.

### What was tried
All of it was run on the built program, against servers on the loopback address.
- 600 random batches with `--keep-going` and some failing ranges, most with `--confirm`, against a new model in exact fractions. The reports, request counts, peaks named in messages and exit codes all matched.
- Odd files: stray quotes, line endings, byte-order marks, empty rows, a file joined to itself, the program's own report, halves and the ends of ranges, and odd names of phases, peaks and files.
- About 80 misbehaving servers, in real time: Retry-After on nine statuses and in several forms, replies that are cut, slow, compressed, too large or malformed, and kept connections that go idle. Also slow, full and closed output.
- Size: a million peaks, a 300 MB run, 10,000 runs, 100,000 columns, 5,000 phases and 300,000 tied candidates. Each took under 3 s.

### Bugs, worst first
l.csv is:

    column,phase,polarity,carbons,time
    A,DB-5,nonpolar,10,6
    A,DB-5,nonpolar,12,10

r.csv is:

    column,peak,time
    A,u1,6.6
    A,u2,8.9

**1. Retry-After on a 502 or a 504 doesn't hold back later requests.**
- Input: `--keep-going --ladders l.csv r.csv`. The server answers every request with 504, or 502, and `Retry-After: 600`.
- Right answer: one request, with u2 failing unsent, as it does for a 503. README.md says that if the server has asked for a pause, other requests "wait for it, or fail without being sent", and NOTES.md that "Retry-After holds back the later requests too, even if it came with a request's last try".
- What it did: u1 gave up after one try because of the pause, and u2's request was sent 0.2 s later. So the server is asked for each range in turn during its pause. Likewise, with `Retry-After: 30` on three 504s, u1's tries were 30 s apart, but u2's request came 0.2 s after the third.

**2. `Retry-After: 120` makes the next lookup wait out the whole pause, and then fail unsent for a false reason.**
- Input: the same command. The server answers its first request with 503, or 429, and `Retry-After: 120`, and is well after that.
- Right answer: u2 waits and is then answered with what the server has. README.md has a request fail unsent only "while over 2 minutes of it are left", and here there never were. NOTES.md does count the wait towards a request's 2 minutes, so the owner might accept the failure, but not with this message.
- What it did: it waited 120 s, never sent u2's request, and reported `lookup failed` with "it wasn't sent, since the server has asked for a pause of over 2 minutes". That happened in all 8 runs. With a third range in the file, that one was sent and answered 0.2 s later. With `Retry-After: 119`, u2 is answered.

**3. A ' is put in the middle of some names.**
- Input: `--ladders l.csv r.csv`. The server lists `2,4,-Dimethylphenol`, with that stray comma, at 1030 on DB-5.
- Right answer: the name as it was sent. NOTES.md allows two changes to a name: a control character is replaced, and a formula "gets a ' before it".
- What it did: it printed `2,4,'-Dimethylphenol`, and exited with 0. A chemist reads ' as a prime, and a search for that name won't find the server's. `Naphthalene, 1,2,3,4,-tetrahydro-` is changed in the same way. `(-)-Limonene` and `Camphor, +/-` are left alone.

### For the owner to decide
Each of these follows README.md or NOTES.md, but misleads or loses something with no warning, and exits with 0.
- **Should a heading that's nearly `sample` be refused?** With `--confirm`, a heading such as `sample name`, or `sample` and a no-break space, is ignored, so the whole file is one sample. Oil's u1 on DB-5 and soil's u1 on WAX were then crossed, and Limonene was `confirmed`. The only sign is the file's name under `sample`.
- **Should phases that differ only in case be refused?** With columns on DB-5 and db-5, and a server that takes either and echoes it, the same time on both made every candidate `confirmed`, though there's really one phase.
- **Should a line break in a cell be refused?** Under the header `column,peak,time,note`, the rows `A,u1,6.6,"` and `A,u2,8.9,"` have ditto marks typed by hand. That's valid CSV for one row with a two-line note, so u2 isn't in the report.
- **Should a reply that says it has another page fail?** One with a `next` field and a `Link: rel="next"` header gave `no candidates`. README.md warns that paging isn't supported.

NOTES.md's first open question was tried too, and the program does as it says there.

## 2027-01-07, a second review, at a8f677e

Two more small bugs were found. Each fails a lookup that would have been answered, and exits with 3. Neither gives a wrong index, rank or confirmation. The code hasn't changed since the first review, so its three bugs are still open.

### What was tried
This looked where the first review didn't. All of it was run on the built program, against servers on the loopback address.
- 20,000 random run files, many of them damaged, against a new CSV parser. They mixed quotes, spaces, empty rows, extra headings and line endings. The two refused the same files, and read the same peaks from the other 12,487.
- About 25 forms of REFERENCE_URL, with paths, queries, IPv6 and HTTPS, whose certificate was trusted, untrusted or for another host. Also odd command lines, and odd ways of writing numbers.
- Files that are pipes, links, cut short, emptied during the command, or the command's own output. Also closed or full standard error, signals, and suspending the command.
- Replies that come twice, late, after a 1xx or with trailers, gzip that's cut off, errors whose bodies are broken, and JSON with repeated, missing or deeply nested fields.
- Size: a million empty rows, 16,384 cells in each row, a ladder of 1,000 alkanes, and a million measurements with `--confirm`. Each took under 3 s. 45,000 peaks against 150,000 compounds gave 53 million rows in 29 s and 5 GB of memory, or 50 s and 10 GB with `--confirm`.

### Bugs, worst first
l.csv and r.csv are as in the first review. The server knows Limonene at 1030 and Camphor at 1145.

**4. A 429 or 503 whose gzip body can't be unpacked isn't tried again, and its Retry-After is ignored.**
- Input: `--ladders l.csv r.csv`. The server answers its first request with 503, or 429, with `Content-Encoding: gzip` and `Retry-After: 5`, and is well after that. The body is either gzip with no Content-Length, whose connection is lost after 15 bytes, or the plain text `<html>Busy</html>`, as when an error page keeps the header of the reply that it replaced.
- Right answer: a second try after 5 s, the usual report, and exit code 0. NOTES.md has a request tried again after "a lost connection (even in the middle of a reply), a timeout, a 429, a 502, a 503 or a 504", and says "Retry-After is obeyed". That's what happens if the same gzip is whole, or is cut off but has a Content-Length. A 502 or 504 with the plain body is tried again too.
- What it did: it gave up after one try, with "the peer responded with 503" or "the peer is busy: 429", and printed no report. With `--keep-going`, the plain body and `Retry-After: 600`, it sent u2's request 0.2 s into the pause, which README.md rules out.

**5. Suspending the command for over 2 minutes fails a lookup unsent, and blames the server.**
- Input: the same command, with a server that answers everything at once. Stop the command 0.3 s after it starts, with SIGSTOP, and continue it 125 s later, as a user would by Ctrl-Z and `fg`.
- Right answer: u2's request is sent, and the report is printed. That's what happens if it's stopped for as long while a reply is on its way. NOTES.md gives a request "2 minutes in all", so the owner might accept the failure, but not with this message.
- What it did: it never sent u2's request, printed no report, and said "can't look up u2 of r.csv on DB-5: no response arrived in time". With `--keep-going`, u2 is `lookup failed`. All 6 runs that were stopped between requests failed so, and with a quick server that's where the command spends most of its time.

### For the owner to decide
None of these breaks README.md or NOTES.md. The first three give a wrong answer with no warning, and exit with 0.
- **Should a reply with a compound far outside the range that was asked for fail?** Behind a caching proxy that ignores the query, u2's request for 1089 to 1210 got u1's reply, with Limonene at 1030. So u2 had `no candidates`, though the server has Camphor at its very index. The check of a reply's phase can't catch such a proxy if the batch has only one phase.
- **Should a 200 with an `error` field fail?** `{"phase": "DB-5", "compounds": [], "error": "database down"}` gave `no candidates`.
- **Should a file with no line ending at its end get a warning?** r.csv, cut short at `A,u2,8`, gave u2 the index 1100.00 and `no candidates`, in place of 1145.00 and Camphor. A whole file may end that way too, so it can't simply be refused.
- **Should Retry-After outlast a command?** Three commands in a row each got a 429 with `Retry-After: 600`, and their requests were 0.2 s apart. So a script that runs one command for each file keeps asking during the pause. Rule 7 covers several commands in a row, but only for the rate.
- **Is a cache of 4,096 replies enough?** Five passes over 40 ranges on each of 100 phases made 4,000 requests. With 103 phases they made 20,600, since each reply was dropped before it was needed again. At the default rate that would be 69 minutes in place of 14. It takes more phases than most laboratories have.

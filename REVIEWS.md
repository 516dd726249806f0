# Reviews

## 2027-01-07, at acd6ce5

Three small bugs were found. None gives a wrong index, rank or confirmation, or hides a failed lookup.

### What was tried
All of it was run on the built program, against servers on the loopback address.
- 600 random batches with `--keep-going` and some failing ranges, most with `--confirm`, against a new model in exact fractions. The reports, request counts, peaks named in messages and exit codes all matched.
- Odd files: stray quotes, line endings, byte-order marks, empty rows, a file joined to itself, the program's own report, halves and the ends of ranges, and odd names of phases, peaks and files.
- About 80 misbehaving servers, in real time: Retry-After on nine statuses and in several forms, replies that are cut, slow, compressed, too large or malformed, and kept connections that go idle. Also slow, full and closed output.
- Size: a million peaks, a 300 MB run, 10,000 runs, 100,000 columns, 5,000 phases and 300,000 tied candidates. Each took under 3 s.

### Bugs, worst first
l.csv is:

    column,phase,polarity,carbons,time
    A,DB-5,nonpolar,10,6
    A,DB-5,nonpolar,12,10

r.csv is:

    column,peak,time
    A,u1,6.6
    A,u2,8.9

**1. Retry-After on a 502 or a 504 doesn't hold back later requests.**
- Input: `--keep-going --ladders l.csv r.csv`. The server answers every request with 504, or 502, and `Retry-After: 600`.
- Right answer: one request, with u2 failing unsent, as it does for a 503. README.md says that if the server has asked for a pause, other requests "wait for it, or fail without being sent", and NOTES.md that "Retry-After holds back the later requests too, even if it came with a request's last try".
- What it did: u1 gave up after one try because of the pause, and u2's request was sent 0.2 s later. So the server is asked for each range in turn during its pause. Likewise, with `Retry-After: 30` on three 504s, u1's tries were 30 s apart, but u2's request came 0.2 s after the third.

**2. `Retry-After: 120` makes the next lookup wait out the whole pause, and then fail unsent for a false reason.**
- Input: the same command. The server answers its first request with 503, or 429, and `Retry-After: 120`, and is well after that.
- Right answer: u2 waits and is then answered with what the server has. README.md has a request fail unsent only "while over 2 minutes of it are left", and here there never were. NOTES.md does count the wait towards a request's 2 minutes, so the owner might accept the failure, but not with this message.
- What it did: it waited 120 s, never sent u2's request, and reported `lookup failed` with "it wasn't sent, since the server has asked for a pause of over 2 minutes". That happened in all 8 runs. With a third range in the file, that one was sent and answered 0.2 s later. With `Retry-After: 119`, u2 is answered.

**3. A ' is put in the middle of some names.**
- Input: `--ladders l.csv r.csv`. The server lists `2,4,-Dimethylphenol`, with that stray comma, at 1030 on DB-5.
- Right answer: the name as it was sent. NOTES.md allows two changes to a name: a control character is replaced, and a formula "gets a ' before it".
- What it did: it printed `2,4,'-Dimethylphenol`, and exited with 0. A chemist reads ' as a prime, and a search for that name won't find the server's. `Naphthalene, 1,2,3,4,-tetrahydro-` is changed in the same way. `(-)-Limonene` and `Camphor, +/-` are left alone.

### For the owner to decide
Each of these follows README.md or NOTES.md, but misleads or loses something with no warning, and exits with 0.
- **Should a heading that's nearly `sample` be refused?** With `--confirm`, a heading such as `sample name`, or `sample` and a no-break space, is ignored, so the whole file is one sample. Oil's u1 on DB-5 and soil's u1 on WAX were then crossed, and Limonene was `confirmed`. The only sign is the file's name under `sample`.
- **Should phases that differ only in case be refused?** With columns on DB-5 and db-5, and a server that takes either and echoes it, the same time on both made every candidate `confirmed`, though there's really one phase.
- **Should a line break in a cell be refused?** Under the header `column,peak,time,note`, the rows `A,u1,6.6,"` and `A,u2,8.9,"` have ditto marks typed by hand. That's valid CSV for one row with a two-line note, so u2 isn't in the report.
- **Should a reply that says it has another page fail?** One with a `next` field and a `Link: rel="next"` header gave `no candidates`. README.md warns that paging isn't supported.

NOTES.md's first open question was tried too, and the program does as it says there.

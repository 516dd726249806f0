# Notes

## Rules that must always hold
1. A peak's retention index lies between the indices of the two alkanes that bracket its time.
2. A peak outside the ladder gets no index and no candidates.
3. A candidate is listed only when its reference index is within the window for the phase's polarity, and no compound within that window is left out.
4. A cached reply for one phase is never used for another.
5. Candidates are ordered by absolute difference, then by name, so equal inputs give the same order. `--confirm` moves rows, but each keeps that order as its `rank`.
6. A failed lookup is never hidden. A reply whose status isn't 200 never gives candidates, no failure looks like "no candidates", and the exit code isn't 0. A report that's printed has every peak, and says `lookup failed` for just those whose lookup failed.
7. The server is never asked faster than `--rate` allows, by one command or by several in a row.
8. A command sends nothing during a pause that a 429, 502, 503 or 504 has asked it for.
9. No file that's named, and no row that has something in it, is silently left out. So in a file that's accepted, no row swallows another line.
10. A compound is confirmed exactly when the unknown has an index on two or more different phases, and the compound is within the window on every one of those.
11. `--confirm` loses no row and invents none: each row of the report without it is there just once.

## Other rules

### The files
- A time is 0 to 1,000,000,000, a carbon number is 1 to 1,000, and a reference index is 0 to 100,000.
- A ladder's rows may be in any order, and may skip carbon numbers.
- A column has one phase.
- Headings may be in any order or case. One that's used can't be repeated, but the others can. `sample` is only used with `--confirm`.
- The spaces that are ignored, around a cell or in an empty row, are plain spaces and tabs. A no-break space counts as something. A row of commas before the header is taken for the header.
- A CR with no LF after it is a line break in a cell, even outside quotes. A quote that's never closed is refused as that, and not as a line break.
- All the files are checked before the first request.

### The report
- A peak at the very time of the first or last alkane is inside the ladder. A compound at the very edge of the window is listed.
- Times are rounded to six places, and indices, the server's too, to two. Halves go up. The window and the order use the rounded values, which are the ones printed.
- Names are ordered by code point, so capitals come first. A control character in one is replaced by U+FFFD.
- The plain report has every row of every run that's named, even if a peak's name or a run is repeated.
- The report is held in memory until the last reply.

### Requests
- Peaks are looked up in the order of the files and their rows. The cache lasts for one command.
- A request that timed out counts as ended, though the network may still deliver it later.
- Besides a busy status, a request is tried again after a timeout or a lost connection, even in the middle of a reply. A status from 201 to 299 isn't tried again, even if its body was cut off. Any 3xx counts as a redirect, and is only tried again if it was cut off.
- The limit on a reply's size applies once it's decompressed.
- Retry-After may be seconds or a date, and seconds are counted from the end of its reply. A 429 that asks for no pause gets one of 1 s.

### With `--confirm`
- A file's name is a sample just as it was given, so a.csv and ./a.csv are two samples, and a `sample` cell that says a.csv is the first of them.
- Samples, peaks and compounds are matched by their exact names, before those are made safe to print.
- An unknown that's on one phase twice makes a bad file, and the message is about the first row that repeats an earlier one. A mistake of another kind in any file is reported before it.
- A measurement outside its ladder takes no part in confirming. One that has an index but no candidates does, so nothing is confirmed.
- A score uses the printed distances. It's rounded once, and halves go up. Confirmed compounds are numbered by that printed score.
- Unknowns are in the order of their first rows, whatever those rows' results are.

### With `--keep-going`
- Each message is written as its request fails, so they all come before the report.
- A failed request is remembered for the whole command, however many there are. If a reply was dropped from a full cache and asking again fails, the peaks that it had answered keep their rows, and the message names the peak that asked again.

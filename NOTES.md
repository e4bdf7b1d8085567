# Notes

## Open questions
- Must the limit on the search's trades cost at most 1% on every workload? A search that stops early
  can't know what a longer one would have found. I've taken it to mean workloads A and B, and all but
  rare ones of their kind.

## Rules that must always hold
1. With the recommended counts, no request in any of my sequences is refused, from start to end.
   That goes for the bare counts, and for those with a margin.
2. A request borrows only when its proper pool is empty, and then takes the next larger block that's
   free. It never gets a block that's too small.
3. The bare counts never need more bytes than sizing each pool for its own peak, with the whole list
   of sizes or with any one size but the largest left out.
4. No block is given to two requests at once, and a freed block goes back to the pool it came from.
5. A moment that's said to limit a pool really does: with one block fewer there, that request is
   refused.
6. A trace with a mistake in it gets an error that names the line, and never a recommendation.
7. The events that are replayed are my trace's lines, with none left out or made up.
8. No pool of the bare counts can spare a block. With a margin, none can spare a block that's beyond
   the margin.
9. A margin in the largest pool is safe, and no counts that serve my sequences beat the lower bound.
10. A trace with neither allocs nor frees, an unfinished last line, a zero byte, text hidden behind a
    comment's CR, or a line that starts with `//` never gets a recommendation.
11. Splitting a trace between two events, and joining the parts by `+` or `--startup`, never changes
    the counts or the totals.
12. Sequences never affect one another.
13. Every pool gets at least the margin that I asked for.

## Other rules
- A margin's percentage is added to each bare count, and rounded up. If those counts serve every
  sequence, they're the ones recommended. If not, some pools get more, since rule 1 comes first. That
  may be a pool whose bare count is 0, and the report doesn't mark it.
- A margin may have leading zeros, which the report leaves out, but no sign, space or `%`. A
  `--margin` with no value gets the same message as one with a wrong value.
- A sequence is the startup, if there is one, and then a trace or several that are joined by `+`. It
  starts with every block free, and each later trace starts exactly where the one before ended.
- Among the traces, options aside, a `+` that's first, last or doubled is a wrong argument. So is a
  second `--startup`, or a startup with no other trace. These come before any mistake in a file.
- A `+` joins traces even after `--`. As the value of `--startup`, it's a file's name.
- The startup is read once. Any other trace is read each time that it's named, so a pipe that's named
  twice has nothing left the second time.
- The first file with something wrong is reported: the startup, wherever its option stands, and then
  the others in order.
- Each file is checked as a text of its own: its lines count from 1, it may begin with a byte order
  mark, and its last line needs its line break.
- A long trace with a few sizes is planned within seconds, even where trading single blocks for
  minutes would save a little more. The limit is on the search's trades, and never on the clock.
- A pool may end above its own peak, since only the bytes are limited: one more large block can
  replace a hundred small ones.
- A borrower keeps its larger block until it's freed, even if its proper pool gets one back.
- Bytes are block size times count. Any header or alignment has to be included in the sizes and the
  requests.
- Block sizes may come in any order, but none may be listed twice. Giving `--sizes` more than once is
  a wrong argument, in any spelling and even with equal lists.
- Lines are ended and counted by LF, and a CR is white space. But a comment is a mistake if a CR comes
  after its `#`, and anything but white space follows that CR on the line.
- A zero byte comes before any other mistake on its line.
- A last line that isn't blank has to end in LF, even if it's a comment. Otherwise it's reported as
  cut short, whatever it says, unless it has a zero byte or is a comment with such a CR.
- A line that starts with `//` isn't a comment, so a CR in it doesn't change its message.
- A request for 0 bytes takes a block of the smallest pool.
- A request larger than the largest block, a free of an id that holds nothing, and an alloc of an id
  that already holds a block are mistakes in the trace. Only the first mistake is reported.
- A trace with neither allocs nor frees is a mistake at line 1, unless it has another mistake. One
  that follows another may have only frees.
- A block that's never freed is held until its sequence ends.
- A pool may be recommended no blocks at all.
- A long trace file is read again for the lines that the report quotes. If it has been removed by
  then, or has changed at or near those lines, the run fails as for an unreadable file. Other
  changes, such as lines added at its end, are ignored: the report is about the file as it was read.
- A rewrite that keeps a file's size, time and identity may be missed, and a file that grows while
  it's read may be kept whole.
- The same input always gives the same report, on any number of cores.

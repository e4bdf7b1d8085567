# Notes

## Rules that must always hold
1. With the recommended counts, no request in any of my sequences is refused, from start to end.
   That goes for the bare counts, and for those with a margin.
2. A request borrows only when its proper pool is empty, and then takes the next larger block that's
   free. It never gets a block that's too small.
3. No block is given to two requests at once. A request keeps its block until it's freed or its
   sequence ends, even a borrowed one, and a freed block goes back to the pool it came from.
4. The bare counts never need more bytes than sizing each pool for its own peak, with the whole list
   of sizes or with any one size but the largest left out.
5. No pool of the bare counts can spare a block. With a margin, every pool gets at least the margin
   that I asked for, and none can spare a block that's beyond it.
6. A margin in the largest pool is safe, and no counts that serve my sequences beat the lower bound.
7. A moment that's said to limit a pool really does: with one block fewer there, that request is
   refused.
8. A trace with a mistake in it gets an error that names the line, and never a recommendation. That
   includes a trace with neither allocs nor frees, an unfinished last line, a zero byte, text hidden
   behind a comment's CR, or a line that starts with `//`.
9. The events that are replayed are my trace's lines, with none left out or made up.
10. Splitting a trace between two events, and joining the parts by `+` or `--startup`, never changes
    the counts or the totals.
11. Sequences never affect one another.

## Other rules

### The command line
- Block sizes may come in any order, but none may be listed twice.
- No option may be given more than once, in any spelling and even with equal values.
- A margin may have leading zeros, which the report leaves out, but no sign, space or `%`. A
  `--margin` with no value gets the same message as one with a wrong value.
- Among the traces, options aside, a `+` that's first, last or doubled is a wrong argument. So is a
  startup with no other trace.
- A `+` joins traces even after `--`. As the value of `--startup`, it's a file's name.

### Mistakes
- Only the first thing that's wrong is reported. A wrong argument comes first, then the startup,
  wherever its option stands, and then the other traces in order.
- Each trace is checked as a text of its own: its lines count from 1, it may begin with a byte order
  mark, and its last line needs its line break, even if that line is a comment.
- A CR is white space, unless it comes after a comment's `#` and more than white space follows it.
- A line with several mistakes gets the first of these:
  1. It has a zero byte.
  2. It's a `#` comment with text behind a CR.
  3. It isn't blank, and has no line break.
  4. Its first word starts with `//`.
  5. It's neither an alloc nor a free.
  6. Its bytes aren't a whole number, or are more than the largest block.
  7. It frees an id that holds nothing, or allocs an id that already holds a block.
- A trace with neither allocs nor frees is a mistake at line 1, unless it has another mistake.

### Reading files
- A trace other than the startup is read each time that it's named, so a pipe that's named twice has
  nothing left the second time.
- A long trace file is read again for the lines that the report quotes. If it has been removed by
  then, or has changed at or near those lines, the run fails as for an unreadable file. Other
  changes, such as lines added at its end, are ignored: the report is about the file as it was read.

### The counts
- A request for 0 bytes takes a block of the smallest pool.
- A pool may get no blocks at all, or more than its own peak, since only the bytes are limited: one
  more large block can replace a hundred small ones.
- The report doesn't mark a pool that got more than the margin's percentage.
- A long trace with a few sizes is planned within seconds, even where trading single blocks for
  minutes would save a little more.
- The same input always gives the same report, on any number of cores, so no limit is on the clock.

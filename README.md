# Pool Count Planner

An operator station takes its memory from fixed pools. Each pool has blocks of one size, and its
count of blocks has to be chosen before the station ships. This command chooses those counts. You
give it the block sizes and recordings of the station at work, such as its startup, a shift change
and an alarm flood. It looks for counts that serve every recorded request in as few bytes as it can,
adds a safety margin, and shows the moments that stop each pool from being smaller.

It saves bytes because a request may borrow a larger block, so not every pool has to be big enough
for its own busiest moment.

## Terms

- A **trace** is one file that records a station's requests for blocks, and its frees. Each of those
  is an **event**. A request is **live** until it's freed.
- A **sequence** is one or more traces that are replayed one after another, starting with every
  block free. The **startup** is a trace that begins every sequence.
- A request's **proper pool** is the one with the smallest blocks that fit it. If that pool is
  empty, the request **borrows** the next larger block that's free. If there's none, it's
  **refused**. Counts **serve** a sequence if none of its requests is refused.
- A pool's **own peak** is the count that it would need if nothing could borrow. That's the most
  requests that have it as their proper pool and are live at once, in any sequence.
- The **bare counts** are the counts that the planner finds before it adds any margin.

## Planning a station

Build the command, and run it from the top of this project. This example plans three pools for a
shift change and for an alarm flood, each of which follows the startup, with a margin of 25%.

    $ stet build
    $ tmp/main --sizes 32,128,512 --margin 25 --startup examples/startup.trace \
        examples/shift.trace examples/flood.trace
    trace                   requests  never freed
    examples/startup.trace         4            0
    examples/shift.trace           6            0
    examples/flood.trace           7            0

    block size  own peak  recommended  bytes
            32         7            2     64
           128         4            2    256
           512         3            3   1536

    bytes for own peaks   2272
    bytes recommended     1856
    bytes saved            416
    lower bound in bytes  1856
    candidates tried        32

    Recommended with a margin of 25%:
    block size  blocks  bytes
            32       3     96
           128       3    384
           512       4   2048
         total      10   2528

    32-byte pool, with 1 instead of 2:
      refused at examples/flood.trace:8: 16:42:07.7 alloc alarm7 28
        live requests: 6 x 32

    128-byte pool, with 1 instead of 2:
      refused at examples/shift.trace:8: 14:00:03.4 alloc report 500
        pool last found empty at examples/shift.trace:7: 14:00:03.1 alloc totals 100
        live requests: 4 x 128
      refused at examples/flood.trace:8: 16:42:07.7 alloc alarm7 28
        live requests: 6 x 32

    512-byte pool, with 2 instead of 3:
      refused at examples/startup.trace:4: 05:00:00.3 alloc font 480
        live requests: 2 x 512

**The counts to ship are under "Recommended with a margin".** Here they're 3, 3 and 4 blocks. The
rest of the report is about the traces and the bare counts.

- The first table shows each trace's own requests, and how many blocks are still held at its end,
  including those of earlier traces in its sequence.
- The second table has the bare counts, in the column "recommended".
- The totals compare their bytes with those of the own peaks. No counts that serve every sequence
  need fewer bytes than the lower bound, so when the two are equal, as here, nothing does better.
- Each pool's section shows the first request that each sequence would refuse if that pool had one
  block fewer. A refusal within the startup is shown only once. The live requests are counted by
  their proper pool. If the refused request is too large for the pool in question, the last request
  that found the pool empty is shown too.

The exit code is 1 for a mistake in a trace, 2 for a wrong argument or an unreadable file, and 3 if
the output couldn't be written.

## Before you ship the counts

- **Ship the counts as they're printed.** An extra block in any pool but the largest can change who
  borrows, and so cause a refusal. Counts that are adjusted by hand haven't been replayed.
- **Only the sequences that you name are replayed.** If a flood can come while a shift change still
  holds its blocks, join the two as "Sequences" describes.
- **Headers and alignment aren't counted.** A pool's bytes are its block size times its count, so
  include any overhead in the sizes and the requests.
- **A trace that was cut between two lines can't be told from a whole one,** so it's planned as it
  stands, and the counts may be too low.
- **Don't rewrite a trace while it's being read.** The planner notices that only by the file's size,
  time and identity. If all three stay the same, the counts may be for a mix of the two versions.
- **The counts aren't always the smallest possible.** Only the lower bound says by how much they may
  have missed. The search also limits its work to stay quick, which can rarely cost more than 1% of
  the bytes, and in the worst case seen cost 7.6%.
- **A longer list of sizes can come out dearer than a shorter one,** so try both if you have the
  choice.

## Traces

A trace has one event on each line, in one of two forms.

    [TIME] alloc ID BYTES
    [TIME] free ID

Events happen in the order of their lines. TIME is optional, and is only quoted back. ID is any
word, such as an address, and can be used again once it's freed. BYTES is in decimal. Blank lines
and those whose first word starts with `#` are skipped.

**Only `#` starts a comment.** A line whose first word starts with `//` is a mistake. Any other word
is a TIME, so `; free a` and `-- free a` still count, while a time such as `#1` makes its line a
comment.

A trace that seems to have lost a part is a mistake too. These are the signs:

- It has neither allocs nor frees, as when a pipe's writer has failed.
- Its last line isn't blank and has no line break, so `alloc b 40` may have been `alloc b 4096`.
- A line has a zero byte, even in a comment or an id. A crash can leave zeros where lines were.
- A comment has more text after a CR. Only LF ends a line, so requests there would be skipped.

## Sequences

Each trace that you name is a sequence of its own, unless you join it to another. A trace that
carries on from another starts exactly where that one ended: the same ids hold the same blocks, and
a borrower still has its larger one. It may free those ids, and needn't have any requests of its
own.

- A `+` as an argument of its own joins two traces, so `shift + flood calm` is two sequences. Write
  a file named `+` as `./+`.
- `--startup TRACE` puts that trace at the front of every sequence. It's read once, so it may be a
  pipe.

Sequences never affect one another, and a file may be named several times. The counts are those that
each sequence's events would get if they were in one file. This command plans for a flood that comes
after a shift change, and for one that comes straight after startup:

    tmp/main --sizes 32,128,512 --startup examples/startup.trace \
      examples/shift.trace + examples/flood.trace examples/flood.trace

The report's first table marks a joined trace with `+`. A refusal in such a trace gets a line like
`after examples/shift.trace`, which names the traces before it, apart from the startup.

## The margin

The next workload is never quite the recorded one. `--margin PERCENT` takes a whole number from 0 to
100, and gives each pool its bare count plus that percentage of it, rounded up to a whole block. The
total may pass the bytes for own peaks. Without the option, the report recommends the bare counts,
and advises putting any margin in the largest pool, where it's always safe.

**A pool may get more than the percentage.** Extra blocks change who borrows, so once in a while the
percentage alone would refuse a recorded request. Blocks are then added until every sequence is
served, even to a pool that had none, and the search takes back what it can. No pool can then spare
a block that's beyond its margin, though other counts may need fewer bytes.

## What's proved

These hold for every input, on any run that finishes. Each is proved of one step, such as reading a
trace or searching for counts. **Reading the command line, handing each step's result to the next,
and printing the report are only tested.**

| The counts | Where it's claimed |
|-|-|
| The bare counts serve every sequence without a refusal. | `search.plan` |
| They need no more bytes than the own peaks, and the bytes of both are added up exactly. | `search.plan`, `Sizes.total_bytes` |
| They need no more than the own peaks with any one size but the largest left out, where that size's requests count for the next one up. | `search.plan`, `Workload.own_peaks_without` |
| With one block fewer in any one pool, some sequence has a refusal. | `search.plan` |
| The counts with a margin serve every sequence too, and each pool has at least its bare count plus the percentage. | `Margin.new` |
| If the percentage alone, rounded up, serves every sequence, no pool gets more. If it doesn't, taking one block from any pool would lose its margin or cause a refusal. | `Margin.new` |
| A pool's own peak is the most of its requests that are live at once in any sequence. The own peaks serve every sequence. | `Workload.own_peaks` |
| No counts that serve every sequence need fewer bytes than the lower bound. | `floor.lower_bound_bytes` |
| Adding blocks to the largest pool never causes a refusal. | `rule.margin_is_safe` |

It isn't proved that the counts need the fewest bytes, with or without a margin. Changing several
blocks at once may do better, and the lower bound may be out of reach.

| Replaying a sequence | Where it's claimed |
|-|-|
| A request borrows only when its proper pool is empty, takes the next larger free block, and is refused only if there's none. | `Pools.run` |
| No request gets a block that's too small. | `rule.rule_does_no_harm` |
| No block is held twice or lost. A request keeps its block until it's freed, and the block then goes back to the pool it came from. | `Pools`, `Pools.run` |
| A replay finds the first refusal, even though it skips parts of the sequence. | `replay.first_refusal` |
| With one block fewer in a pool, each sequence's first refusal is found, if it has one, with the right live requests. The report shows a refusal within the startup only once, so a sequence that isn't listed may still need that block. | `moments.limiting_moments` |

| Reading traces | Where it's claimed |
|-|-|
| A trace's events are its lines, in order. Each request has its proper pool, and each free is paired with its id's request, which may be in an earlier trace. | `Parser.add_trace` |
| A trace is rejected only if it has a mistake, and always if it has one. The first is found, with its line number. | `Parser.add_trace` |
| Reading a long file a page at a time gives the same events or the same mistake, if the file doesn't change meanwhile. | `files.stream` |
| A sequence has the startup's events, and then each of its files' events once and in order. | `Progress.after`, `Progress.finish` |
| Splitting a trace between two lines changes neither the sequence's events nor whether it's accepted. Each part must have an event, and the second mustn't begin with a byte order mark. | `parser.splitting_keeps_the_events` |
| Every sequence that's planned has a request. | `Sequence` |
| A trace is never accepted if its last line has text but no line break. | `format.no_line_is_unfinished` |
| A trace is never accepted if it has a zero byte. | `format.nothing_is_zeroed` |
| A line whose first word starts with `//` is always a mistake. | `format.slashes_are_refused` |
| A comment is never skipped if it has more text after a CR. | `format.no_text_is_hidden` |
| No report is printed unless reading has succeeded, with a trace for every file. | `main.run`, `files.read_sequences` |

These are about the file as it stands. They can't tell that it has lost whole lines, if nothing is
left in their place.

The proofs rest on the definitions of borrowing in src/rule.stet, of peaks in src/demand.stet, and
of a trace's lines in src/format.stet and src/ledger.stet. The lemmas are in src/proofs/.

## What's checked at run time

Nothing proves that a run ends, or that it doesn't panic. One that panics exits with 101, and prints
no report. The proofs rely on these checks, which are made on every run.

- The table of ids never gives two live requests the same slot.
- Every index is in range, and every count fits in 32 bits.

A line is quoted only if its page of the file still has the checksum that it had when it was read.

## What's only tested

Nothing in this list is proved. Most of its tests compare the program with the plain planner in
src/plain.tests, or with the model in src/model.tests. `stet test --thorough --scripts` runs them
all, and `stet prove --thorough` checks the proofs.

- Tests cover reading the command line, the block sizes and the percentage, giving each sequence the
  right startup and files, passing on its events or its mistake, and the messages and exit codes.
- They cover handing the sequences to the search, and the bare counts and the percentage to the
  margin.
- They cover printing the report. That includes the tables of traces and of the margin, showing a
  startup's refusal once, which request last found a pool empty, and finding the file, the line
  number and the text of an event that it quotes.
- A split trace gets the same counts and totals. Only its events are proved to be the same.
- The peaks with a size left out are those that a run with the shorter list prints.
- The lower bound isn't needlessly low.
- The search takes the same path as the plain one, and is quick on long traces.
- The search is usually good. It matches an exhaustive one on 98 of 100 small random workloads.
- The search has a limit on how often it trades blocks between pools. That costs at most 1% of the
  bytes on the workloads in test/largest_first.waves and test/largest_last.waves, and on all but
  rare ones of their kind. Of about 9,000 drawn workloads that reach the limit, four were over 1%
  dearer than with no limit, and one of those 7.6%. On the whole they were cheaper.

## Speed and memory

`bench/station.py` writes six traces of 500,000 lines, 90 MB in all. On four cores, the planner
takes these times on them.

| Load | Candidates | Time | Memory |
|-|-|-|-|
| 12 block sizes | 5,100 | 0.10 s | 13 MB |
| 24 block sizes | 22,700 | 0.17 s | 14 MB |
| 24 block sizes, and traces ten times as long | 41,400 | 2.7 s | 78 MB |
| 12 block sizes, with the startup before each of the other five | 2,700 | 0.15 s | 14 MB |
| The same, as five joined files | 2,700 | 0.16 s | 18 MB |

For the last two, the startup was given ids of its own by `sed s/0x2/0x3/`. A startup's events are
stored once, but the table of its ids is copied for each sequence that's being read. So one that
leaves more than about 50,000 blocks held can take more memory than joined files would.

A trace with over 100,000 live requests is slower, since little of it can be skipped. The one that
test/waves.py makes from test/largest_first.waves has 490,000 lines and reaches the limit on trades,
and takes 0.7 s and 46 MB. The slowest drawn waves of that length took 5.5 s with up to eight sizes,
and 8 s with twelve. `slow/waves.sh` holds the built program to 10 s on the workloads of
test/waves.py.

Hundreds of block sizes are much slower. The station's load takes about 18 s with 256 of them. Many
sequences after a long startup are slow too, since each replays it.

An event takes two bytes of memory, or four if a sequence's own peaks add up to more than 32,768. A
trace that comes from a pipe is also kept whole, so that its lines can be quoted, and so is a file
that changes while it's being read.

## How the search works

The search starts from each pool's own peak. It **trims** blocks from one pool at a time, and when
that gets stuck, it **trades** blocks of one pool for fewer bytes of another. A candidate is adopted
only once it's known to serve every sequence in real pools, with free lists. There are up to four
stages, which src/search.stet lays out.

1. A fine search tries cuts down to one block, and nearly always ends by itself. But now and then
   only the smallest trades work, and there would be thousands of them. So it makes at most one
   trade for each pool and eight more.
2. If it uses them all, a rough search carries on, with the same limit. That skips cuts of less than
   about 0.2% of the bytes, and also trades block for block. It's run from up to three other starts
   too, which are the cheapest own peaks of lists with one size left out.
3. The cheapest of those results is trimmed to the last block.
4. If the own peaks with any one size but the largest left out are cheaper still, the search is run
   again from the cheapest. So the bare counts never need more than the `bytes for own peaks` of a
   list that's one such size shorter.

Most candidates never get as far as real pools. They're ruled out by the lower bound, or by a screen
that runs up to 128 at a time in vector lanes, against the sequences that have refused such a cut
before. Both the screen and the replay skip the pools and the stretches of a sequence where nothing
can run out.

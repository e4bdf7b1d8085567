# Pool Count Planner

Decides how many blocks each fixed pool needs for a set of recorded workloads, when a request whose
pool is empty may borrow the next larger free block. It prints the smallest configuration that it
finds, and the moments that stop each pool from being smaller.

    $ stet build
    $ tmp/main --sizes 32,128,512 examples/*.trace
    trace                   requests  never freed
    examples/flood.trace           7            0
    examples/shift.trace           6            0
    examples/startup.trace         4            0

    block size  own peak  recommended  bytes
            32         7            2     64
           128         4            2    256
           512         3            3   1536

    bytes for own peaks   2272
    bytes recommended     1856
    bytes saved            416
    lower bound in bytes  1856
    candidates tried        32

    Put any safety margin in the largest pool. An extra block in a smaller
    one can change who borrows, and so cause a refusal.

    32-byte pool, with 1 instead of 2:
      refused at examples/flood.trace:8: 16:42:07.7 alloc alarm7 28
        live requests: 6 x 32

    128-byte pool, with 1 instead of 2:
      refused at examples/flood.trace:8: 16:42:07.7 alloc alarm7 28
        live requests: 6 x 32
      refused at examples/shift.trace:8: 14:00:03.4 alloc report 500
        pool last found empty at examples/shift.trace:7: 14:00:03.1 alloc totals 100
        live requests: 4 x 128

    512-byte pool, with 2 instead of 3:
      refused at examples/flood.trace:8: 16:42:07.7 alloc alarm7 28
        live requests: 6 x 32
      refused at examples/shift.trace:8: 14:00:03.4 alloc report 500
        live requests: 4 x 128
      refused at examples/startup.trace:4: 05:00:00.3 alloc font 480
        live requests: 2 x 512

Each pool's section shows the first request that each trace, or each sequence of them, would refuse
with one block fewer. "Live requests" are those holding a block just then, counted by their proper
pool. If the refused request is too large for the pool in question, the last request that found it
empty is shown too.

The exit code is 1 for a mistake in a trace, 2 for a wrong argument or an unreadable file, and 3 if
the output couldn't be written.

## Traces

    [TIME] alloc ID BYTES
    [TIME] free ID

Events happen in the order of their lines. TIME is optional, and is only quoted back. ID is any
word, such as an address, and can be used again once it's freed. BYTES is in decimal. Blank lines
and those whose first word starts with `#` are skipped.

**Only `#` starts a comment.** A line whose first word starts with `//` is a mistake. Any other word
is a TIME, so `; free a` and `-- free a` still count, while a time such as `#1` makes its line a
comment.

A trace that seems to have lost a part is a mistake:

- It has neither allocs nor frees, as when a pipe's writer has failed.
- Its last line isn't blank and has no line break, so `alloc b 40` may have been `alloc b 4096`.
- A line has a zero byte, even in a comment or an id. A crash can leave zeros where lines were.
- A comment has more text after a CR. Only LF ends a line, so requests there would be skipped.

**A cut that falls between two lines can't be seen,** so such a trace is planned as it stands.

## Sequences

A trace starts with every block free, unless it carries on from another in a sequence. It then starts
exactly where that one ended: the same ids hold the same blocks, and a borrower still has its larger
one. It may free those ids, and needn't have any requests of its own.

- A `+` as an argument of its own joins two traces, so `shift + flood calm` is two sequences. Write
  a file named `+` as `./+`.
- `--startup TRACE` puts that trace at the front of every sequence. It's read once, so it may be a
  pipe.

Sequences never affect one another, and a file may be named several times. This plans for a flood
that comes after a shift change, and for one that comes straight after startup:

    $ printf 'alloc probe 32\nalloc clock 32\nfree probe\n' > boot
    $ printf 'alloc badge 24\n' > shift
    $ printf 'alloc list 128\nfree clock\n' > flood
    $ tmp/main --sizes 32,128 --startup boot shift + flood flood
    trace    requests  never freed
    boot            2            1
    shift           1            2
    + flood         1            2
    flood           1            1
    ...
    32-byte pool, with 1 instead of 2:
      refused at flood:1: alloc list 128
        after shift
        pool last found empty at boot:2: alloc clock 32
        live requests: 2 x 32
      refused at flood:1: alloc list 128
        pool last found empty at boot:2: alloc clock 32
        live requests: 1 x 32
    ...

The counts are those for each sequence's events joined into one file. "Requests" are a file's own,
and "never freed" is all that's held at its end, including earlier traces' blocks. A refusal within
the startup is shown only once.

## A margin

The next workload is never quite the recorded one. `--margin PERCENT`, a whole number from 0 to 100,
puts the counts to ship in place of the paragraph of advice. The rest of the report is still about
the bare counts.

    $ tmp/main --sizes 32,128,512 --margin 25 examples/*.trace
    ...
    Recommended with a margin of 25%:
    block size  blocks  bytes
            32       3     96
           128       3    384
           512       4   2048
         total      10   2528
    ...

Each pool gets its bare count plus that percentage of it, rounded up to a whole block. The total may
pass the bytes for own peaks.

**A pool may get more than the percentage.** Extra blocks change who borrows, so once in a while the
percentage alone would refuse a recorded request. Blocks are then added until every sequence is
served, even to a pool that had none, and the search takes back what it can. No pool can then spare
a block that's beyond its margin, though other counts may need fewer bytes. So ship the counts as
they're printed: any that are adjusted by hand haven't been replayed.

## The search

It starts from each pool's own peak and trims one pool at a time. When that gets stuck, it trades
blocks of one pool for fewer bytes of another. A candidate is adopted only once it's known to serve
every sequence in real pools, with free lists. The result isn't always the smallest possible, but
nothing can beat the lower bound that's printed.

Now and then only the smallest trades work, and there would be thousands of them. So it makes at
most one trade for each pool and eight more. If it uses them all, a rough search carries on, with
the same limit. That skips cuts of less than about 0.2% of the bytes, and also trades block for
block. It's run from up to three other starts too, and the cheapest result is trimmed to the last
block.

It also works out the own peaks with each size but the largest left out, and searches again from the
cheapest if that beats its plan. So the bare counts never need more than the `bytes for own peaks`
of a list that's one such size shorter. **A longer list can still come out dearer than a shorter
list's plan.**

Most candidates never get as far as real pools. They're ruled out by the lower bound, or by a screen
that runs up to 128 at a time in vector lanes, against the sequences that have refused such a cut
before. Both the screen and the replay skip the pools and the stretches of a sequence where nothing can
run out.

## Speed

`bench/station.py` writes six traces of 500,000 lines, 90 MB in all. On four cores:

| Load | Candidates | Time | Memory |
|-|-|-|-|
| 12 block sizes | 5,100 | 0.10 s | 13 MB |
| 24 block sizes | 22,700 | 0.17 s | 14 MB |
| 24 block sizes, and traces ten times as long | 41,400 | 2.7 s | 78 MB |
| 12 block sizes, with the startup before each of the other five | 2,700 | 0.15 s | 14 MB |
| The same, as five joined files | 2,700 | 0.16 s | 18 MB |

For the last two, the startup was given ids of its own by `sed s/0x2/0x3/`. A startup's events are
stored once, but the table of its ids is copied for each sequence that's being read. So one that
leaves more than about 50,000 blocks held can take more memory than joined files would.

A trace with over 100,000 live requests is slower, since little of it can be skipped. The workload in
test/largest_first.waves has 490,000 lines and uses up its trades, and takes 0.7 s and 46 MB. The slowest drawn
waves of that length took 5.5 s with up to eight sizes, and 8 s with twelve. `slow/waves.sh` holds
the built program to 10 s on the workloads of test/waves.py.

An event takes two bytes of memory, or four if a sequence's own peaks add up to more than 32,768. A
trace that comes from a pipe is also kept whole, so that its lines can be quoted, and so is a file
that changes while it's being read.

## What's proved

These hold for every input, on any run that finishes. Each is proved of one step, such as reading a
trace or searching for counts. **Reading the command line, handing each step's result to the next,
and printing the report are only tested.**

The bare counts are those recommended without a margin. A request's proper pool is the smallest that
fits it. An event is an alloc or a free, and a trace by itself is a sequence of one.

| The counts | Where it's claimed |
|-|-|
| The bare counts serve every sequence without a refusal. | `search.plan` |
| They need no more bytes than the own peaks, and the bytes of both are added up exactly. | `search.plan`, `Sizes.total_bytes` |
| They need no more than the own peaks with any one size but the largest left out, where that size's requests count for the next one up. | `search.plan`, `Workload.own_peaks_without` |
| With one block fewer in any one pool, some sequence has a refusal. | `search.plan` |
| The counts with a margin serve every sequence too, and each pool has at least its bare count plus the percentage. | `Margin.new` |
| If the percentage alone, rounded up, serves every sequence, no pool gets more. If it doesn't, taking one block from any pool would lose its margin or cause a refusal. | `Margin.new` |
| A pool's own peak is the most of its requests that are live at once in any sequence. The own peaks serve every sequence. | `Workload.own_peaks` |
| No counts that serve every sequence need fewer bytes than the lower bound. | `floor.lower_bound_bytes` |
| Adding blocks to the largest pool never causes a refusal. | `rule.margin_is_safe` |

It isn't proved that the counts need the fewest bytes, with or without a margin. Changing several
blocks at once may do better, and the lower bound may be out of reach.

| Replaying a sequence | Where it's claimed |
|-|-|
| A request borrows only when its proper pool is empty, takes the next larger free block, and is refused only if there's none. | `Pools.run` |
| No request gets a block that's too small. | `rule.rule_does_no_harm` |
| No block is held twice or lost. A request keeps its block until it's freed, and the block then goes back to the pool it came from. | `Pools`, `Pools.run` |
| A replay finds the first refusal, even though it skips parts of the sequence. | `replay.first_refusal` |
| With one block fewer in a pool, each sequence's first refusal is found, if it has one, with the right live requests. The report shows a refusal within the startup only once, so a sequence that isn't listed may still need that block. | `moments.limiting_moments` |

| Reading traces | Where it's claimed |
|-|-|
| A trace's events are its lines, in order. Each request has its proper pool, and each free is paired with its id's request, which may be in an earlier trace. | `Parser.add_trace` |
| A trace is rejected only if it has a mistake, and always if it has one. The first is found, with its line number. | `Parser.add_trace` |
| Reading a long file a page at a time gives the same events or the same mistake, if the file doesn't change meanwhile. | `files.stream` |
| A sequence has the startup's events, and then each of its files' events once and in order. | `Progress.after`, `Progress.finish` |
| Splitting a trace between two lines changes neither the sequence's events nor whether it's accepted. Each part must have an event, and the second mustn't begin with a byte order mark. | `parser.splitting_keeps_the_events` |
| Every sequence that's planned has a request. | `Sequence` |
| A trace is never accepted if its last line has text but no line break. | `format.no_line_is_unfinished` |
| A trace is never accepted if it has a zero byte. | `format.nothing_is_zeroed` |
| A line whose first word starts with `//` is always a mistake. | `format.slashes_are_refused` |
| A comment is never skipped if it has more text after a CR. | `format.no_text_is_hidden` |
| No report is printed unless reading has succeeded, with a trace for every file. | `main.run`, `files.read_sequences` |

These are about the file as it stands. They can't tell that it has lost whole lines, if nothing is
left in their place.

The claims rest on the definitions of borrowing in src/rule.stet, of peaks in src/demand.stet, and
of a trace's lines in src/format.stet and src/ledger.stet. The lemmas are in src/proofs/.

## What's checked at run time

Nothing proves that a run ends, or that it doesn't panic. One that panics exits with 101, and prints
no report. The proofs rely on these checks, which are made on every run.

- The table of ids never gives two live requests the same slot.
- Every index is in range, and every count fits in 32 bits.

A line is quoted only if its page of the file still has the checksum that it had when it was read.
But whether a file changed during that first reading is judged just by its size, time and identity.
A rewrite that keeps all three is missed, and the counts may then be for a mix of the two versions.

## What's only tested

Most of these tests compare the program with the plain planner in src/plain.tests, or with the model
in src/model.tests.

- Reading the command line, the block sizes and the percentage, giving each sequence the right
  startup and files, passing on its events or its mistake, and the messages and exit codes.
- Handing the sequences to the search, and the bare counts and the percentage to the margin.
- That a split trace gets the same counts and totals. Only its events are proved to be the same.
- Printing the report. That includes the tables of traces and of the margin, showing a startup's
  refusal once, and finding the file, the line number and the text of an event that it quotes.
- Which request last found a pool empty.
- That the peaks with a size left out are those that a run with the shorter list prints.
- That the lower bound isn't needlessly low.
- That the search takes the plain one's path.
- How long the search takes, and what its limit on trades costs. Of about 9,000 drawn workloads that
  reach the limit, four were over 1% dearer than with no limit, and one of those 7.6%. On the whole
  they were cheaper.
- How good the search is. It matches an exhaustive one on 98 of 100 small random workloads. Only
  the lower bound says by how much it may have missed.

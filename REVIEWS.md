# Reviews

## 2027-01-08, at be5fadc

**One bug: the search can take minutes on one ordinary trace.** I found no wrong answer.

### The bug
This writes 490,000 lines, or 10 MB. It's seven waves of requests. Each wave is evenly spaced, and
each of its blocks is held for the same time.

    k = 5000
    # bytes, start in seconds, length in seconds, requests / k, seconds held
    waves = [(32, 25, 5, 11, 25), (64, 55, 15, 2, 60), (128, 50, 20, 2, 60), (256, 95, 40, 7, 30),
             (512, 25, 30, 9, 20), (128, 90, 25, 6, 50), (32, 25, 30, 12, 25)]
    times = [(1000 * start + 1000 * length * i // (n * k), size, held)
             for size, start, length, n, held in waves for i in range(n * k)]
    events = [event for id, (ms, size, held) in enumerate(times, 1)
              for event in [(ms, id, f"alloc {id} {size}"), (ms + 1000 * held, id, f"free {id}")]]
    for ms, _, text in sorted(events): print(ms, text)

Save its output as `waves.trace`, and run `tmp/main --sizes 32,64,128,256,512 waves.trace`.

**The right answer** is a plan within seconds. SPEC.md asks for a quick search, and README.md gives
0.10 s for six traces of this length with 12 sizes. This trace takes 0.3 s if the first wave starts
at 20 instead of 25, and 0.2 s if 64 is left out of `--sizes`.

**The program took 7 min 27 s** on four cores, and printed nothing meanwhile. Its counts do serve
the trace. Twice the trace takes about four times as long:

| k | Lines | Candidates tried | Time |
|-|-|-|-|
| 300 | 29,400 | 647,667 | 1.4 s |
| 1,000 | 98,000 | 2,509,328 | 14 s |
| 2,000 | 196,000 | 5,395,798 | 63 s |
| 5,000 | 490,000 | 14,890,935 | 447 s |

It's rare, but it doesn't need these exact numbers, or even spacing. I drew 13,000 workloads of 4 to
10 waves, with random arrivals and several kinds of lifetime, and scaled the five with the most
candidates up to about 500,000 lines. Two took about 50 s, and I stopped two more at 100 s. One of
those passed 100 s at just 186,000 lines. Here's a second case for the script, with
`--sizes 16,32,64,128,512`, which takes 12 s at `k = 1000`:

    waves = [(16, 15, 35, 8, 20), (32, 20, 25, 8, 20), (64, 20, 25, 5, 25), (128, 10, 15, 5, 20),
             (512, 75, 20, 6, 35), (128, 30, 30, 6, 45)]

### For the owner to decide
The earlier review's four questions still stand. These two are also allowed, but could hurt a user.

1. **Should offering one more block size ever cost bytes?** It did in 187 of 20,778 workloads, and
   by over 5% in 40, though that pool could just have been left empty. For the worst, run the script
   with `k = 100` and the waves below. `--sizes 16,32,512,1024` recommends 1,202,992 bytes, which is
   27% more than the 944,512 for `--sizes 16,32,1024`. So comparing lists of sizes can mislead.

       waves = [(16, 70, 10, 6, 35), (32, 45, 10, 8, 45), (512, 10, 40, 7, 40),
                (1024, 45, 40, 8, 40), (16, 0, 5, 9, 5)]

2. **Do hundreds of block sizes have to be quick?** The station's load takes 102 s with every
   multiple of 8 up to 4,096. One random workload of 153,000 events, with 130 sizes, passed 40 s.

### What I tried
- For slow searches: a hill climb on the candidates tried, 72,000 workloads of even waves, and the
  13,000 above. Another 127,000 of plain bursts were all quick, as were 100 seeds of a shortened
  station's load, and those 600 traces together.
- 851 large random command lines, with 2 to 140 pools, `+`, `--startup`, `--margin` and comments
  longer than a page. In 114, the own peaks added up to over 32,768. The counts with and without the
  margin served every sequence in a separate replay in C. All 25,418 moments matched it too, with
  their quoted lines, "after", "last found empty" and live requests.
- A sequence of 2,880 files of 1 MB each took 12 s, against 11 s as one file.
- A trace from `/dev/stdin`, from a removed file's descriptor, and as `-`, which is refused. A
  folder, an empty name, a closed output, and a margin that's empty, not ASCII or not UTF-8.

## 2027-01-08, at 1cad936

**No bug found.**

### For the owner to decide
I saw each of these. The documents allow them, but they could hurt a user. The worst is first.

1. **Should a trace with zero bytes in it be refused?** A crash, or a log that's truncated under its
   writer, can leave a run of zeros where lines were. If the run falls in a line's TIME, which may
   be any word, the trace is accepted and the counts are too low. Write 1,000 lines by Python's
   `f"06:00:{i:05} alloc a{i:04} 32\n"`, and zero the 4,096 bytes from offset 8,192. `--sizes 32`
   then recommends 848 blocks, not 1,000, and exits with 0. With the first 600 lines zeroed instead,
   it counts 400 requests. Unlike a cut between two lines, this loss can be seen in the file.
2. **Should TIME be any word?** A line that's commented out as `// free a` still counts, with `//`
   as its time. `alloc a 8`, `// free a`, `alloc b 8` gets one block, where its author expects two.
   And a time such as `#1` makes its line a comment.
3. **Is a search that can be 25% over good enough?** It missed the fewest bytes in 205 of 145,597
   small workloads. Here is the worst, scaled up, with `--sizes 24,96,128`. Allocate 1,000 a's of
   128 bytes, 2,000 b's of 96 and 3,000 c's of 24. Free the a's and the c's, allocate 1,000 d's of
   96, free the b's, and allocate 2,000 e's of 128. It recommends 1000/3000/2000, or 568,000 bytes,
   though 3000/0/3000 serves in 456,000. The printed lower bound, 424,000, does show the room.
4. **Two gaps that README.md names are real.** A trace that's cut between two lines is planned as it
   stands. And when I rewrote a file during its first reading, keeping its size and time, the report
   gave no 128-byte block, though both versions needed one.

### What I tried
- About 7,700 random command lines, with 1 to 66 pools, `+`, `--startup` and `--margin`, and with
  short and long files, CR LF, tabs, byte order marks, long ids and long comments. The tables, byte
  totals, quoted lines and live requests all matched a separate replay in Python.
- 60,000 workloads that were built so that a margin causes refusals, as it did in 15,705. Every
  result served its trace and had its margin. For 14 I found cheaper counts, by 3% at most, and
  those always had more blocks in some other pool.
- Wrong, missing, huge and repeated option values, odd file names, block sizes near 2^63, a full
  disk, the same trace twice, gzip and UTF-16 files, and the report piped back in.
- Files that were cut short, grown, removed, replaced or relinked during a run. The report was the
  same on one, two and four cores.
- 9,600 bursty workloads, with up to 20,000 requests in a burst, took under a second each. So did a
  trace in 5,000 joined parts, and 1,800 traces. A 4.8 GB pipe took 11 s, and as much memory. The
  station's load took 15 s with 256 block sizes. 1,500 sequences after a startup of 500,000 lines
  took 31 s, against under a second with no startup.

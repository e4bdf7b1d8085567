# Reviews

## 2027-01-08, at 1cad936

**No bug found.**

### For the owner to decide
I saw each of these. The documents allow them, but they could hurt a user. The worst is first.

1. **Should a trace with zero bytes in it be refused?** A crash, or a log that's truncated under its
   writer, can leave a run of zeros where lines were. If the run falls in a line's TIME, which may
   be any word, the trace is accepted and the counts are too low. Write 1,000 lines by Python's
   `f"06:00:{i:05} alloc a{i:04} 32\n"`, and zero the 4,096 bytes from offset 8,192. `--sizes 32`
   then recommends 848 blocks, not 1,000, and exits with 0. With the first 600 lines zeroed instead,
   it counts 400 requests. Unlike a cut between two lines, this loss can be seen in the file.
2. **Should TIME be any word?** A line that's commented out as `// free a` still counts, with `//`
   as its time. `alloc a 8`, `// free a`, `alloc b 8` gets one block, where its author expects two.
   And a time such as `#1` makes its line a comment.
3. **Is a search that can be 25% over good enough?** It missed the fewest bytes in 205 of 145,597
   small workloads. Here is the worst, scaled up, with `--sizes 24,96,128`. Allocate 1,000 a's of
   128 bytes, 2,000 b's of 96 and 3,000 c's of 24. Free the a's and the c's, allocate 1,000 d's of
   96, free the b's, and allocate 2,000 e's of 128. It recommends 1000/3000/2000, or 568,000 bytes,
   though 3000/0/3000 serves in 456,000. The printed lower bound, 424,000, does show the room.
4. **Two gaps that README.md names are real.** A trace that's cut between two lines is planned as it
   stands. And when I rewrote a file during its first reading, keeping its size and time, the report
   gave no 128-byte block, though both versions needed one.

### What I tried
- About 7,700 random command lines, with 1 to 66 pools, `+`, `--startup` and `--margin`, and with
  short and long files, CR LF, tabs, byte order marks, long ids and long comments. The tables, byte
  totals, quoted lines and live requests all matched a separate replay in Python.
- 60,000 workloads that were built so that a margin causes refusals, as it did in 15,705. Every
  result served its trace and had its margin. For 14 I found cheaper counts, by 3% at most, and
  those always had more blocks in some other pool.
- Wrong, missing, huge and repeated option values, odd file names, block sizes near 2^63, a full
  disk, the same trace twice, gzip and UTF-16 files, and the report piped back in.
- Files that were cut short, grown, removed, replaced or relinked during a run. The report was the
  same on one, two and four cores.
- 9,600 bursty workloads, with up to 20,000 requests in a burst, took under a second each. So did a
  trace in 5,000 joined parts, and 1,800 traces. A 4.8 GB pipe took 11 s, and as much memory. The
  station's load took 15 s with 256 block sizes. 1,500 sequences after a startup of 500,000 lines
  took 31 s, against under a second with no startup.

// The report on traces that are each a sequence of their own.
import random
import server/scenarios { CommandResult, run_command, start_command, write_file }
import ../pages { page_size }
import ../plain
import ../samples
import ../sizes { Sizes }
import ./helpers { expect_plain_limits, with_tool }

test "the whole report" with scenarios {
  stdout = """
    trace    requests  never freed
    screens         3            2
    flood           3            2

    block size  own peak  recommended  bytes
            32         3            1     32
           128         2            2    256

    bytes for own peaks   352
    bytes recommended     288
    bytes saved            64
    lower bound in bytes  288
    candidates tried       11

    Put any safety margin in the largest pool. An extra block in a smaller
    one can change who borrows, and so cause a refusal.

    32-byte pool, with 0 instead of 1:
      refused at screens:3: 0.3 alloc tag 8
        live requests: 2 x 128
      refused at flood:4: 6:02 alloc c 20
        live requests: 2 x 32

    128-byte pool, with 1 instead of 2:
      refused at screens:2: 0.2 alloc font 128
        live requests: 1 x 128
      refused at flood:4: 6:02 alloc c 20
        live requests: 2 x 32

    """
  with_tool(() => {
    write_file(
      "screens",
      "0.1 alloc screen 100\n0.2 alloc font 128\n0.3 alloc tag 8\n0.9 free font\n",
    )
    write_file(
      "flood",
      "# alarms\n6:00 alloc a 20\n6:01 alloc b 20\n6:02 alloc c 20\n6:03 free a\n",
    )
    expect run_command("--sizes 128,32 screens flood") == CommandResult { stdout }
  })
}

test "a later refusal names the borrower, without passing on a trace's control codes"
    with scenarios {
  with_tool(() => {
    write_file("shift", "alloc a\u{1b}[2J 8\nalloc b 100\n")
    expect run_command("-s 32,128,512 shift").stdout.ends_with("""
      32-byte pool, with 0 instead of 1:
        refused at shift:2: alloc b 100
          pool last found empty at shift:1: alloc a\u{fffd}[2J 8
          live requests: 1 x 32

      128-byte pool, with 0 instead of 1:
        refused at shift:2: alloc b 100
          live requests: 1 x 32

      512-byte pool needs no blocks.

      """)
  })
}

test "a request may be for 0 bytes, and any word but a comment's is a time" with scenarios {
  stdout = """
    trace  requests  never freed
    flood         4            3

    block size  own peak  recommended  bytes
            32         2            2     64
           128         1            1    128

    bytes for own peaks   192
    bytes recommended     192
    bytes saved             0
    lower bound in bytes  192
    candidates tried        4

    Put any safety margin in the largest pool. An extra block in a smaller
    one can change who borrows, and so cause a refusal.

    32-byte pool, with 1 instead of 2:
      refused at flood:6: alloc alarm-list-of-station-12 128
        pool last found empty at flood:5: alloc free 32
        live requests: 2 x 32

    128-byte pool, with 0 instead of 1:
      refused at flood:2: ; alloc alarm-list-of-station-12 0033
        live requests: 1 x 32

    """
  with_tool(() => {
    write_file(
      "flood",
      """
        alloc empty 0
        ;\talloc  alarm-list-of-station-12 0033
        #1 free empty
        -- free alarm-list-of-station-12
        alloc free 32
        alloc alarm-list-of-station-12 128

        """,
    )
    expect run_command("--sizes=128,32 flood") == CommandResult { stdout }
  })
}

test "a shorter list's own peaks may be the plan" with scenarios {
  stdout = """
    trace  requests  never freed
    shift         9            3

    block size  own peak  recommended  bytes
            24         3            3     72
            96         3            0      0
           128         2            3    384

    bytes for own peaks   616
    bytes recommended     456
    bytes saved           160
    lower bound in bytes  424
    candidates tried       36

    Put any safety margin in the largest pool. An extra block in a smaller
    one can change who borrows, and so cause a refusal.

    24-byte pool, with 2 instead of 3:
      refused at shift:6: alloc c3 24
        live requests: 2 x 24, 2 x 96, 1 x 128

    96-byte pool needs no blocks.

    128-byte pool, with 2 instead of 3:
      refused at shift:3: alloc b2 96
        live requests: 1 x 96, 1 x 128

    """
  with_tool(() => {
    write_file(
      "shift",
      """
        alloc a1 128
        alloc b1 96
        alloc b2 96
        alloc c1 24
        alloc c2 24
        alloc c3 24
        free a1
        free c1
        free c2
        free c3
        alloc d1 96
        free b1
        free b2
        alloc e1 128
        alloc e2 128

        """,
    )
    expect run_command("--sizes 24,96,128 shift") == CommandResult { stdout }
  })
}

test "a search that runs out of trades counts the candidates of every stage" with scenarios {
  stdout = """
    trace  requests  never freed
    waves       294            0

    block size  own peak  recommended  bytes
            32       126           82   2624
            64        12           10    640
           128        45           39   4992
           256        32            0      0
           512        36           36  18432

    bytes for own peaks   37184
    bytes recommended     26688
    bytes saved           10496
    lower bound in bytes  26048
    candidates tried       5794

    Put any safety margin in the largest pool. An extra block in a smaller
    one can change who borrows, and so cause a refusal.

    32-byte pool, with 81 instead of 82:
      refused at waves:293: 55000 alloc 82 128
        pool last found empty at waves:180: 49583 alloc 282 32
        live requests: 60 x 32, 1 x 64, 3 x 128, 36 x 512

    64-byte pool, with 9 instead of 10:
      refused at waves:293: 55000 alloc 82 128
        pool last found empty at waves:292: 55000 alloc 67 64
        live requests: 60 x 32, 1 x 64, 3 x 128, 36 x 512

    128-byte pool, with 38 instead of 39:
      refused at waves:293: 55000 alloc 82 128
        live requests: 60 x 32, 1 x 64, 3 x 128, 36 x 512

    256-byte pool needs no blocks.

    512-byte pool, with 35 instead of 36:
      refused at waves:149: 44444 alloc 168 512
        live requests: 113 x 32, 35 x 512

    """
  with_tool(() => {
    write_file("waves", samples.waves_text(samples.crawling_waves(scale: 6)))
    expect run_command("--sizes 32,64,128,256,512 waves") == CommandResult { stdout }
  })
}

// A long comment makes a page end among the events, and the file be read a page at a time.
test "a report names the lines that the plain planner does, in short files and long" (seed: u64)
    with scenarios {
  set_time_limit(120s)
  var rng = random.new(seed), sequences = List<List<plain.Event>>()
  sizes = Sizes.parse("8,16,24,32")
  with_tool(() => {
    for name in ["a", "b", "c"] {
      comment = "#".repeat(rng.below(2) * (page_size - rng.below(1000)))
      text = "{comment}\n{samples.phased_text(edit rng, largest: 32, phase_lines: 60)}"
      write_file(name, text)
      sequences.push(plain.parse(name, text, sizes))
    }

    expect_plain_limits(run_command("-s 8,16,24,32 a b c").stdout, sizes, sequences)
  })
}

test "a reader that goes away ends the tool with 141" with scenarios {
  with_tool(() => {
    write_file("flood", "alloc a 20\n")
    process = start_command("-s 32 flood")
    process.close_output()
    expect process.wait_for_exit(1m) == 141
  })
}

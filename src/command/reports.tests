// The report on traces that are each a sequence of their own.
import random
import server/scenarios { CommandResult, run_command, start_command, write_file }
import ../pages { page_size }
import ../plain
import ../samples
import ../sizes { Sizes }
import ./helpers { expect_plain_limits, with_tool }

test "the whole report" with scenarios {
  stdout = """
    trace    requests  never freed
    screens         3            2
    flood           3            2

    block size  own peak  recommended  bytes
            32         3            1     32
           128         2            2    256

    bytes for own peaks   352
    bytes recommended     288
    bytes saved            64
    lower bound in bytes  288
    candidates tried       11

    Put any safety margin in the largest pool. An extra block in a smaller
    one can change who borrows, and so cause a refusal.

    32-byte pool, with 0 instead of 1:
      refused at screens:3: 0.3 alloc tag 8
        live requests: 2 x 128
      refused at flood:4: 6:02 alloc c 20
        live requests: 2 x 32

    128-byte pool, with 1 instead of 2:
      refused at screens:2: 0.2 alloc font 128
        live requests: 1 x 128
      refused at flood:4: 6:02 alloc c 20
        live requests: 2 x 32

    """
  with_tool(() => {
    write_file(
      "screens",
      "0.1 alloc screen 100\n0.2 alloc font 128\n0.3 alloc tag 8\n0.9 free font\n",
    )
    write_file(
      "flood",
      "# alarms\n6:00 alloc a 20\n6:01 alloc b 20\n6:02 alloc c 20\n6:03 free a\n",
    )
    expect run_command("--sizes 128,32 screens flood") == CommandResult { stdout }
  })
}

test "a later refusal names the borrower, without passing on a trace's control codes"
    with scenarios {
  with_tool(() => {
    write_file("shift", "alloc a\u{1b}[2J 8\nalloc b 100\n")
    expect run_command("-s 32,128,512 shift").stdout.ends_with("""
      32-byte pool, with 0 instead of 1:
        refused at shift:2: alloc b 100
          pool last found empty at shift:1: alloc a\u{fffd}[2J 8
          live requests: 1 x 32

      128-byte pool, with 0 instead of 1:
        refused at shift:2: alloc b 100
          live requests: 1 x 32

      512-byte pool needs no blocks.

      """)
  })
}

// A long comment makes a page end among the events, and the file be read a page at a time.
test "a report names the lines that the plain planner does, in short files and long" (seed: u64)
    with scenarios {
  set_time_limit(120s)
  var rng = random.new(seed), sequences = List<List<plain.Event>>()
  sizes = Sizes.parse("8,16,24,32")
  with_tool(() => {
    for name in ["a", "b", "c"] {
      comment = "#".repeat(rng.below(2) * (page_size - rng.below(1000)))
      text = "{comment}\n{samples.phased_text(edit rng, largest: 32, phase_lines: 60)}"
      write_file(name, text)
      sequences.push(plain.parse(name, text, sizes))
    }

    expect_plain_limits(run_command("-s 8,16,24,32 a b c").stdout, sizes, sequences)
  })
}

test "a reader that goes away ends the tool with 141" with scenarios {
  with_tool(() => {
    write_file("flood", "alloc a 20\n")
    process = start_command("-s 32 flood")
    process.close_output()
    expect process.wait_for_exit(1m) == 141
  })
}

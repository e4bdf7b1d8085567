// The report on sequences that have a `+` or a startup.
import random
import server/scenarios { CommandResult, run_command, write_file }
import ../pages { page_size }
import ../plain
import ../samples
import ../sizes { Sizes }
import ./helpers { expect_plain_limits, with_tool }

test "a trace that's joined by + starts with the blocks that are still held" with scenarios {
  stdout = """
    trace    requests  never freed
    boot            2            1
    + flood         1            2

    block size  own peak  recommended  bytes
            32         2            2     64
           128         1            1    128

    bytes for own peaks   192
    bytes recommended     192
    bytes saved             0
    lower bound in bytes  160
    candidates tried        3

    Put any safety margin in the largest pool. An extra block in a smaller
    one can change who borrows, and so cause a refusal.

    32-byte pool, with 1 instead of 2:
      refused at flood:1: alloc list 128
        after boot
        pool last found empty at boot:2: alloc clock 32
        live requests: 1 x 32

    128-byte pool, with 0 instead of 1:
      refused at flood:1: alloc list 128
        after boot
        live requests: 1 x 32

    """
  with_tool(() => {
    write_file("boot", "alloc probe 32\nalloc clock 32\nfree probe\n")
    write_file("flood", "alloc list 128\n")
    expect run_command("--sizes 32,128 boot + flood") == CommandResult { stdout }
    expect run_command("boot + --sizes 32,128 flood") == CommandResult { stdout }

    // A startup isn't joined by a +, so the report doesn't say that it is.
    rows = """
      trace  requests  never freed
      boot          2            1
      flood         1            2
      """
    (_, some(rest)) = stdout.cut_text("\n\n") else panic("a blank line follows the table")
    expect run_command("--sizes 32,128 --startup boot flood")
      == CommandResult { stdout: "{rows}\n\n{rest.replace("    after boot\n", "")}" }
  })
}

test "each sequence may free a startup block, and the startup's refusal is shown once"
    with scenarios {
  stdout = """
    trace  requests  never freed
    boot          3            1
    shift         2            1
    flood         4            3

    block size  own peak  recommended  bytes
            32         4            2     64
           512         2            2   1024

    bytes for own peaks   1152
    bytes recommended     1088
    bytes saved             64
    lower bound in bytes  1088
    candidates tried        14

    Put any safety margin in the largest pool. An extra block in a smaller
    one can change who borrows, and so cause a refusal.

    32-byte pool, with 1 instead of 2:
      refused at flood:5: alloc a4 28
        live requests: 3 x 32

    512-byte pool, with 1 instead of 2:
      refused at boot:3: alloc font 500
        live requests: 1 x 512

    """
  with_tool(() => {
    write_file(
      "boot",
      "# Power on.\nalloc config 400\nalloc font 500\nfree font\nfree config\nalloc user 20\n",
    )
    write_file("shift", "\u{feff}alloc badge 24\nfree user\nalloc user 30\nfree badge\n")
    write_file("flood", "free user\nalloc a1 28\nalloc a2 28\nalloc a3 28\nalloc a4 28\nfree a1\n")
    expect run_command("--sizes 32,512 shift flood --startup boot") == CommandResult { stdout }
  })
}

test "a refusal after a + names the earlier traces, without the startup" with scenarios {
  stdout = """
    trace    requests  never freed
    boot            1            1
    shift           3            4
    + leave         0            2
    + flood         3            4
    flood           3            3

    block size  own peak  recommended  bytes
            32         3            3     96
           128         2            2    256

    bytes for own peaks   352
    bytes recommended     352
    bytes saved             0
    lower bound in bytes  352
    candidates tried        7

    Put any safety margin in the largest pool. An extra block in a smaller
    one can change who borrows, and so cause a refusal.

    32-byte pool, with 2 instead of 3:
      refused at flood:4: alloc list 100
        after shift + leave
        pool last found empty at flood:3: alloc a2 28
        live requests: 3 x 32, 1 x 128

    128-byte pool, with 1 instead of 2:
      refused at shift:3: alloc incoming 96
        live requests: 2 x 32, 1 x 128

    """
  with_tool(() => {
    write_file("boot", "alloc clock 16\n")
    write_file("shift", "alloc badge 24\nalloc outgoing 96\nalloc incoming 96\n")
    write_file("leave", "free outgoing\nfree badge\n")
    write_file("flood", "# Alarms.\nalloc a1 28\nalloc a2 28\nalloc list 100\nfree a1\n")
    expect run_command("--sizes 32,128 --startup boot shift + leave + flood flood")
      == CommandResult { stdout }
  })
}

test "a file named + is written ./+, and may be in several sequences" with scenarios {
  stdout = """
    trace    requests  never freed
    boot            1            1
    ./+             2            2
    + leave         3            4
    ./+             2            2

    block size  own peak  recommended  bytes
            32         3            3     96
           128         1            1    128

    bytes for own peaks   224
    bytes recommended     224
    bytes saved             0
    lower bound in bytes  224
    candidates tried        5

    Put any safety margin in the largest pool. An extra block in a smaller
    one can change who borrows, and so cause a refusal.

    32-byte pool, with 2 instead of 3:
      refused at leave:4: alloc a2 28
        after ./+
        live requests: 2 x 32, 1 x 128

    128-byte pool, with 0 instead of 1:
      refused at ./+:2: alloc log 96
        live requests: 2 x 32
      refused at ./+:2: alloc log 96
        live requests: 2 x 32

    """
  with_tool(() => {
    write_file("boot", "alloc clock 16\n")
    write_file("+", "alloc badge 24\nalloc log 96\nfree badge\n")
    write_file("leave", "free log\nalloc trend 120\nalloc a1 28\nalloc a2 28\n")
    expect run_command("--sizes 32,128 --startup boot ./+ + leave ./+") == CommandResult { stdout }
  })
}

// A file's name and its text.
type Recording = (Text, List<u8>)

// The file may have a byte order mark, and a comment that makes it long.
fn record(edit rng: random.Rng, name: Str, lines: [Str]) -> Recording {
  mark = "\u{feff}".repeat(rng.below(2))
  comment = if rng.below(4) == 0 { "{"#".repeat(page_size - rng.below(100))}\n" } else { "" }
  text = "{mark}{comment}{lines.join("\n")}\n"
  write_file(name, text)
  ("{name}", text.into_bytes())
}

fn record_in_parts(edit rng: random.Rng, name: Str, lines: [Str]) -> List<Recording> {
  var parts = List<Recording>(), start = 0
  while start < lines.size {
    end = min(start + 1 + rng.below(lines.size * 3 / 2), lines.size)
    parts.push(record(edit rng, "{name}{parts.size}", lines[start..end]))
    start = end
  }

  parts
}

fn counts_and_totals(report: Str) -> Text { report.split_text("\n\n").list()[1..3].join("\n") }

// Each sequence goes some way through the startup's recording, and then has events of its own.
test "sequences get the counts of their joined files, and the plain planner's lines" (
  seed: u64,
  has_startup: Bool,
) with scenarios {
  set_time_limit(120s)
  var rng = random.new(seed), command = "-s 8,16,24,32", sequences = List<List<plain.Event>>()
  sizes = Sizes.parse("8,16,24,32")
  early_text = samples.phased_text(edit rng, largest: 32, phase_lines: 30)
  early = early_text.lines()
  cut = if has_startup { 1 + rng.below(early.size) } else { 0 }
  with_tool(() => {
    var front = List<Recording>()
    if has_startup {
      front.push(record(edit rng, "boot", early[..cut]))
      command.add(" --startup boot")
    }

    for name in ["a", "b", "c"] {
      late = samples.phased_text(edit rng, largest: 32, phase_lines: 30)
        .replace("0x", "a-rather-long-id")
      lines = early[..cut + rng.below(early.size - cut + 1)] + late.lines()
      write_file(name, "{lines.join("\n")}\n")
      parts = record_in_parts(edit rng, name, lines[cut..])
      command.add(" {parts.map(((part_name, _)) => part_name).join(" + ")}")
      sequences.push(plain.parse_sequence(front + parts, sizes))
    }

    report = run_command(command).stdout
    expect counts_and_totals(report) == counts_and_totals(run_command("-s 8,16,24,32 a b c").stdout)
    expect_plain_limits(report, sizes, sequences, startup_events: cut)
  })
}

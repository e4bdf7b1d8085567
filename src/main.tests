// These tests run the real main on a simulated machine.
import random
import sim
import server/scenarios { CommandResult, run_command, start_command, write_file }
import ./pages { page_size }
import ./plain
import ./samples
import ./sizes { Count, Sizes }

const startup = "0.1 alloc screen 100\n0.2 alloc font 128\n0.3 alloc tag 8\n0.9 free font\n"
const flood = "# alarms\n6:00 alloc a 20\n6:01 alloc b 20\n6:02 alloc c 20\n6:03 free a\n"

fn with_tool(scene: fn()) {
  scenarios.run(
    main,
    autostart: false,
    files: [("startup", startup), ("flood", flood), ("bad", "alloc a 8\nfree b\n")],
    scene,
  )
}

test "the whole report" with scenarios {
  stdout = """
    trace    requests  never freed
    startup         3            2
    flood           3            2

    block size  own peak  recommended  bytes
            32         3            1     32
           128         2            2    256

    bytes for own peaks   352
    bytes recommended     288
    bytes saved            64
    lower bound in bytes  288
    candidates tried       11

    Put any safety margin in the largest pool. An extra block in a smaller
    one can change who borrows, and so cause a refusal.

    32-byte pool, with 0 instead of 1:
      refused at startup:3: 0.3 alloc tag 8
        live requests: 2 x 128
      refused at flood:4: 6:02 alloc c 20
        live requests: 2 x 32

    128-byte pool, with 1 instead of 2:
      refused at startup:2: 0.2 alloc font 128
        live requests: 1 x 128
      refused at flood:4: 6:02 alloc c 20
        live requests: 2 x 32

    """
  with_tool(() => {
    expect run_command("--sizes 128,32 startup flood") == CommandResult { stdout }
  })
}

test "a later refusal names the borrower, without passing on a trace's control codes"
    with scenarios {
  with_tool(() => {
    write_file("shift", "alloc a\u{1b}[2J 8\nalloc b 100\n")
    expect run_command("-s 32,128,512 shift").stdout.ends_with("""
      32-byte pool, with 0 instead of 1:
        refused at shift:2: alloc b 100
          pool last found empty at shift:1: alloc a\u{fffd}[2J 8
          live requests: 1 x 32

      128-byte pool, with 0 instead of 1:
        refused at shift:2: alloc b 100
          live requests: 1 x 32

      512-byte pool needs no blocks.

      """)
  })
}

test "a mistake in any trace means no recommendation" with scenarios {
  stderr = "poolplan: bad:2: this id doesn't hold a block\n"
  with_tool(() => {
    expect run_command("-s 128 startup bad flood") == CommandResult { exit_code: 1, stderr }
  })
}

test "a trace with no requests is a mistake, which comes before a later trace's" with scenarios {
  text = each("", "\n# alarm flood\n\n", "\u{feff}", " \r")
  traces = each("shift flood later", "flood shift")
  stderr = "poolplan: flood:1: the trace has no requests\n"
  with_tool(() => {
    write_file("shift", "alloc a 20\nalloc b 100\n")
    write_file("flood", text)
    write_file("later", "free x\n")
    expect run_command("--sizes 32,128 {traces}") == CommandResult { exit_code: 1, stderr }
  })
}

test "a last line with no line break is a mistake, unless an earlier line has one" with scenarios {
  cut_short = "the last line has no line break, so the trace may be cut short"
  (text, complaint) = each(
    ("alloc a 20\nalloc b 40", "2: {cut_short}"),
    ("alloc a 20\nalloc b 40\r", "2: {cut_short}"),
    ("alloc a 20\nall", "2: {cut_short}"),
    ("alloc a 20\nfree x", "2: {cut_short}"),
    ("\n# alarm flood", "2: {cut_short}"),
    ("alloc a 20\nfree x\nalloc b 40", "2: this id doesn't hold a block"),
  )
  stderr = "poolplan: flood:{complaint}\n"
  with_tool(() => {
    write_file("flood", text)
    expect run_command("--sizes 64,4096 flood") == CommandResult { exit_code: 1, stderr }
  })
}

test "text behind a comment's CR is a mistake, even on an unfinished line" with scenarios {
  (text, line_number) = each(
    ("# hdr\ralloc a 5\ralloc b 5\r", 1),
    ("alloc a 5\n# flood\ralloc b 5\nalloc c 5\n", 2),
    ("alloc a 5\n\r #\r \r#\r\nfree x\n", 2),
  )
  stderr = "poolplan: flood:{line_number}: a carriage return alone doesn't end a line\n"
  with_tool(() => {
    write_file("flood", text)
    expect run_command("--sizes 32 flood") == CommandResult { exit_code: 1, stderr }
  })
}

test "a zero byte is a mistake, which comes before any other on its line" with scenarios {
  zeros = "\0".repeat(42)
  zero_byte = "the line has a zero byte, so part of the trace may be lost"
  (text, complaint) = each(
    ("06:00:01 alloc a1 32\n06:0{zeros}0:04 alloc a4 32\n06:00:05 alloc a5 32\n", "2: {zero_byte}"),
    ("alloc a1 32\nalloc a2 32\n{zeros}", "3: {zero_byte}"),
    ("alloc a\u{0}1 32\n", "1: {zero_byte}"),
    ("alloc a1 32\nfree\0a1\n", "2: {zero_byte}"),
    ("alloc a1 32\n# flood\ralloc\0", "2: {zero_byte}"),
    ("alloc a1 32\nfree a2\nalloc a\u{0}3 32\n", "2: this id doesn't hold a block"),
  )
  stderr = "poolplan: flood:{complaint}\n"
  with_tool(() => {
    write_file("flood", text)
    expect run_command("--sizes 32 flood") == CommandResult { exit_code: 1, stderr }
  })
}

test "zeros in a comment of a sequence's last trace mean no counts and no margin" with scenarios {
  stderr = "poolplan: flood:2: the line has a zero byte, so part of the trace may be lost\n"
  with_tool(() => {
    write_file("boot", "alloc clock 16\n")
    write_file("shift", "alloc badge 24\nalloc log 96\n")
    write_file("flood", "\n# Alarm fl{"\0".repeat(20)}c a2 28\nalloc a3 28\n")
    expect run_command("--sizes 32,128 --startup boot shift + flood --margin 10")
      == CommandResult { exit_code: 1, stderr }
  })
}

test "a trace that has lost a disk block to zeros gets no recommendation" with scenarios {
  lines = List.filled_by(1000, at => "06:00:{at.zero_pad(5)} alloc a{at.zero_pad(4)} 32\n")
  var text = lines.join("").into_bytes()
  text[8192..8192 + 4096].fill(0)
  stderr = "poolplan: flood:304: the line has a zero byte, so part of the trace may be lost\n"
  with_tool(() => {
    write_file("flood", text)
    expect run_command("--sizes 32 flood") == CommandResult { exit_code: 1, stderr }
  })
}

test "a first word that starts with // is a mistake, whatever follows" with scenarios {
  slashes = "only # starts a comment"
  (text, complaint) = each(
    ("alloc a 8\n// free a\nalloc b 8\n", "2: {slashes}"),
    ("alloc a 8\n//06:00:02 free a\nalloc b 8\n", "2: {slashes}"),
    (
      "06:00:01 alloc a 8\n06:00:02 alloc b 8\n  //06:00:03 free a\n06:00:04 alloc c 8\n",
      "3: {slashes}",
    ),
    ("\u{feff}//\nalloc a 8\n", "1: {slashes}"),
    ("alloc a 8\n/// The alarm flood.\ralloc b 8\n", "2: {slashes}"),
    ("alloc a 8\n// free a", "2: the last line has no line break, so the trace may be cut short"),
    ("alloc a 8\n// free a\0\n", "2: the line has a zero byte, so part of the trace may be lost"),
  )
  stderr = "poolplan: flood:{complaint}\n"
  with_tool(() => {
    write_file("flood", text)
    expect run_command("--sizes 32 flood") == CommandResult { exit_code: 1, stderr }
  })
}

test "any other slash is part of a word" with scenarios {
  stdout = """
    trace  requests  never freed
    flood         4            3

    block size  own peak  recommended  bytes
            32         3            3     96

    bytes for own peaks   96
    bytes recommended     96
    bytes saved            0
    lower bound in bytes  96
    candidates tried       3

    Put any safety margin in the largest pool. An extra block in a smaller
    one can change who borrows, and so cause a refusal.

    32-byte pool, with 2 instead of 3:
      refused at flood:7: alloc d 8
        live requests: 2 x 32

    """
  with_tool(() => {
    write_file(
      "flood",
      "# // free //a\nalloc //a 8\n/ alloc b 8\n01//08 free //a\n#free b\nalloc c 8\nalloc d 8\n",
    )
    expect run_command("--sizes 32 flood") == CommandResult { stdout }
  })
}

test "any other CR is white space" with scenarios {
  stdout = """
    trace   requests  never freed
    serial         2            2

    block size  own peak  recommended  bytes
            32         2            2     64

    bytes for own peaks   64
    bytes recommended     64
    bytes saved            0
    lower bound in bytes  64
    candidates tried       2

    Put any safety margin in the largest pool. An extra block in a smaller
    one can change who borrows, and so cause a refusal.

    32-byte pool, with 1 instead of 2:
      refused at serial:5: alloc b 5
        live requests: 1 x 32

    """
  with_tool(() => {
    write_file("serial", "# one\r\n# two\r\r\nalloc a 5\n\r# three\n\ralloc b 5\n\r")
    expect run_command("--sizes 32 serial") == CommandResult { stdout }
  })
}

test "a long file is read a page at a time, even past a line that's longer" with scenarios {
  padding = "{"#".repeat(999)}\n".repeat(100) + "#".repeat(200_000)
  with_tool(() => {
    write_file("long", "\u{feff}1 alloc a 8\n{padding}\n2 alloc b 100\n")
    expect run_command("-s 32,128 long").stdout.contains("""
        refused at long:103: 2 alloc b 100
          pool last found empty at long:1: 1 alloc a 8
      """)

    // The first file with anything wrong is the one that's reported, however each is read.
    expect run_command("-s 32 long x bad").stderr
      == "poolplan: long:103: the request is larger than the largest block\n"
    expect run_command("-s 32 bad long").stderr == "poolplan: bad:2: this id doesn't hold a block\n"
    expect run_command("-s 32 x long").stderr == "poolplan: \"x\": no such file or folder\n"
  })
}

test "a mistake in a long file is reported without loading the file" with scenarios {
  stderr = "poolplan: long:1: the request is larger than the largest block\n"
  with_tool(() => {
    write_file("long", "alloc font 9000\n{"# padding\n".repeat(10_000)}")
    expect run_command("-s 32 long") == CommandResult { exit_code: 1, stderr }
    expect Fs.read.calls.size == 0
  })
}

// The parts of a report that are put together from each trace's own file, as the plain planner has
// them.
fn plain_limits(
  sizes: Sizes,
  counts: [Count],
  sequences: [List<plain.Event>],
  startup_events: Size = 0,
) -> List<Text> {
  var lines = List<Text>()
  for pool, count in counts {
    if count == 0 { continue }
    lines.push("{sizes.bytes[pool]}-byte pool, with {count - 1} instead of {count}:")
    var fewer = copy counts, has_shown_startup = false
    fewer[pool] -= 1
    for events in sequences {
      refusal = plain.first_refusal(fewer, events) else continue
      if refusal.at < startup_events and replace(edit has_shown_startup, true) { continue }
      lines.push("  refused at {events[refusal.at].quote}")
      if refusal.last_misses[pool] is some(miss) and miss != refusal.at {
        lines.push("    pool last found empty at {events[miss].quote}")
      }
    }
  }

  lines
}

// A long comment makes a page end among the events, and the file be read a page at a time.
test "a report names the lines that the plain planner does, in short files and long" (seed: u64)
    with scenarios {
  set_time_limit(120s)
  var rng = random.new(seed), sequences = List<List<plain.Event>>()
  sizes = Sizes.parse("8,16,24,32")
  with_tool(() => {
    for name in ["a", "b", "c"] {
      comment = "#".repeat(rng.below(2) * (page_size - rng.below(1000)))
      text = "{comment}\n{samples.phased_text(edit rng, largest: 32, phase_lines: 60)}"
      write_file(name, text)
      sequences.push(plain.parse(name, text, sizes))
    }

    report = run_command("-s 8,16,24,32 a b c").stdout
    printed = report.lines().filter(line => line.contains(" at ") or line.contains("instead of"))
    expect printed.join("\n")
      == plain_limits(sizes, plain.plan(sizes, sequences).counts, sequences).join("\n")
  })
}

test "a wrong command line exits with 2" with scenarios {
  with_tool(() => {
    expect run_command("-s 128 startup x")
      == CommandResult { exit_code: 2, stderr: "poolplan: \"x\": no such file or folder\n" }
    expect run_command("-s 8,8 flood")
      == CommandResult { exit_code: 2, stderr: "poolplan: --sizes: a size is listed twice\n" }
    expect run_command("flood").exit_code == 2
    expect run_command("-s 32").exit_code == 2
  })
}

test "--sizes can't be given more than once, in any spelling" with scenarios {
  first = each("--sizes 32", "--sizes=128", "-s128")
  rest = each("-s 128 shift", "--sizes 128 shift", "shift --sizes=128", "-s128 shift -s 128")
  stderr = "poolplan: --sizes was given more than once\n"
  with_tool(() => {
    write_file("shift", "alloc a 20\nalloc b 100\n")
    expect run_command("{first} {rest}") == CommandResult { exit_code: 2, stderr }
  })
}

test "a reader that goes away ends the tool with 141" with scenarios {
  with_tool(() => {
    process = start_command("-s 32 flood")
    process.close_output()
    expect process.wait_for_exit(1m) == 141
  })
}

// The comment spreads the events over two pages.
fn long_recording(edit rng: random.Rng, comment_size: Size) -> Text {
  early = samples.phased_text(edit rng, largest: 32, phase_lines: 12)
  late = samples.phased_text(edit rng, largest: 32, phase_lines: 12).replace("0x", "id")
  "{early}{"#".repeat(comment_size)}\n{late}"
}

fn plain_complaint(name: Str, text: [u8], sizes: Sizes) -> Text? {
  _ = plain.parse(name, text, sizes) catch mistake {
    return "poolplan: {name}:{mistake.line_number}: {mistake.problem.message}\n"
  }

  none
}

test "long files are never loaded, and the first mistake in any of them is named" (seed: u64)
    with scenarios {
  set_time_limit(120s)
  var rng = random.new(seed), complaint: Text? = none
  with_tool(() => {
    for name in ["a", "b", "c"] {
      var text = long_recording(edit rng, page_size).into_bytes()
      at = rng.below(text.size - page_size)
      if rng.below(2) == 0 { text[at + rng.below(2) * page_size] = u8(rng.below(128)) }
      write_file(name, text)
      complaint = complaint else plain_complaint(name, text, Sizes.parse("8,32"))
    }

    ended = run_command("-s 8,32 a b c")
    match complaint {
      some(stderr) => expect ended == CommandResult { exit_code: 1, stderr }
      none => expect ended.exit_code == 0
    }

    expect Fs.read.calls.size == 0
  })
}

const scraps = [
  "alloc a 8", "alloc b 8\n", "free a", "#", "# c\r", " ", "\r", "\n", "\n", "\0", "//",
]

// The padding may make the file long, and end its first page among the scraps.
test "a trace of scraps is planned or refused as the plain parser says, short or long" (seed: u64)
    with scenarios {
  set_time_limit(120s)
  var rng = random.new(seed)
  with_tool(() => {
    for padding in [0, page_size - rng.below(20), page_size + 1] {
      var parts = List.filled_by(rng.below(7), _ => "{scraps[rng.below(scraps.size)]}")
      parts.insert(rng.below(parts.size + 1), " ".repeat(padding))
      text = parts.join("")
      write_file("t", text)
      ended = run_command("-s 8 t")
      match plain_complaint("t", text, Sizes.parse("8")) {
        some(stderr) => expect ended == CommandResult { exit_code: 1, stderr }
        none => expect ended.exit_code == 0
      }
    }
  })
}

type FileChange = appended | longer | shorter | same_size

test "a report is about one version of a long file, whenever that's changed" (
  seed: u64,
  change: FileChange,
) with scenarios {
  set_time_limit(120s)
  var rng = random.new(seed)
  before = long_recording(edit rng, page_size + 2000)
  after = match change {
    :appended => before + "7:00 alloc last 8\n"
    :longer => long_recording(edit rng, page_size + 4000)
    :shorter => long_recording(edit rng, page_size)
    :same_size => before.replace("6:00", "7:00")
  }

  // In a sequence, the traces before a changed one have to be parsed again.
  command = each("-s 8,32 long", "-s 8,32 --startup flood leave + long + end")
  with_tool(() => {
    write_file("leave", "free b\n")
    write_file("end", "free c\n")
    write_file("long", after)
    var allowed: List<CommandResult> = [run_command(command)]
    write_file("long", before)
    allowed.push(run_command(command))
    expect allowed.all(ended => ended.exit_code == 0)
    if change is not :appended {
      stderr = "poolplan: \"long\": it has changed since it was read\n"
      allowed.push(CommandResult { exit_code: 2, stderr })
    }

    var operation = 1
    loop {
      write_file("long", before)
      (ended, written) = sim.pause_at_file_operation(
        operation,
        1m,
        () => run_command(command),
        _ => write_file("long", after),
      )
      expect allowed.has(ended)
      if written is none { break }
      operation += 1
    }
  })
}

test "a trace that's joined by + starts with the blocks that are still held" with scenarios {
  stdout = """
    trace    requests  never freed
    boot            2            1
    + flood         1            2

    block size  own peak  recommended  bytes
            32         2            2     64
           128         1            1    128

    bytes for own peaks   192
    bytes recommended     192
    bytes saved             0
    lower bound in bytes  160
    candidates tried        3

    Put any safety margin in the largest pool. An extra block in a smaller
    one can change who borrows, and so cause a refusal.

    32-byte pool, with 1 instead of 2:
      refused at flood:1: alloc list 128
        after boot
        pool last found empty at boot:2: alloc clock 32
        live requests: 1 x 32

    128-byte pool, with 0 instead of 1:
      refused at flood:1: alloc list 128
        after boot
        live requests: 1 x 32

    """
  with_tool(() => {
    write_file("boot", "alloc probe 32\nalloc clock 32\nfree probe\n")
    write_file("flood", "alloc list 128\n")
    expect run_command("--sizes 32,128 boot + flood") == CommandResult { stdout }
    expect run_command("boot + --sizes 32,128 flood") == CommandResult { stdout }

    // A startup isn't joined by a +, so the report doesn't say that it is.
    rows = """
      trace  requests  never freed
      boot          2            1
      flood         1            2
      """
    (_, some(rest)) = stdout.cut_text("\n\n") else panic("a blank line follows the table")
    expect run_command("--sizes 32,128 --startup boot flood")
      == CommandResult { stdout: "{rows}\n\n{rest.replace("    after boot\n", "")}" }
  })
}

test "the first mistake in a sequence is reported with its own file and line" with scenarios {
  (traces, complaint) = each(
    ("shift + flood leave", "leave:2: this id doesn't hold a block"),
    ("shift + leave + leave", "leave:2: this id doesn't hold a block"),
    ("shift + shift", "shift:1: this id already holds a block"),
    ("shift + gap + leave", "gap:1: the trace has no requests"),
    ("shift + gap + missing bad", "gap:1: the trace has no requests"),
  )
  stderr = "poolplan: {complaint}\n"
  with_tool(() => {
    write_file("shift", "alloc badge 24\n")
    write_file("flood", "alloc a1 28\n")
    write_file("leave", "# Signing out.\nfree badge\n")
    write_file("gap", "\n# Recording started.\n")
    expect run_command("--sizes 32 {traces}") == CommandResult { exit_code: 1, stderr }
  })
}

test "a + needs a trace on each side, whatever is in the files" with scenarios {
  traces = each(
    "+",
    "+ bad",
    "bad +",
    "bad + + flood",
    "missing + flood +",
    "bad -- +",
    "--startup bad + flood",
    "flood + --startup bad",
  )
  stderr = "poolplan: + needs a trace on each side\n"
  with_tool(() => {
    expect run_command("-s 32 {traces}") == CommandResult { exit_code: 2, stderr }
  })
}

test "each sequence may free a startup block, and the startup's refusal is shown once"
    with scenarios {
  stdout = """
    trace  requests  never freed
    boot          3            1
    shift         2            1
    flood         4            3

    block size  own peak  recommended  bytes
            32         4            2     64
           512         2            2   1024

    bytes for own peaks   1152
    bytes recommended     1088
    bytes saved             64
    lower bound in bytes  1088
    candidates tried        14

    Put any safety margin in the largest pool. An extra block in a smaller
    one can change who borrows, and so cause a refusal.

    32-byte pool, with 1 instead of 2:
      refused at flood:5: alloc a4 28
        live requests: 3 x 32

    512-byte pool, with 1 instead of 2:
      refused at boot:3: alloc font 500
        live requests: 1 x 512

    """
  with_tool(() => {
    write_file(
      "boot",
      "# Power on.\nalloc config 400\nalloc font 500\nfree font\nfree config\nalloc user 20\n",
    )
    write_file("shift", "\u{feff}alloc badge 24\nfree user\nalloc user 30\nfree badge\n")
    write_file("flood", "free user\nalloc a1 28\nalloc a2 28\nalloc a3 28\nalloc a4 28\nfree a1\n")
    expect run_command("--sizes 32,512 shift flood --startup boot") == CommandResult { stdout }
  })
}

test "a refusal after a + names the earlier traces, without the startup" with scenarios {
  stdout = """
    trace    requests  never freed
    boot            1            1
    shift           3            4
    + leave         0            2
    + flood         3            4
    flood           3            3

    block size  own peak  recommended  bytes
            32         3            3     96
           128         2            2    256

    bytes for own peaks   352
    bytes recommended     352
    bytes saved             0
    lower bound in bytes  352
    candidates tried        7

    Put any safety margin in the largest pool. An extra block in a smaller
    one can change who borrows, and so cause a refusal.

    32-byte pool, with 2 instead of 3:
      refused at flood:4: alloc list 100
        after shift + leave
        pool last found empty at flood:3: alloc a2 28
        live requests: 3 x 32, 1 x 128

    128-byte pool, with 1 instead of 2:
      refused at shift:3: alloc incoming 96
        live requests: 2 x 32, 1 x 128

    """
  with_tool(() => {
    write_file("boot", "alloc clock 16\n")
    write_file("shift", "alloc badge 24\nalloc outgoing 96\nalloc incoming 96\n")
    write_file("leave", "free outgoing\nfree badge\n")
    write_file("flood", "# Alarms.\nalloc a1 28\nalloc a2 28\nalloc list 100\nfree a1\n")
    expect run_command("--sizes 32,128 --startup boot shift + leave + flood flood")
      == CommandResult { stdout }
  })
}

test "an id that the startup still holds can't be requested" with scenarios {
  stderr = "poolplan: flood:2: this id already holds a block\n"
  with_tool(() => {
    write_file("boot", "alloc probe 8\nalloc clock 8\nfree probe\n")
    write_file("flood", "alloc probe 8\nalloc clock 8\n")
    expect run_command("--sizes 32 --startup boot flood") == CommandResult { exit_code: 1, stderr }
  })
}

test "the startup is checked first, and the next file can't finish its last line" with scenarios {
  stderr = "poolplan: boot:2: the last line has no line break, so the trace may be cut short\n"
  with_tool(() => {
    write_file("boot", "alloc clock 16\nalloc config 40")
    write_file("flood", "0\nalloc a1 28\n")
    expect run_command("--sizes 32,512 flood --startup boot")
      == CommandResult { exit_code: 1, stderr }
    expect run_command("--sizes 32 bad --startup x")
      == CommandResult { exit_code: 2, stderr: "poolplan: \"x\": no such file or folder\n" }
  })
}

test "--startup can't be given twice, or with no other trace" with scenarios {
  second = each("--startup bad flood", "flood --startup=startup")
  stderr = "poolplan: --startup was given more than once\n"
  with_tool(() => {
    expect run_command("-s 128 --startup bad {second}") == CommandResult { exit_code: 2, stderr }
    expect run_command("-s 128 --startup bad") == run_command("-s 128")
  })
}

// A file's name and its text.
type Recording = (Text, List<u8>)

// The file may have a byte order mark, and a comment that makes it long.
fn record(edit rng: random.Rng, name: Str, lines: [Str]) -> Recording {
  mark = "\u{feff}".repeat(rng.below(2))
  comment = if rng.below(4) == 0 { "{"#".repeat(page_size - rng.below(100))}\n" } else { "" }
  text = "{mark}{comment}{lines.join("\n")}\n"
  write_file(name, text)
  ("{name}", text.into_bytes())
}

fn record_in_parts(edit rng: random.Rng, name: Str, lines: [Str]) -> List<Recording> {
  var parts = List<Recording>(), start = 0
  while start < lines.size {
    end = min(start + 1 + rng.below(lines.size * 3 / 2), lines.size)
    parts.push(record(edit rng, "{name}{parts.size}", lines[start..end]))
    start = end
  }

  parts
}

fn counts_and_totals(report: Str) -> Text { report.split_text("\n\n").list()[1..3].join("\n") }

// Each sequence goes some way through the startup's recording, and then has events of its own.
test "sequences get the counts of their joined files, and the plain planner's lines" (
  seed: u64,
  has_startup: Bool,
) with scenarios {
  set_time_limit(120s)
  var rng = random.new(seed), command = "-s 8,16,24,32", sequences = List<List<plain.Event>>()
  sizes = Sizes.parse("8,16,24,32")
  early_text = samples.phased_text(edit rng, largest: 32, phase_lines: 30)
  early = early_text.lines()
  cut = if has_startup { 1 + rng.below(early.size) } else { 0 }
  with_tool(() => {
    var front = List<Recording>()
    if has_startup {
      front.push(record(edit rng, "boot", early[..cut]))
      command.add(" --startup boot")
    }

    for name in ["a", "b", "c"] {
      late = samples.phased_text(edit rng, largest: 32, phase_lines: 30)
        .replace("0x", "a-rather-long-id")
      lines = early[..cut + rng.below(early.size - cut + 1)] + late.lines()
      write_file(name, "{lines.join("\n")}\n")
      parts = record_in_parts(edit rng, name, lines[cut..])
      command.add(" {parts.map(((part_name, _)) => part_name).join(" + ")}")
      sequences.push(plain.parse_sequence(front + parts, sizes))
    }

    report = run_command(command).stdout
    expect counts_and_totals(report) == counts_and_totals(run_command("-s 8,16,24,32 a b c").stdout)
    printed = report.lines().filter(line => line.contains(" at ") or line.contains("instead of"))
    expect printed.join("\n")
      == plain_limits(sizes, plain.plan(sizes, sequences).counts, sequences, startup_events: cut)
        .join("\n")
  })
}

test "a sequence's long files aren't loaded, and its first fault comes before a later one's"
    with scenarios {
  padding = "# padding\n".repeat(10_000)
  with_tool(() => {
    write_file("boot", "alloc clock 8\n{padding}")
    write_file("long", "{padding}free clock\n")
    expect run_command("-s 32 --startup boot long + boot + long long").exit_code == 0
    expect run_command("-s 32 --startup boot long + long + x").stderr
      == "poolplan: long:10001: this id doesn't hold a block\n"
    expect Fs.read.calls.size == 0

    expect run_command("-s 32 flood + x long + boot").stderr
      == "poolplan: \"x\": no such file or folder\n"
    expect run_command("-s 32 boot + bad + long long").stderr
      == "poolplan: bad:2: this id doesn't hold a block\n"
  })
}

test "a margin's table takes the place of the advice" with scenarios {
  stdout = """
    trace  requests  never freed
    boot          2            2
    flood         7            7

    block size  own peak  recommended  bytes
            32         7            5    160
           512         2            2   1024

    bytes for own peaks   1248
    bytes recommended     1184
    bytes saved             64
    lower bound in bytes  1184
    candidates tried        22

    Recommended with a margin of 25%:
    block size  blocks  bytes
            32       7    224
           512       3   1536
         total      10   1760

    32-byte pool, with 4 instead of 5:
      refused at flood:7: alloc a7 28
        live requests: 6 x 32

    512-byte pool, with 1 instead of 2:
      refused at boot:2: alloc font 500
        live requests: 1 x 512
      refused at flood:7: alloc a7 28
        live requests: 6 x 32

    """
  with_tool(() => {
    write_file("boot", "alloc config 400\nalloc font 500\n")
    write_file("flood", samples.allocs("a", 7, 28))
    expect run_command("--sizes 32,512 --margin 25 boot flood") == CommandResult { stdout }
  })
}

test "a margin is rounded up, and an empty pool stays empty" with scenarios {
  stdout = """
    trace  requests  never freed
    flood        21           21

    block size  own peak  recommended  bytes
            32        10           10    320
            64         0            0      0
           128        11           11   1408
           512         0            0      0

    bytes for own peaks   1728
    bytes recommended     1728
    bytes saved              0
    lower bound in bytes  1728
    candidates tried        39

    Recommended with a margin of 10%:
    block size  blocks  bytes
            32      11    352
            64       0      0
           128      13   1664
           512       0      0
         total      24   2016

    32-byte pool, with 9 instead of 10:
      refused at flood:21: alloc row11 100
        pool last found empty at flood:10: alloc a10 28
        live requests: 10 x 32, 10 x 128

    64-byte pool needs no blocks.

    128-byte pool, with 10 instead of 11:
      refused at flood:21: alloc row11 100
        live requests: 10 x 32, 10 x 128

    512-byte pool needs no blocks.

    """
  with_tool(() => {
    write_file("flood", samples.allocs("a", 10, 28) + samples.allocs("row", 11, 100))
    expect run_command("--margin 10 --sizes 128,32,64,512 flood") == CommandResult { stdout }
  })
}

test "a margin works with + and --startup" with scenarios {
  stdout = """
    trace    requests  never freed
    boot            1            1
    shift           2            3
    + flood         2            4
    calm            1            2

    block size  own peak  recommended  bytes
            32         3            3     96
           128         1            1    128

    bytes for own peaks   224
    bytes recommended     224
    bytes saved             0
    lower bound in bytes  224
    candidates tried        5

    Recommended with a margin of 100%:
    block size  blocks  bytes
            32       6    192
           128       2    256
         total       8    448

    32-byte pool, with 2 instead of 3:
      refused at flood:3: alloc a2 28
        after shift
        live requests: 2 x 32, 1 x 128

    128-byte pool, with 0 instead of 1:
      refused at shift:2: alloc log 96
        live requests: 2 x 32
      refused at calm:1: alloc trend 120
        live requests: 1 x 32

    """
  with_tool(() => {
    write_file("boot", "alloc clock 16\n")
    write_file("shift", "alloc badge 24\nalloc log 96\n")
    write_file("flood", "free clock\nalloc a1 28\nalloc a2 28\n")
    write_file("calm", "alloc trend 120\n")
    expect run_command("--sizes 32,128 --startup boot shift + flood calm --margin 100")
      == CommandResult { stdout }
  })
}

test "a margin of 0 still gets its table" with scenarios {
  stdout = """
    trace  requests  never freed
    shift         2            1

    block size  own peak  recommended  bytes
            32         1            1     32
           128         1            1    128

    bytes for own peaks   160
    bytes recommended     160
    bytes saved             0
    lower bound in bytes  160
    candidates tried        3

    Recommended with a margin of 0%:
    block size  blocks  bytes
            32       1     32
           128       1    128
         total       2    160

    32-byte pool, with 0 instead of 1:
      refused at shift:2: alloc log 96
        pool last found empty at shift:1: alloc badge 24
        live requests: 1 x 32

    128-byte pool, with 0 instead of 1:
      refused at shift:2: alloc log 96
        live requests: 1 x 32

    """
  with_tool(() => {
    write_file("shift", "alloc badge 24\nalloc log 96\nfree badge\n")
    expect run_command("--sizes 32,128 --margin 0 shift") == CommandResult { stdout }
  })
}

test "a margin that would cause a refusal gets more blocks, and the rest of the report stays"
    with scenarios {
  traces = each("whole", "flood whole", "early + late", "--startup early idle late")
  section = """
    Recommended with a margin of 10%:
    block size  blocks  bytes
             8      24    192
            16       5     80
            32       4    128
         total      33    400
    """
  text = samples.displacing_text(held: 21, burst: 3)
  with_tool(() => {
    write_file("whole", text)
    write_file("early", "{text.lines()[..24].join("\n")}\n")
    write_file("late", "{text.lines()[24..].join("\n")}\n")
    write_file("idle", "free h1\n")
    var sections =
      run_command("-s 8,16,32 {traces}").stdout.split_text("\n\n").map(part => "{part}")
    sections[3] = section
    expect run_command("-s 8,16,32 --margin=010 {traces}")
      == CommandResult { stdout: sections.join("\n\n") }
  })
}

test "a wrong margin comes before any mistake in a file" with scenarios {
  option = each(
    "--margin 101",
    "--margin 2.5",
    "--margin -1",
    "--margin -0",
    "--margin +5",
    "--margin +",
    "--margin 25%",
    "--margin 0x10",
    "--margin -x",
    "--margin 18446744073709551626",
    "--margin=",
    "--margin",
  )
  trace = each("flood", "bad", "missing")
  stderr = "poolplan: --margin needs a whole number from 0 to 100\n"
  with_tool(() => {
    expect run_command("--sizes 32 {trace} {option}") == CommandResult { exit_code: 2, stderr }
  })
}

test "--margin can't be given twice, whatever is in the files" with scenarios {
  rest = each("flood --margin 10", "--margin=25 bad", "missing --margin 101")
  stderr = "poolplan: --margin was given more than once\n"
  with_tool(() => {
    expect run_command("--sizes 32 --margin 10 {rest}") == CommandResult { exit_code: 2, stderr }
  })
}

test "a mistake in a trace means no margin either" with scenarios {
  stderr = "poolplan: bad:2: this id doesn't hold a block\n"
  with_tool(() => {
    expect run_command("--sizes 32 --margin 10 bad") == CommandResult { exit_code: 1, stderr }
  })
}

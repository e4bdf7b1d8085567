// Mistakes in traces, and lines that only look like them.
import random
import server/scenarios { CommandResult, run_command, write_file }
import ../pages { page_size }
import ../sizes { Sizes }
import ./helpers { bad_trace, plain_complaint, with_tool }

const cut_short = "the last line has no line break, so the trace may be cut short"
const not_held = "this id doesn't hold a block"
const zero_byte = "the line has a zero byte, so part of the trace may be lost"

// The complaint is a line number and a message.
fn expect_mistake(text: [u8], complaint: Str, size_list: Str = "32") {
  stderr = "poolplan: flood:{complaint}\n"
  with_tool(() => {
    write_file("flood", text)
    expect run_command("--sizes {size_list} flood") == CommandResult { exit_code: 1, stderr }
  })
}

test "a mistake in any trace means no recommendation, with a margin or without" with scenarios {
  arguments = each("-s 128 good bad good", "--sizes 32 --margin 10 bad")
  stderr = "poolplan: bad:2: {not_held}\n"
  with_tool(() => {
    write_file("good", "alloc a 100\n")
    write_file("bad", bad_trace)
    expect run_command(arguments) == CommandResult { exit_code: 1, stderr }
  })
}

test "a trace with no requests is a mistake, which comes before a later trace's" with scenarios {
  text = each("", "\n# alarm flood\n\n", "\u{feff}", " \r")
  traces = each("shift flood later", "flood shift")
  stderr = "poolplan: flood:1: the trace has no requests\n"
  with_tool(() => {
    write_file("shift", "alloc a 20\nalloc b 100\n")
    write_file("flood", text)
    write_file("later", "free x\n")
    expect run_command("--sizes 32,128 {traces}") == CommandResult { exit_code: 1, stderr }
  })
}

test "a request that's too large is reported as that, even if its id holds a block" with scenarios {
  too_large = "the request is larger than the largest block"
  expect_mistake("alloc a 128\nalloc a 129\n", "2: {too_large}", size_list: "32,128")
}

test "a last line with no line break is a mistake, unless an earlier line has one" with scenarios {
  (text, complaint) = each(
    ("alloc a 20\nalloc b 40", "2: {cut_short}"),
    ("alloc a 20\nalloc b 40\r", "2: {cut_short}"),
    ("alloc a 20\nall", "2: {cut_short}"),
    ("alloc a 20\nfree x", "2: {cut_short}"),
    ("\n# alarm flood", "2: {cut_short}"),
    ("alloc a 20\nfree x\nalloc b 40", "2: {not_held}"),
  )
  expect_mistake(text, complaint, size_list: "64,4096")
}

test "text behind a comment's CR is a mistake, even on an unfinished line" with scenarios {
  (text, line_number) = each(
    ("# hdr\ralloc a 5\ralloc b 5\r", 1),
    ("alloc a 5\n# flood\ralloc b 5\nalloc c 5\n", 2),
    ("alloc a 5\n\r #\r \r#\r\nfree x\n", 2),
  )
  expect_mistake(text, "{line_number}: a carriage return alone doesn't end a line")
}

test "any other CR is white space" with scenarios {
  stdout = """
    trace   requests  never freed
    serial         2            2

    block size  own peak  recommended  bytes
            32         2            2     64

    bytes for own peaks   64
    bytes recommended     64
    bytes saved            0
    lower bound in bytes  64
    candidates tried       2

    Put any safety margin in the largest pool. An extra block in a smaller
    one can change who borrows, and so cause a refusal.

    32-byte pool, with 1 instead of 2:
      refused at serial:5: alloc b 5
        live requests: 1 x 32

    """
  with_tool(() => {
    write_file("serial", "# one\r\n# two\r\r\nalloc a 5\n\r# three\n\ralloc b 5\n\r")
    expect run_command("--sizes 32 serial") == CommandResult { stdout }
  })
}

test "a zero byte is a mistake, which comes before any other on its line" with scenarios {
  zeros = "\0".repeat(42)
  (text, complaint) = each(
    ("06:00:01 alloc a1 32\n06:0{zeros}0:04 alloc a4 32\n06:00:05 alloc a5 32\n", "2: {zero_byte}"),
    ("alloc a1 32\nalloc a2 32\n{zeros}", "3: {zero_byte}"),
    ("alloc a\u{0}1 32\n", "1: {zero_byte}"),
    ("alloc a1 32\nfree\0a1\n", "2: {zero_byte}"),
    ("alloc a1 32\n# flood\ralloc\0", "2: {zero_byte}"),
    ("alloc a1 32\nfree a2\nalloc a\u{0}3 32\n", "2: {not_held}"),
  )
  expect_mistake(text, complaint)
}

test "zeros in a comment of a sequence's last trace mean no counts and no margin" with scenarios {
  stderr = "poolplan: flood:2: {zero_byte}\n"
  with_tool(() => {
    write_file("boot", "alloc clock 16\n")
    write_file("shift", "alloc badge 24\nalloc log 96\n")
    write_file("flood", "\n# Alarm fl{"\0".repeat(20)}c a2 28\nalloc a3 28\n")
    expect run_command("--sizes 32,128 --startup boot shift + flood --margin 10")
      == CommandResult { exit_code: 1, stderr }
  })
}

test "a trace that has lost a disk block to zeros gets no recommendation" with scenarios {
  lines = List.filled_by(1000, at => "06:00:{at.zero_pad(5)} alloc a{at.zero_pad(4)} 32\n")
  var text = lines.join("").into_bytes()
  text[8192..8192 + 4096].fill(0)
  expect_mistake(text, "304: {zero_byte}")
}

test "a first word that starts with // is a mistake, whatever follows" with scenarios {
  slashes = "only # starts a comment"
  (text, complaint) = each(
    ("alloc a 8\n// free a\nalloc b 8\n", "2: {slashes}"),
    ("alloc a 8\n//06:00:02 free a\nalloc b 8\n", "2: {slashes}"),
    (
      "06:00:01 alloc a 8\n06:00:02 alloc b 8\n  //06:00:03 free a\n06:00:04 alloc c 8\n",
      "3: {slashes}",
    ),
    ("\u{feff}//\nalloc a 8\n", "1: {slashes}"),
    ("alloc a 8\n/// The alarm flood.\ralloc b 8\n", "2: {slashes}"),
    ("alloc a 8\n// free a", "2: {cut_short}"),
    ("alloc a 8\n// free a\0\n", "2: {zero_byte}"),
  )
  expect_mistake(text, complaint)
}

test "any other slash is part of a word" with scenarios {
  stdout = """
    trace  requests  never freed
    flood         4            3

    block size  own peak  recommended  bytes
            32         3            3     96

    bytes for own peaks   96
    bytes recommended     96
    bytes saved            0
    lower bound in bytes  96
    candidates tried       3

    Put any safety margin in the largest pool. An extra block in a smaller
    one can change who borrows, and so cause a refusal.

    32-byte pool, with 2 instead of 3:
      refused at flood:7: alloc d 8
        live requests: 2 x 32

    """
  with_tool(() => {
    write_file(
      "flood",
      "# // free //a\nalloc //a 8\n/ alloc b 8\n01//08 free //a\n#free b\nalloc c 8\nalloc d 8\n",
    )
    expect run_command("--sizes 32 flood") == CommandResult { stdout }
  })
}

test "the first mistake in a sequence is reported with its own file and line" with scenarios {
  (traces, complaint) = each(
    ("shift + flood leave", "leave:2: {not_held}"),
    ("shift + leave + leave", "leave:2: {not_held}"),
    ("shift + shift", "shift:1: this id already holds a block"),
    ("shift + gap + leave", "gap:1: the trace has no requests"),
    ("shift + gap + missing bad", "gap:1: the trace has no requests"),
  )
  stderr = "poolplan: {complaint}\n"
  with_tool(() => {
    write_file("shift", "alloc badge 24\n")
    write_file("flood", "alloc a1 28\n")
    write_file("leave", "# Signing out.\nfree badge\n")
    write_file("gap", "\n# Recording started.\n")
    write_file("bad", bad_trace)
    expect run_command("--sizes 32 {traces}") == CommandResult { exit_code: 1, stderr }
  })
}

test "an id that the startup still holds can't be requested" with scenarios {
  stderr = "poolplan: flood:2: this id already holds a block\n"
  with_tool(() => {
    write_file("boot", "alloc probe 8\nalloc clock 8\nfree probe\n")
    write_file("flood", "alloc probe 8\nalloc clock 8\n")
    expect run_command("--sizes 32 --startup boot flood") == CommandResult { exit_code: 1, stderr }
  })
}

test "the startup is checked first, and the next file can't finish its last line" with scenarios {
  stderr = "poolplan: boot:2: {cut_short}\n"
  with_tool(() => {
    write_file("boot", "alloc clock 16\nalloc config 40")
    write_file("flood", "0\nalloc a1 28\n")
    expect run_command("--sizes 32,512 flood --startup boot")
      == CommandResult { exit_code: 1, stderr }

    write_file("bad", bad_trace)
    expect run_command("--sizes 32 bad --startup x")
      == CommandResult { exit_code: 2, stderr: "poolplan: \"x\": no such file or folder\n" }
  })
}

const scraps = [
  "alloc a 8", "alloc b 8\n", "free a", "#", "# c\r", " ", "\r", "\n", "\n", "\0", "//",
]

// The padding may make the file long, and end its first page among the scraps.
test "a trace of scraps is planned or refused as the plain parser says, short or long" (seed: u64)
    with scenarios {
  set_time_limit(120s)
  var rng = random.new(seed)
  with_tool(() => {
    for padding in [0, page_size - rng.below(20), page_size + 1] {
      var parts = List.filled_by(rng.below(7), _ => "{scraps[rng.below(scraps.size)]}")
      parts.insert(rng.below(parts.size + 1), " ".repeat(padding))
      text = parts.join("")
      write_file("t", text)
      ended = run_command("-s 8 t")
      match plain_complaint("t", text, Sizes.parse("8")) {
        some(stderr) => expect ended == CommandResult { exit_code: 1, stderr }
        none => expect ended.exit_code == 0
      }
    }
  })
}

// Files of more than a page, which are read a page at a time and never kept.
import random
import sim
import server/scenarios { CommandResult, run_command, write_file }
import ../pages { page_size }
import ../samples
import ../sizes { Sizes }
import ./helpers { bad_trace, plain_complaint, with_tool }

test "a long file is read a page at a time, even past a line that's longer" with scenarios {
  padding = "{"#".repeat(999)}\n".repeat(100) + "#".repeat(200_000)
  with_tool(() => {
    write_file("long", "\u{feff}1 alloc a 8\n{padding}\n2 alloc b 100\n")
    expect run_command("-s 32,128 long").stdout.contains("""
        refused at long:103: 2 alloc b 100
          pool last found empty at long:1: 1 alloc a 8
      """)

    // The first file with anything wrong is the one that's reported, however each is read.
    write_file("bad", bad_trace)
    expect run_command("-s 32 long x bad").stderr
      == "poolplan: long:103: the request is larger than the largest block\n"
    expect run_command("-s 32 bad long").stderr == "poolplan: bad:2: this id doesn't hold a block\n"
    expect run_command("-s 32 x long").stderr == "poolplan: \"x\": no such file or folder\n"
  })
}

test "a mistake in a long file is reported without loading the file" with scenarios {
  stderr = "poolplan: long:1: the request is larger than the largest block\n"
  with_tool(() => {
    write_file("long", "alloc font 9000\n{"# padding\n".repeat(10_000)}")
    expect run_command("-s 32 long") == CommandResult { exit_code: 1, stderr }
    expect Fs.read.calls.size == 0
  })
}

test "a sequence's long files aren't loaded, and its first fault comes before a later one's"
    with scenarios {
  padding = "# padding\n".repeat(10_000)
  with_tool(() => {
    write_file("boot", "alloc clock 8\n{padding}")
    write_file("long", "{padding}free clock\n")
    expect run_command("-s 32 --startup boot long + boot + long long").exit_code == 0
    expect run_command("-s 32 --startup boot long + long + x").stderr
      == "poolplan: long:10001: this id doesn't hold a block\n"
    expect Fs.read.calls.size == 0

    write_file("short", "alloc a 20\n")
    write_file("bad", bad_trace)
    expect run_command("-s 32 short + x long + boot").stderr
      == "poolplan: \"x\": no such file or folder\n"
    expect run_command("-s 32 boot + bad + long long").stderr
      == "poolplan: bad:2: this id doesn't hold a block\n"
  })
}

// The comment spreads the events over two pages.
fn long_recording(edit rng: random.Rng, comment_size: Size) -> Text {
  early = samples.phased_text(edit rng, largest: 32, phase_lines: 12)
  late = samples.phased_text(edit rng, largest: 32, phase_lines: 12).replace("0x", "id")
  "{early}{"#".repeat(comment_size)}\n{late}"
}

test "long files are never loaded, and the first mistake in any of them is named" (seed: u64)
    with scenarios {
  set_time_limit(120s)
  var rng = random.new(seed), complaint: Text? = none
  with_tool(() => {
    for name in ["a", "b", "c"] {
      var text = long_recording(edit rng, page_size).into_bytes()
      at = rng.below(text.size - page_size)
      if rng.below(2) == 0 { text[at + rng.below(2) * page_size] = u8(rng.below(128)) }
      write_file(name, text)
      complaint = complaint else plain_complaint(name, text, Sizes.parse("8,32"))
    }

    ended = run_command("-s 8,32 a b c")
    match complaint {
      some(stderr) => expect ended == CommandResult { exit_code: 1, stderr }
      none => expect ended.exit_code == 0
    }

    expect Fs.read.calls.size == 0
  })
}

type FileChange = appended | longer | shorter | same_size

test "a report is about one version of a long file, whenever that's changed" (
  seed: u64,
  change: FileChange,
) with scenarios {
  set_time_limit(120s)
  var rng = random.new(seed)
  before = long_recording(edit rng, page_size + 2000)
  after = match change {
    :appended => before + "7:00 alloc last 8\n"
    :longer => long_recording(edit rng, page_size + 4000)
    :shorter => long_recording(edit rng, page_size)
    :same_size => before.replace("6:00", "7:00")
  }

  // In a sequence, the traces before a changed one have to be parsed again.
  command = each("-s 8,32 long", "-s 8,32 --startup boot leave + long + end")
  with_tool(() => {
    write_file("boot", "alloc a 20\nalloc b 20\nalloc c 20\nfree a\n")
    write_file("leave", "free b\n")
    write_file("end", "free c\n")
    write_file("long", after)
    var allowed: List<CommandResult> = [run_command(command)]
    write_file("long", before)
    allowed.push(run_command(command))
    expect allowed.all(ended => ended.exit_code == 0)
    if change is not :appended {
      stderr = "poolplan: \"long\": it has changed since it was read\n"
      allowed.push(CommandResult { exit_code: 2, stderr })
    }

    var operation = 1
    loop {
      write_file("long", before)
      (ended, written) = sim.pause_at_file_operation(
        operation,
        1m,
        () => run_command(command),
        _ => write_file("long", after),
      )
      expect allowed.has(ended)
      if written is none { break }
      operation += 1
    }
  })
}

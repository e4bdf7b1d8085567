// Wrong command lines.
import server/scenarios { CommandResult, run_command, write_file }
import ./helpers { bad_trace, with_tool }

// A command line may name `good`, `bad`, which has a mistake, or `missing`, which isn't there.
fn with_traces(scene: fn()) {
  with_tool(() => {
    write_file("good", "alloc a 20\nalloc b 20\nfree a\n")
    write_file("bad", bad_trace)
    scene()
  })
}

fn expect_wrong(arguments: Str, message: Str) {
  stderr = "poolplan: {message}\n"
  with_traces(() => {
    expect run_command(arguments) == CommandResult { exit_code: 2, stderr }
  })
}

test "a file that isn't there is a wrong argument" with scenarios {
  arguments = each("-s 128 good missing", "--sizes 32,128 good missing bad")
  expect_wrong(arguments, "\"missing\": no such file or folder")
}

test "the sizes and a trace are both needed, and a startup isn't enough" with scenarios {
  with_traces(() => {
    expect run_command("good").exit_code == 2
    expect run_command("-s 32").exit_code == 2
    expect run_command("-s 128 --startup bad") == run_command("-s 128")
  })
}

test "a size can't be listed twice" with scenarios {
  expect_wrong("-s 8,8 good", "--sizes: a size is listed twice")
}

test "--sizes can't be given more than once, in any spelling" with scenarios {
  first = each("--sizes 32", "--sizes=128", "-s128")
  rest = each("-s 128 good", "--sizes 128 good", "good --sizes=128", "-s128 good -s 128")
  expect_wrong("{first} {rest}", "--sizes was given more than once")
}

test "--startup can't be given twice" with scenarios {
  second = each("--startup bad good", "good --startup=good")
  expect_wrong("-s 128 --startup bad {second}", "--startup was given more than once")
}

test "--margin can't be given twice, whatever is in the files" with scenarios {
  rest = each("good --margin 10", "--margin=25 bad", "missing --margin 101")
  expect_wrong("--sizes 32 --margin 10 {rest}", "--margin was given more than once")
}

test "a + needs a trace on each side, whatever is in the files" with scenarios {
  traces = each(
    "+",
    "+ bad",
    "bad +",
    "bad + + good",
    "missing + good +",
    "bad -- +",
    "--startup bad + good",
    "good + --startup bad",
  )
  expect_wrong("-s 32 {traces}", "+ needs a trace on each side")
}

test "a wrong margin comes before any mistake in a file" with scenarios {
  option = each(
    "--margin 101",
    "--margin 2.5",
    "--margin -1",
    "--margin -0",
    "--margin +5",
    "--margin +",
    "--margin 25%",
    "--margin 0x10",
    "--margin -x",
    "--margin 18446744073709551626",
    "--margin=",
    "--margin",
  )
  trace = each("good", "bad", "missing")
  expect_wrong("--sizes 32 {trace} {option}", "--margin needs a whole number from 0 to 100")
}

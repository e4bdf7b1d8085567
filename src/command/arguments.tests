// Wrong command lines.
import server/scenarios { CommandResult, run_command, write_file }
import ./helpers { with_tool }

test "a wrong command line exits with 2" with scenarios {
  with_tool(() => {
    expect run_command("-s 128 startup x")
      == CommandResult { exit_code: 2, stderr: "poolplan: \"x\": no such file or folder\n" }
    expect run_command("-s 8,8 flood")
      == CommandResult { exit_code: 2, stderr: "poolplan: --sizes: a size is listed twice\n" }
    expect run_command("flood").exit_code == 2
    expect run_command("-s 32").exit_code == 2
  })
}

test "--sizes can't be given more than once, in any spelling" with scenarios {
  first = each("--sizes 32", "--sizes=128", "-s128")
  rest = each("-s 128 shift", "--sizes 128 shift", "shift --sizes=128", "-s128 shift -s 128")
  stderr = "poolplan: --sizes was given more than once\n"
  with_tool(() => {
    write_file("shift", "alloc a 20\nalloc b 100\n")
    expect run_command("{first} {rest}") == CommandResult { exit_code: 2, stderr }
  })
}

test "--startup can't be given twice, or with no other trace" with scenarios {
  second = each("--startup bad flood", "flood --startup=startup")
  stderr = "poolplan: --startup was given more than once\n"
  with_tool(() => {
    expect run_command("-s 128 --startup bad {second}") == CommandResult { exit_code: 2, stderr }
    expect run_command("-s 128 --startup bad") == run_command("-s 128")
  })
}

test "--margin can't be given twice, whatever is in the files" with scenarios {
  rest = each("flood --margin 10", "--margin=25 bad", "missing --margin 101")
  stderr = "poolplan: --margin was given more than once\n"
  with_tool(() => {
    expect run_command("--sizes 32 --margin 10 {rest}") == CommandResult { exit_code: 2, stderr }
  })
}

test "a + needs a trace on each side, whatever is in the files" with scenarios {
  traces = each(
    "+",
    "+ bad",
    "bad +",
    "bad + + flood",
    "missing + flood +",
    "bad -- +",
    "--startup bad + flood",
    "flood + --startup bad",
  )
  stderr = "poolplan: + needs a trace on each side\n"
  with_tool(() => {
    expect run_command("-s 32 {traces}") == CommandResult { exit_code: 2, stderr }
  })
}

test "a wrong margin comes before any mistake in a file" with scenarios {
  option = each(
    "--margin 101",
    "--margin 2.5",
    "--margin -1",
    "--margin -0",
    "--margin +5",
    "--margin +",
    "--margin 25%",
    "--margin 0x10",
    "--margin -x",
    "--margin 18446744073709551626",
    "--margin=",
    "--margin",
  )
  trace = each("flood", "bad", "missing")
  stderr = "poolplan: --margin needs a whole number from 0 to 100\n"
  with_tool(() => {
    expect run_command("--sizes 32 {trace} {option}") == CommandResult { exit_code: 2, stderr }
  })
}

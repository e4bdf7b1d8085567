// The tests in this folder run the real main on a simulated machine. These are their helpers.
import server/scenarios
import ../main
import ../plain
import ../sizes { Count, Sizes }

// Its second line frees an id that holds nothing.
pub const bad_trace = "alloc a 8\nfree b\n"

// The disk starts empty, so each test writes the files that it names.
pub fn with_tool(scene: fn()) { scenarios.run(main.main, autostart: false, scene) }

// The lines of the pools' sections that quote the traces, as the plain planner has them.
fn plain_limits(
  sizes: Sizes,
  counts: [Count],
  sequences: [List<plain.Event>],
  startup_events: Size,
) -> List<Text> {
  var lines = List<Text>()
  for pool, count in counts {
    if count == 0 { continue }
    lines.push("{sizes.bytes[pool]}-byte pool, with {count - 1} instead of {count}:")
    var fewer = copy counts, has_shown_startup = false
    fewer[pool] -= 1
    for events in sequences {
      refusal = plain.first_refusal(fewer, events) else continue
      if refusal.at < startup_events and replace(edit has_shown_startup, true) { continue }
      lines.push("  refused at {events[refusal.at].quote}")
      if refusal.last_misses[pool] is some(miss) and miss != refusal.at {
        lines.push("    pool last found empty at {events[miss].quote}")
      }
    }
  }

  lines
}

// `startup_events` is how many events of each sequence are the startup's.
pub fn expect_plain_limits(
  report: Str,
  sizes: Sizes,
  sequences: [List<plain.Event>],
  startup_events: Size = 0,
) {
  printed = report.lines().filter(line => line.contains(" at ") or line.contains("instead of"))
  counts = plain.plan(sizes, sequences).counts
  expect printed.join("\n") == plain_limits(sizes, counts, sequences, startup_events).join("\n")
}

// What the tool should print for the trace's first mistake, by the plain parser.
pub fn plain_complaint(name: Str, text: [u8], sizes: Sizes) -> Text? {
  _ = plain.parse(name, text, sizes) catch mistake {
    return "poolplan: {name}:{mistake.line_number}: {mistake.problem.message}\n"
  }

  none
}

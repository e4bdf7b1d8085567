// The tests in this folder run the real main on a simulated machine. These are their helpers.
import server/scenarios
import ../main
import ../plain
import ../sizes { Count, Sizes }

const startup = "0.1 alloc screen 100\n0.2 alloc font 128\n0.3 alloc tag 8\n0.9 free font\n"
const flood = "# alarms\n6:00 alloc a 20\n6:01 alloc b 20\n6:02 alloc c 20\n6:03 free a\n"

pub fn with_tool(scene: fn()) {
  scenarios.run(
    main.main,
    autostart: false,
    files: [("startup", startup), ("flood", flood), ("bad", "alloc a 8\nfree b\n")],
    scene,
  )
}

// The parts of a report that are put together from each trace's own file, as the plain planner has
// them.
pub fn plain_limits(
  sizes: Sizes,
  counts: [Count],
  sequences: [List<plain.Event>],
  startup_events: Size = 0,
) -> List<Text> {
  var lines = List<Text>()
  for pool, count in counts {
    if count == 0 { continue }
    lines.push("{sizes.bytes[pool]}-byte pool, with {count - 1} instead of {count}:")
    var fewer = copy counts, has_shown_startup = false
    fewer[pool] -= 1
    for events in sequences {
      refusal = plain.first_refusal(fewer, events) else continue
      if refusal.at < startup_events and replace(edit has_shown_startup, true) { continue }
      lines.push("  refused at {events[refusal.at].quote}")
      if refusal.last_misses[pool] is some(miss) and miss != refusal.at {
        lines.push("    pool last found empty at {events[miss].quote}")
      }
    }
  }

  lines
}

pub fn plain_complaint(name: Str, text: [u8], sizes: Sizes) -> Text? {
  _ = plain.parse(name, text, sizes) catch mistake {
    return "poolplan: {name}:{mistake.line_number}: {mistake.problem.message}\n"
  }

  none
}

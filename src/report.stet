// Words the results for the engineer.
import parallel
import printf
import unicode
import ./floor
import ./margin { Margin }
import ./moments { LimitingMoment, limiting_moments }
import ./search { Plan }
import ./sequence { Trace }
import ./sizes { Count, Sizes }
import ./workload { Workload }

const margin_advice = """
  Put any safety margin in the largest pool. An extra block in a smaller
  one can change who borrows, and so cause a refusal.

  """

// Every sequence begins with the same startup, so only the first one's is reported.
fn repeats_startup(trace: Trace, sequence_index: Size) -> Bool {
  trace.is_startup and sequence_index > 0
}

fn trace_table(workload: Workload) -> Text {
  var rows: List<List<Text>> = [["trace", "requests", "never freed"]]
  for index, sequence in workload.sequences {
    for at, trace in sequence.traces {
      if repeats_startup(trace, index) { continue }
      plus = if sequence.is_joined(at) { "+ " } else { "" }
      rows.push([
        "{plus}{trace.name}",
        "{sequence.timeline.request_count(trace.first_event, trace.end_event)}",
        "{sequence.timeline.held_before(trace.end_event)}",
      ])
    }
  }

  unicode.format_table(rows, [:left, :right, :right])
}

fn count_table(sizes: Sizes, peaks: [Count], counts: [Count]) -> Text {
  var rows: List<List<Text>> = [["block size", "own peak", "recommended", "bytes"]]
  for pool, count in counts {
    bytes = sizes.pool_bytes(pool, count)
    rows.push(["{sizes.bytes[pool]}", "{peaks[pool]}", "{count}", "{bytes}"])
  }

  unicode.format_table(rows, [:right, :right, :right, :right])
}

fn totals(workload: Workload, peaks: [Count], plan: Plan) -> Text {
  bytes = workload.sizes.total_bytes(plan.counts)
  peak_bytes = workload.sizes.total_bytes(peaks)
  rows: List<List<Text>> = [
    ["bytes for own peaks", "{peak_bytes}"],
    ["bytes recommended", "{bytes}"],
    ["bytes saved", "{peak_bytes - bytes}"],
    ["lower bound in bytes", "{floor.lower_bound_bytes(workload)}"],
    ["candidates tried", "{plan.candidates_tried}"],
  ]
  unicode.format_table(rows, [:left, :right])
}

fn margin_section(sizes: Sizes, margin: Margin) -> Text {
  var rows: List<List<Text>> = [["block size", "blocks", "bytes"]]
  for pool, count in margin.counts {
    rows.push(["{sizes.bytes[pool]}", "{count}", "{sizes.pool_bytes(pool, count)}"])
  }

  blocks = margin.counts.sum(count => Int(count))
  rows.push(["total", "{blocks}", "{sizes.total_bytes(margin.counts)}"])
  "Recommended with a margin of {margin.percent}%:\n"
    + unicode.format_table(rows, [:right, :right, :right])
}

fn live_list(sizes: Sizes, live_requests: [Count]) -> Text {
  var items = List<Text>()
  for pool, live in live_requests {
    if live > 0 { items.push("{live} x {sizes.bytes[pool]}") }
  }

  if items.is_empty() { "none" } else { items.join(", ") }
}

fn moment_lines<E>(
  sizes: Sizes,
  moment: LimitingMoment,
  earlier: [Text],
  quote: fn(Size) -> Text fails E,
) -> Text {
  var lines: List<Text> = ["  refused at {quote(moment.refused_at)}"]
  if not earlier.is_empty() { lines.push("    after {earlier.join(" + ")}") }

  if moment.found_empty_at != moment.refused_at {
    lines.push("    pool last found empty at {quote(moment.found_empty_at)}")
  }

  lines.push("    live requests: {live_list(sizes, moment.live_requests)}")
  lines.map(line => "{printf.replace_control_chars(line)}\n").join("")
}

fn pool_limits<E>(
  workload: Workload,
  counts: [Count],
  pool: Size,
  found: [LimitingMoment?],
  quote: fn(Size, Size) -> Text fails E,
) -> Text {
  name = "{workload.sizes.bytes[pool]}-byte pool"
  if counts[pool] == 0 { return "{name} needs no blocks.\n" }

  var text = "{name}, with {counts[pool] - 1} instead of {counts[pool]}:\n"
  for index, sequence in workload.sequences {
    moment = found[index] else continue
    at = sequence.trace_at(moment.refused_at)
    if repeats_startup(sequence.traces[at], index) { continue }
    earlier = sequence.names_joined_before(at)
    text.add(
      moment_lines(workload.sizes, moment, earlier, event_index => quote(index, event_index))
    )
  }

  text
}

// `quote` is given the indexes of a sequence and of one of its events.
pub fn describe<E>(
  workload: Workload,
  plan: Plan,
  margin: Margin?,
  quote: fn(Size, Size) -> Text fails E,
) -> Text {
  peaks = workload.own_peaks()
  var sections: List<Text> = [
    trace_table(workload),
    count_table(workload.sizes, peaks, plan.counts),
    totals(workload, peaks, plan),
    if margin is some(added) { margin_section(workload.sizes, added) } else { margin_advice },
  ]
  by_sequence =
    parallel.map(workload.sequences, sequence => limiting_moments(plan.counts, sequence))
  for pool in 0..peaks.size {
    found = by_sequence.map(by_pool => by_pool[pool])
    sections.push(pool_limits(workload, plan.counts, pool, found, quote))
  }

  sections.join("\n")
}

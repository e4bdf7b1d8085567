// Words the results for the engineer.
import unicode
import ./search { Plan }
import ./sizes { Count, Sizes }
import ./workload { Workload }

// The blocks that are never freed are shown because the other traces may have to include them.
fn trace_table(workload: Workload) -> Text {
  var rows: List<List<Text>> = [["trace", "requests", "never freed"]]
  for trace in workload.traces {
    requests = trace.request_count()
    frees = trace.events.size - requests
    rows.push([trace.name, "{requests}", "{requests - frees}"])
  }

  unicode.format_table(rows, [:left, :right, :right])
}

fn count_table(sizes: Sizes, peaks: [Count], counts: [Count]) -> Text {
  var rows: List<List<Text>> = [["block size", "own peak", "recommended", "bytes"]]
  for pool, count in counts {
    bytes = sizes.pool_bytes(pool, count)
    rows.push(["{sizes.bytes[pool]}", "{peaks[pool]}", "{count}", "{bytes}"])
  }

  unicode.format_table(rows, [:right, :right, :right, :right])
}

fn totals(sizes: Sizes, peaks: [Count], plan: Plan) -> Text {
  bytes = sizes.total_bytes(plan.counts)
  peak_bytes = sizes.total_bytes(peaks)
  rows: List<List<Text>> = [
    ["bytes for own peaks", "{peak_bytes}"],
    ["bytes recommended", "{bytes}"],
    ["bytes saved", "{peak_bytes - bytes}"],
    ["candidates tried", "{plan.candidates_tried}"],
  ]
  unicode.format_table(rows, [:left, :right])
}

pub fn describe(workload: Workload, plan: Plan) -> Text {
  peaks = workload.own_peaks()
  sections = [
    trace_table(workload),
    count_table(workload.sizes, peaks, plan.counts),
    totals(workload.sizes, peaks, plan),
  ]
  sections.join("\n")
}

// Words the results for the engineer.
import unicode
import ./workload { Workload }

// The blocks that are never freed are shown because the other traces may have to include them.
fn trace_table(workload: Workload) -> Text {
  var rows: List<List<Text>> = [["trace", "requests", "never freed"]]
  for trace in workload.traces {
    requests = trace.request_count()
    frees = trace.events.size - requests
    rows.push([trace.name, "{requests}", "{requests - frees}"])
  }

  unicode.format_table(rows, [:left, :right, :right])
}

fn count_table(workload: Workload) -> Text {
  var rows: List<List<Text>> = [["block size", "own peak"]]
  for pool, peak in workload.own_peaks() { rows.push(["{workload.sizes.bytes[pool]}", "{peak}"]) }
  unicode.format_table(rows, [:right, :right])
}

pub fn describe(workload: Workload) -> Text { "{trace_table(workload)}\n{count_table(workload)}" }

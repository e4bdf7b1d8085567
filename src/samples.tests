// Builds the workloads that the tests share.
import ./model
import ./sizes { Sizes }
import ./trace { Trace }
import ./workload { Workload }

// A semicolon in a trace stands for a line break. The traces are named t1, t2 and so on.
pub fn workload_of(size_list: Str, texts: List<Text>) -> Workload {
  sizes = Sizes.parse(size_list)
  var traces = List<Trace>()
  for at, text in texts {
    traces.push(Trace.parse("t{at + 1}", text.replace(";", "\n").bytes, sizes))
  }

  Workload { sizes, traces }
}

fn line_text(line: model.Line) -> Text {
  match line {
    :alloc(id, bytes) => "alloc {id} {bytes}"
    :free(id) => "free {id}"
  }
}

// Writes the model's traces as text, and has the program read them.
pub fn model_workload(traces: [List<model.Line>]) -> Workload {
  size_list = model.block_sizes.map(size => "{size}").join(",")
  workload_of(size_list, traces.map(lines => lines.map(line_text).join("\n")))
}

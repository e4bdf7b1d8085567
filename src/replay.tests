import ./model
import ./samples { model_workload, workload_of }

test "a replay refuses the request that the model does" (
  steps: List<model.Step>,
  small_counts: [model.SmallCount; 4],
) {
  counts = small_counts.map(count => Count(count))
  lines = model.lines_of(steps)
  expect first_refusal(counts, model_workload([lines]).traces[0])
    == model.first_refusal(counts, lines)
}

test "each trace starts with every block free, and all have to be served" {
  traces = workload_of("8,16", ["alloc a 8; alloc b 8", "alloc a 16"]).traces
  expect serves_all([1, 1], traces)
  expect not serves_all([2, 0], traces) and not serves_all([0, 1], traces)
}

// This is why the search can't bisect. The extra block lets b take the middle block, which pushes c
// up to the large one that d needs.
test "one more block can cause a refusal" {
  text = "alloc a 8; alloc b 16; free a; alloc c 16; free b; alloc d 32"
  traces = workload_of("8,16,32", [text]).traces
  expect serves_all([0, 1, 1], traces) and not serves_all([1, 1, 1], traces)
}

import ./model
import ./samples { model_workload, workload_of }

test "counts that serve the sequences are never below the floor" (
  steps: [List<model.Step>; 2],
  small_counts: [model.SmallCount; 4],
) {
  counts = small_counts.map(count => Count(count))

  // Each sequence is cut off before its first refusal, so that the counts only just serve it.
  sequences = steps
    .map(sequence_steps => {
      lines = model.lines_of(sequence_steps)
      copy lines[..model.first_refusal(counts, lines) else lines.size]
    })
    .filter(lines => not lines.is_empty())

  expect lower_bound_bytes(model_workload(sequences)) <= model.total_bytes(counts)
  expect Floor.new(model_workload(sequences)).allows(counts)
}

test "large blocks make up for small ones, but not the other way round" {
  workload = workload_of("8,16,64", ["alloc a 64; alloc b 64", "alloc a 8; alloc b 16; alloc c 8"])
  expect ideal_counts(workload) == [1, 0, 2]
  expect lower_bound_bytes(workload) == 136
  expect Floor.new(workload).allows([0, 0, 3]) and not Floor.new(workload).allows([9, 9, 1])
}

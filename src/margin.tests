import ./model
import ./samples { displacing_text, model_workload, workload_of }

test "the percentage is rounded up to a whole block" {
  workload = workload_of("8", ["alloc a 8"])
  (bare, percent, count) = each((10, 10, 11), (11, 10, 13), (1, 1, 2), (100, 7, 107), (3, 100, 6))
  expect Margin.new([Count(bare)], percent, workload).counts == [Count(count)]
}

test "a pool with no blocks gets none, and a margin of 0 adds nothing" {
  workload = workload_of("8,64", ["alloc a 8"])
  expect Margin.new([1, 0], 100, workload).counts == [2, 0]
  expect Margin.new([1, 0], 0, workload).counts == [1, 0]
}

// Each c needs a spare block from one of the two larger pools, and the middle one's are cheaper.
test "where the percentage alone causes a refusal, the cheapest cure is added" {
  tenth: Count = each(1, 3, 10)
  workload = workload_of("8,16,32", [displacing_text(held: 100 * tenth, burst: 10 * tenth)])
  bare = [100 * tenth, 10 * tenth, 10 * tenth]
  expect replay.serves_all(bare, workload.sequences)
  expect not replay.serves_all([110 * tenth, 11 * tenth, 11 * tenth], workload.sequences)
  expect Margin.new(bare, 10, workload).counts == [110 * tenth, 19 * tenth, 11 * tenth]
}

fn model_minimums(bare: [Count], percent: Percent) -> List<Count> {
  bare.map(count => {
    var minimum = count
    while 100 * Int(minimum) < (100 + percent) * count { minimum += 1 }
    minimum
  })
}

// A plan's counts seldom refuse anything with a margin, so these are any counts at all.
test "by the model, a margin serves every sequence, and has no spare block beyond the percentage" (
  steps: [List<model.Step>; 3],
  small_counts: [model.SmallCount; 4],
  percent: Percent,
) {
  sequences = model.sequences_of(steps)
  bare = small_counts.map(count => Count(count))
  minimums = model_minimums(bare, percent)
  counts = Margin.new(bare, percent, model_workload(sequences)).counts
  expect model.serves_all(counts, sequences)
  if model.serves_all(minimums, sequences) { expect counts == minimums }
  for pool, count in counts { expect count >= minimums[pool] }
  expect model.spare_pools(counts, minimums, sequences) == []
}

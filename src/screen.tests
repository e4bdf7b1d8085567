import random
import ./model
import ./replay
import ./samples { model_workload, workload_of }

type CandidateCount = Int where 0 <= it <= 100

// The sizes cover no batch, part of one and several.
test "the screen passes exactly the candidates that real pools do" (
  steps: [List<model.Step>; 2],
  candidate_count: CandidateCount,
  seed: u64,
) {
  workload = model_workload(steps.map(trace_steps => model.lines_of(trace_steps)))
  peaks = workload.own_peaks()
  var rng = random.new(seed), candidates = List<List<Count>>()
  for _ in 0..candidate_count {
    candidates.push(peaks.map(peak => Count(rng.below(peak + 4))))
  }

  expect passes(candidates, workload.traces)
    == candidates.map(counts => replay.serves_all(counts, workload.traces))
}

test "a refusal stays in its own lane" {
  traces = workload_of("8,16", ["alloc a 8; alloc b 8; free a; free b; alloc c 16"]).traces
  odd_one = each(0..65)
  odd_one_passes = each(false, true)
  expected = List.filled_by(65, at => (at == odd_one) == odd_one_passes)
  candidates: List<List<Count>> = expected.map(is_served => [Count(is_served), 1])
  expect passes(candidates, traces) == expected
}

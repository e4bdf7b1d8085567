import random
import ./model
import ./plain
import ./samples { model_workload, phased_sample, workload_of }

// There may be more pools than a mask has bits.
test "a replay that skips stretches finds what a plain one does" (seed: u64, has_many_pools: Bool) {
  var rng = random.new(seed)
  pool_count = 1 + rng.below(if has_many_pools { 90 } else { 5 })
  sample = phased_sample(edit rng, pool_count)
  counts = samples.tight_counts(edit rng, sample.workload)
  for at, sequence in sample.workload.sequences {
    expected = plain.first_refusal(counts, sample.plain_sequences[at])
    expect first_refusal(counts, sequence)?.at == expected?.at
    if expected is some(found) {
      expect sequence.timeline.live_before(found.at) == found.live_requests
    }
  }
}

test "a loan still counts after a long calm" {
  calm = "alloc c 8; free c;".repeat(10)
  sequence = workload_of("8,16", ["alloc a 8; alloc b 8; free a; {calm} alloc d 16"]).sequences[0]
  expect first_refusal([1, 1], sequence)?.at == 23
}

test "a replay refuses the request that the model does" (
  steps: List<model.Step>,
  small_counts: [model.SmallCount; 4],
) {
  counts = small_counts.map(count => Count(count))
  [lines] = model.sequences_of([steps]) else return
  expect first_refusal(counts, model_workload([lines]).sequences[0])?.at
    == model.first_refusal(counts, lines)
}

test "each sequence starts with every block free, and all have to be served" {
  sequences = workload_of("8,16", ["alloc a 8; alloc b 8", "alloc a 16"]).sequences
  expect serves_all([1, 1], sequences)
  expect not serves_all([2, 0], sequences) and not serves_all([0, 1], sequences)
}

// This is why the search can't bisect. The extra block lets b take the middle block, which pushes c
// up to the large one that d needs.
test "one more block can cause a refusal" {
  text = "alloc a 8; alloc b 16; free a; alloc c 16; free b; alloc d 32"
  sequences = workload_of("8,16,32", [text]).sequences
  expect serves_all([0, 1, 1], sequences) and not serves_all([1, 1, 1], sequences)
}

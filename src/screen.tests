import random
import ./model
import ./plain
import ./replay
import ./samples { model_workload, workload_of }
import ./sequence { Sequence }

// Screens the whole of every sequence.
fn passes(candidates: [List<Count>], sequences: [Sequence]) -> List<Bool> {
  var verdicts = List<Bool>()
  for batch in candidates.chunks(128) {
    seen = sequences.map(sequence => {
      run(batch, sequence.timeline, Scope {
        event_count: sequence.timeline.event_count(),
        top: batch[0].size - 1,
      })
    })

    for lane in 0..batch.size {
      verdicts.push(seen.all(lanes => lanes[lane].refusal is none))
    }
  }

  verdicts
}

test "a whole scope finds every refusal, and no scope makes one up" (seed: u64) {
  set_time_limit(120s)
  var rng = random.new(seed)
  pool_count = 1 + rng.below(40)
  sample = samples.phased_sample(edit rng, pool_count)
  batch = List.filled_by(1 + rng.below(128), _ => samples.tight_counts(edit rng, sample.workload))
  events = sample.plain_sequences[0]
  expected = batch.map(counts => plain.first_refusal(counts, events) is none)
  expect passes(batch, sample.workload.sequences[..1]) == expected

  scope = Scope { event_count: rng.below(events.size + 1), top: rng.below(pool_count) }
  seen = run(batch, sample.workload.sequences[0].timeline, scope)
  for lane, serves in expected { expect not serves or seen[lane].refusal is none }
}

test "a pool may have more blocks than a lane can count" {
  requests = List.filled_by(33_000, id => "alloc {id} 8").join(";")
  sequences = workload_of("8,16", [requests], stretch_size: 40_000).sequences
  expect passes([[33_000, 0], [32_999, 0], [32_990, 10], [10, 32_989]], sequences)
    == [true, false, true, false]
}

type CandidateCount = Int where 0 <= it <= 100

// The sizes cover no batch, and each width of one.
test "the screen passes exactly the candidates that real pools do" (
  steps: [List<model.Step>; 2],
  candidate_count: CandidateCount,
  seed: u64,
) {
  workload = model_workload(model.sequences_of(steps))
  peaks = workload.own_peaks()
  var rng = random.new(seed), candidates = List<List<Count>>()
  for _ in 0..candidate_count {
    candidates.push(peaks.map(peak => Count(rng.below(peak + 4))))
  }

  expect passes(candidates, workload.sequences)
    == candidates.map(counts => replay.serves_all(counts, workload.sequences))
}

test "a refusal stays in its own lane" {
  sequences = workload_of("8,16", ["alloc a 8; alloc b 8; free a; free b; alloc c 16"]).sequences
  odd_one = each(0..65)
  odd_one_passes = each(false, true)
  expected = List.filled_by(65, at => (at == odd_one) == odd_one_passes)
  candidates: List<List<Count>> = expected.map(is_served => [Count(is_served), 1])
  expect passes(candidates, sequences) == expected
}

import random
import ./model
import ./plain
import ./samples { model_workload, workload_of }
import ./search

// The pools fill part of a vector, or more than one.
test "the moments are those that plain replays find" (seed: u64, has_many_pools: Bool) {
  var rng = random.new(seed)
  pool_count = 1 + rng.below(if has_many_pools { 50 } else { 5 })
  sample = samples.phased_sample(edit rng, pool_count)
  events = sample.plain_sequences[0]
  var counts = samples.tight_counts(edit rng, sample.workload).map(count => max(count, 1))
  while plain.first_refusal(counts, events) is not none { counts[pool_count - 1] += 1 }

  for pool, moment in limiting_moments(counts, sample.workload.sequences[0]) {
    expected = plain.first_refusal(without_blocks(counts, pool, 1), events)
    expect moment.map(found => (found.refused_at, some(found.found_empty_at), found.live_requests))
      == expected.map(found => (found.at, found.last_misses[pool], found.live_requests))
    expect replayed_moment(counts, pool, sample.workload.sequences[0].timeline) == moment
  }
}

test "each pool of a plan has a limiting moment, and it's the model's first refusal" (
  steps: [List<model.Step>; 2],
) {
  sequences = model.sequences_of(steps)
  workload = model_workload(sequences)
  counts = search.plan(workload).counts
  all_moments = workload.sequences.map(sequence => limiting_moments(counts, sequence))
  for pool, count in counts {
    if count == 0 { continue }
    var fewer = copy counts
    fewer[pool] = count - 1
    moments = all_moments.map(by_pool => by_pool[pool])
    expect moments.any(moment => moment is not none)
    for at, lines in sequences {
      expect moments[at]?.refused_at == model.first_refusal(fewer, lines)
      moment = moments[at] else continue
      for proper, live in moment.live_requests {
        expect live == model.live_requests(lines[..moment.refused_at], proper)
      }
    }
  }
}

test "a small pool can be limited by a large request that comes later" {
  text = "alloc a 8; alloc b 8; free b; alloc c 8; free a; alloc d 8; alloc e 64"
  expect limiting_moments([2, 1], workload_of("8,64", [text]).sequences[0])[0]
    == LimitingMoment { refused_at: 6, found_empty_at: 3, live_requests: [2, 0] }
}

test "a pool is also found empty by a smaller request on its way up" {
  sequence = workload_of("8,16,64", ["alloc a 8; alloc b 64"]).sequences[0]
  expect limiting_moments([0, 1, 1], sequence)[1]
    == LimitingMoment { refused_at: 1, found_empty_at: 0, live_requests: [1, 0, 0] }
}

test "the moments are found with as many pools as a lane can tell apart, and with more" {
  set_time_limit(120s)
  pool_count = each(most_pools, most_pools + 1)
  size_list = List.filled_by(pool_count, pool => "{pool + 1}").join(",")
  sequence = workload_of(size_list, ["alloc a 1; alloc b {pool_count}"]).sequences[0]
  var counts = List.filled(pool_count, Count(0))
  (counts[0], counts[pool_count - 1]) = (1, 1)

  found = limiting_moments(counts, sequence).filter_map(moment => moment)
  expect found.map(moment => (moment.refused_at, moment.found_empty_at)) == [(1, 0), (1, 1)]
}

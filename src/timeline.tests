import random
import ./plain
import ./samples { phased_sample }

// The pools fill part of a group of vector lanes, or several.
test "each stretch's summary is what its events add up to" (seed: u64) {
  var rng = random.new(seed)
  pool_count = 1 + rng.below(70)
  sample = phased_sample(edit rng, pool_count, phase_lines: 30)
  timeline = sample.workload.traces[0].timeline
  claim is_sound(timeline)
  events = sample.plain_traces[0]
  for pool in 0..pool_count {
    expect timeline.own_peaks()[pool] == plain.peak([events], pool, pool)
    expect timeline.peaks_upward[pool] == plain.peak([events], pool, pool_count)
  }
}

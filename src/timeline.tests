import random
import ./plain
import ./samples { phased_sample }

// Each slot is requested and released in turn, and the summaries are what the events add up to.
spec fn is_sound(timeline: Timeline) -> Bool {
  pools = range_list(0, timeline.peaks_upward.size)
  slot_pools = timeline.proper_pools
  first_slots = range_list(0, pools.size + 1).map(pool => Slot(slot_pools.count(own => own < pool)))
  if first_slots != timeline.first_slots or first_slots[pools.size] != slot_pools.size {
    return false
  }

  size = max(timeline.stretches[0].end, 1)
  if pools.is_empty() or not slot_pools.is_sorted() { return false }
  if timeline.stretches.size != timeline.codes.count().ceil_div(size) + 1 { return false }

  var live = List.filled(pools.size, Count(0)), peaks_upward = copy live
  var live_slots = List.filled(slot_pools.size.ceil_div(64), u64(0))
  for index, stretch in timeline.stretches {
    if stretch.live != live or stretch.live_slots != live_slots { return false }
    var peaks = copy live
    for at in index * size..min((index + 1) * size, timeline.codes.count()) {
      slot = slot_of(timeline.codes.at(at))
      pool = slot_pools.get(slot) else return false
      was_live = (live_slots[slot / 64] >> (slot % 64)) & 1 == 1
      if was_live != is_release(timeline.codes.at(at)) { return false }
      live_slots[slot / 64] ^= u64(1) << (slot % 64)
      if was_live { live[pool] -= 1 } else { live[pool] += 1 }
      peaks[pool] = max(peaks[pool], live[pool])
      var live_upward: Count = 0
      for lowest, count in reverse live {
        live_upward += count
        peaks_upward[lowest] = max(peaks_upward[lowest], live_upward)
      }
    }

    next = timeline.stretches.get(index + 1)?.later_peaks else peaks
    if stretch.peaks != peaks or next.size != pools.size { return false }
    if stretch.later_peaks != pools.map(pool => max(peaks[pool], next[pool])) { return false }
  }

  peaks_upward == timeline.peaks_upward
}

// The pools fill part of a group of vector lanes, or several.
test "each stretch's summary is what its events add up to" (seed: u64) {
  var rng = random.new(seed)
  pool_count = 1 + rng.below(70)
  sample = phased_sample(edit rng, pool_count, phase_lines: 30)
  timeline = sample.workload.sequences[0].timeline
  claim is_sound(timeline)
  events = sample.plain_sequences[0]
  for pool in 0..pool_count {
    expect timeline.own_peaks()[pool] == plain.peak([events], pool, pool)
    expect timeline.peaks_upward[pool] == plain.peak([events], pool, pool_count)
    expect timeline.pair_peaks[pool] == plain.peak([events], pool, pool + 1)
  }
}

// Finds the parts of a sequence that need a replay.
//
// While no pool has more live requests than blocks, and nobody holds a borrowed block, each request
// just gets a block from its proper pool. A shortage is a run of stretches where that may not be
// so.
part proofs/shortages

import ./codes { Code, is_piece, picked, slot_of }
import ./demand { Demand, live_requests_are_slots }
import ./rule {
  State, blocks_add_up, calm_step, has_enough, holders_after_event, holders_between, is_calm,
  is_orderly, just, serves, state_at, stays_orderly, suits,
}
import ./sizes { Count }
import ./timeline { Timeline }

// No pool below `lowest` runs out from the stretch `start` onward.
pub data Shortage { start: Size, lowest: Size }

// Returns the smallest pool whose peak is above its count.
pub fn first_short_pool(peaks: [Count], counts: [Count]) -> Size? {
  claim (result else 0) < max(peaks.size, 1) and (result else peaks.size) <= counts.size
  claim every pool in 0..(result else peaks.size) { peaks[pool] <= counts[pool] }

  for pool, peak in peaks {
    if peak > counts[pool] { return pool }
  }

  none
}

// Looks from the sequence's start, or from the stretch where the last shortage ended.
pub fn next_shortage(timeline: Timeline, from: Size, counts: [Count]) -> Shortage? {
  spec demand = timeline.demand()
  spec first = timeline.start_of(from)
  require from < timeline.stretches.size, counts.size == timeline.pool_count()
  claim match result {
    some(shortage) => from <= shortage.start < timeline.stretches.size - 1
      and first <= timeline.start_of(shortage.start)
      and shortage.lowest < counts.size
      and has_enough(counts, demand, counts.size, first, timeline.start_of(shortage.start))
      and has_enough(counts, demand, shortage.lowest, first, demand.codes.size)
    none => has_enough(counts, demand, counts.size, first, demand.codes.size)
  }

  lowest = try first_short_pool(timeline.stretches[from].later_peaks, counts)
  for start in from..timeline.stretches.size - 1 {
    invariant has_enough(counts, demand, counts.size, first, timeline.start_of(start))

    if first_short_pool(timeline.stretches[start].peaks, counts) is not none {
      return Shortage { start, lowest }
    }
  }

  none
}

// What a replay can do as it reaches a stretch.
pub type Outlook =
  | carry_on
  | skip    // to the next shortage, since nobody holds a borrowed block
  | finish  // since no request from here on will find its pool empty

// Whether some pool has more live requests than blocks in this stretch.
pub fn is_short(timeline: Timeline, stretch: Size, counts: [Count]) -> Bool {
  stretch < timeline.stretches.size - 1
    and first_short_pool(timeline.stretches[stretch].peaks, counts) is not none
}

// It's told how many blocks each pool has free, and how many of its own requests have borrowed.
pub fn Shortage.outlook(
  self,
  timeline: Timeline,
  stretch: Size,
  counts: [Count],
  free: [Count],
  borrowers: [Count],
) -> Outlook {
  spec demand = timeline.demand()
  spec moment = timeline.start_of(stretch)
  require stretch < timeline.stretches.size, counts.size == timeline.pool_count()
  require free.size == counts.size, borrowers.size == counts.size
  claim match result {
    :carry_on => stretch < timeline.stretches.size - 1
    :skip => every pool in @lowest..counts.size { borrowers[pool] == 0 }
    :finish => moment == demand.codes.size or every pool in @lowest..counts.size {
      demand.peak(pool, moment, demand.codes.size)
        <= free[pool] + demand.live(pool, moment) - borrowers[pool]
    }
  }

  if stretch == timeline.stretches.size - 1 { return :finish }
  if borrowers[@lowest..].all(count => count == 0) { return :skip }

  // A loan can outlast the sequence. It no longer matters once the lender can do without that
  // block.
  next = timeline.stretches[stretch]
  for pool in @lowest..counts.size {
    not_lent = Int(free[pool]) + next.live[pool] - borrowers[pool]
    if next.later_peaks[pool] > min(not_lent, counts[pool]) { return :carry_on }
  }

  :finish
}

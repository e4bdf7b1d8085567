// Finds the parts of a trace that need a replay.
//
// While no pool has more live requests than blocks, and nobody holds a borrowed block, each request
// just gets a block from its proper pool. A shortage is a run of stretches where that may not be
// so.
import ./sizes { Count }
import ./timeline { Timeline }

// No pool below `lowest` runs out from the stretch `start` onward.
pub data Shortage { start: Size, lowest: Size }

// Returns the smallest pool whose peak is above its count.
pub fn first_short_pool(peaks: [Count], counts: [Count]) -> Size? {
  for pool, peak in peaks {
    if peak > counts[pool] { return pool }
  }

  none
}

// Looks from the trace's start, or from the stretch where the last shortage was over.
pub fn next_shortage(timeline: Timeline, from: Size, counts: [Count]) -> Shortage? {
  later = timeline.stretches[from..timeline.stretches.size - 1]
  lowest = try first_short_pool((try later.first()).later_peaks, counts)
  gap = try later.find_where(stretch => first_short_pool(stretch.peaks, counts) is not none)
  Shortage { start: from + gap, lowest }
}

// Whether a replay that has reached this stretch can skip to the next shortage. It's told how many
// blocks a pool has free, and how many of the pool's own requests have borrowed.
pub fn Shortage.is_over(
  self,
  timeline: Timeline,
  stretch: Size,
  counts: [Count],
  free: fn(Size) -> Count,
  borrowers: fn(Size) -> Count,
) -> Bool {
  if stretch == timeline.stretches.size - 1 { return true }
  next = timeline.stretches[stretch]
  if first_short_pool(next.peaks, counts) is not none { return false }

  // A loan can outlast the trace. It no longer matters once the lender can do without that block.
  var has_loans = false, may_run_out = false
  for pool in @lowest..counts.size {
    borrowed = borrowers(pool)
    not_lent = Int(free(pool)) + next.live[pool] - borrowed
    has_loans |= borrowed > 0
    may_run_out |= next.later_peaks[pool] > not_lent
  }

  not (has_loans and may_run_out)
}

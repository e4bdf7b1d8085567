// The order in which one descent of the search tries things.
//
// It trims one pool at a time until none can spare a block. The largest save most, so they go
// first. That gets stuck where a pool could only shrink if another grew, so it then tries such
// trades from each pool in turn, and trims again after any that works. It ends after a round with
// no trade.
//
// There's a limit on its trades too. Where only the smallest ones work, a long trace would take
// thousands of them, and so minutes. A descent that reaches the limit does the trims that follow
// its last trade, and stops.
//
// A fine descent tries cuts down to one block. A rough one skips the small cuts, and has a second
// kind of trade, so it needs far fewer steps.
import ./sizes { Count, bytes_after_change, is_at_least, without_blocks }
import ./workload { Workload, bytes_of }

// A descent may make one trade for each pool, and this many more. Nearly all end before that.
const extra_trades = 8

// A rough descent's smallest cut is about this many bytes, unless a pool has fewer.
pub type Grain = fine | rough(bytes: i128)

// Trims come before trades.
pub data Step {
  grain: Grain,
  trims_left: Size,  // the pools that are still to be trimmed in this round
  has_shrunk: Bool = false,
  trades_left: Size,  // the pools that are still to be traded from in this round
  has_traded: Bool = false,
  trade_budget: Size,  // how many more trades the whole descent may make
}

pub fn Step.first(pool_count: Size, grain: Grain) -> Step {
  Step {
    grain,
    trims_left: pool_count,
    trades_left: pool_count,
    trade_budget: pool_count + extra_trades,
  }
}

// Begins a fine descent that has no pool to trade from, so it ends once its trims do.
pub fn Step.first_of_trims_only(pool_count: Size) -> Step {
  Step { ..Step.first(pool_count, :fine), trades_left: 0 }
}

pub fn Step.is_trim(self) -> Bool { @trims_left > 0 }

// If this is true, the descent stops without taking this step.
pub fn Step.is_out_of_trades(self) -> Bool { not @is_trim() and @trade_budget == 0 }

// The pool that this step takes blocks from.
pub fn Step.donor(self) -> Size {
  if @is_trim() { @trims_left - 1 } else { @trades_left - 1 }
}

pub fn Step.after_success(self, pool_count: Size) -> Step {
  if @is_trim() { return Step { ..self, has_shrunk: true } }
  Step {
    ..self,
    trims_left: pool_count,
    trades_left: @trades_left - 1,
    has_traded: true,
    trade_budget: @trade_budget - 1,
  }
}

// Returns none when the descent is over.
pub fn Step.after_failure(self, pool_count: Size) -> Step? {
  if @trims_left == 1 and @has_shrunk {
    return Step { ..self, trims_left: pool_count, has_shrunk: false }
  }

  var next = self
  if @is_trim() { next.trims_left -= 1 } else { next.trades_left -= 1 }
  if next.trims_left > 0 or next.trades_left > 0 { return next }
  if @has_traded {
    Step { grain: @grain, trims_left: 0, trades_left: pool_count, trade_budget: @trade_budget }
  } else {
    none
  }
}

// In order of preference. None takes the donor below its minimum.
pub fn Step.candidates(
  self,
  counts: [Count],
  minimums: [Count],
  workload: Workload,
) -> List<List<Count>> {
  require counts.size == workload.sizes.pool_count()
  claim every candidate in result { is_cheaper(candidate, counts, workload) }
  claim if is_at_least(counts, minimums) {
    every candidate in result { is_at_least(candidate, minimums) }
  }

  claim if @is_trim() and @grain is :fine and counts[@donor()] > minimums[@donor()] {
    tries_one_fewer(result, counts, @donor())
  }

  donor = @donor()
  most = counts[donor] - minimums[donor]
  least = match @grain {
    :fine => Count(1)
    :rough(bytes) => Count(min(bytes / workload.sizes.bytes[donor], most))
  }

  if @is_trim() {
    trims(counts, donor, least, most, workload)
  } else {
    trades(counts, donor, least, most, @grain, workload)
  }
}

// Returns the numbers of blocks to try taking from a pool: all of them, then a third fewer each
// time, down to `least` or 1.
fn cuts(least: Count, count: Count) -> List<Count> {
  claim every cut in result { 1 <= cut <= count }
  claim count == 0 or least > 1 or result.last() == 1

  var found = List<Count>(), cut = count
  while cut >= max(least, 1) {
    found.push(cut)
    cut -= max(cut / 3, 1)
  }

  found
}

fn trims(
  counts: [Count],
  pool: Size,
  least: Count,
  most: Count,
  workload: Workload,
) -> List<List<Count>> {
  require pool < counts.size, counts.size == workload.sizes.pool_count(), most <= counts[pool]
  claim every candidate in result { is_cheaper(candidate, counts, workload) }
  claim every candidate in result { cuts_at_most(candidate, counts, pool, most) }
  claim most == 0 or least > 1 or tries_one_fewer(result, counts, pool)

  cuts(least, most).map(cut => without_blocks(counts, pool, cut))
}

// Each candidate takes blocks from the donor, and gives another pool as many as it can while still
// saving a byte. That gives the trade its best chance, and trimming takes back what wasn't needed.
//
// But extra blocks can cause a refusal. A fine descent then gets on only by its smallest trades,
// where there's no room for any. So a rough one first tries giving just as many blocks as it takes.
fn trades(
  counts: [Count],
  donor: Size,
  least: Count,
  most: Count,
  grain: Grain,
  workload: Workload,
) -> List<List<Count>> {
  require donor < counts.size, counts.size == workload.sizes.pool_count(), most <= counts[donor]
  claim every candidate in result { is_cheaper(candidate, counts, workload) }
  claim every candidate in result { cuts_at_most(candidate, counts, donor, most) }

  most_useful = workload.most_live_requests()
  var candidates = List<List<Count>>()
  for cut in cuts(least, most) {
    // The cut saves one byte more than the budget.
    proof bytes_after_change(workload.sizes, counts, donor, counts[donor] - cut)
    budget = workload.sizes.pool_bytes(donor, cut) - 1
    for receiver, block_size in workload.sizes.bytes {
      invariant every candidate in candidates { is_cheaper(candidate, counts, workload) }

      grown = Count(min(counts[receiver] + budget / block_size, most_useful))
      if receiver == donor or grown <= counts[receiver] { continue }
      var candidate = without_blocks(counts, donor, cut)
      if grain is :rough(_) and cut < grown - counts[receiver] {
        var block_for_block = copy candidate
        proof bytes_after_change(workload.sizes, candidate, receiver, counts[receiver] + cut)
        block_for_block[receiver] += cut
        candidates.push(block_for_block)
      }

      proof bytes_after_change(workload.sizes, candidate, receiver, grown)
      candidate[receiver] = grown
      candidates.push(candidate)
    }
  }

  candidates
}

pub spec fn is_cheaper(candidate: [Count], counts: [Count], workload: Workload) -> Bool {
  candidate.size == counts.size and bytes_of(candidate, workload) < bytes_of(counts, workload)
}

// Only the donor loses blocks, and no more than `most`.
spec fn cuts_at_most(candidate: [Count], counts: [Count], donor: Size, most: Count) -> Bool {
  candidate.size == counts.size and every pool, count in counts {
    candidate[pool] >= count - if pool == donor { most } else { 0 }
  }
}

spec fn tries_one_fewer(candidates: [List<Count>], counts: [Count], pool: Size) -> Bool {
  pool < counts.size
    and (counts[pool] == 0
      or (candidates.size > 0
        and candidates[candidates.size - 1] == counts.with_item_at(pool, counts[pool] - 1)))
}

part of floor

proof fn blocks_add_up_from(counts: [Count], demand: Demand, pool: Int, moment: Int) {
  spec state = state_at(counts, demand, moment)

  require suits(counts, demand), 0 <= moment <= demand.codes.size, 0 <= pool < counts.size
  decreases moment

  claim state.free[pool..].sum() + state.held(state.upward(0), state.upward(pool))
    == counts[pool..].sum()

  if moment == 0 {
    holders_between(state, state.upward(0), state.upward(pool), 0, state.sources.size)
  } else {
    blocks_add_up_from(counts, demand, pool, moment - 1)
    stays_orderly(counts, demand, moment - 1)
    before = state_at(counts, demand, moment - 1)
    holders_after_event(
      before,
      demand.codes[moment - 1],
      state.upward(0),
      state.upward(pool),
      state.sources.size,
    )
  }
}

proof fn live_slots_hold_blocks(state: State, demand: Demand, pool: Int, moment: Int, end: Int) {
  require is_orderly(state, demand, moment), not state.has_refused, end <= state.sources.size
  decreases end
  claim demand.live_slots(pool, demand.pool_count, moment, end)
    <= state.holders(state.upward(0), state.upward(pool), end)

  if end > 0 { live_slots_hold_blocks(state, demand, pool, moment, end - 1) }
}

proof fn peak_fits(counts: [Count], demand: Demand, pool: Int, moment: Int) {
  require suits(counts, demand),
    serves(counts, demand),
    0 <= moment <= demand.codes.size,
    0 <= pool < counts.size
  decreases moment
  claim demand.peak_in(pool, demand.pool_count, 0, moment) <= counts[pool..].sum()

  if moment > 0 { peak_fits(counts, demand, pool, moment - 1) }
  refusal_lasts(state_at(counts, demand, 0), demand.codes, moment, demand.codes.size)
  stays_orderly(counts, demand, moment)
  blocks_add_up_from(counts, demand, pool, moment)
  live_requests_are_slots(demand, pool, demand.pool_count, moment)
  live_slots_hold_blocks(
    state_at(counts, demand, moment),
    demand,
    pool,
    moment,
    demand.proper_pools.size,
  )
}

proof fn floor_holds(counts: [Count], peaks_upward: [Count], workload: Workload) {
  require workload.is_served_by(counts), workload.reaches(peaks_upward)
  claim every pool, peak in peaks_upward { peak <= counts[pool..].sum() } by {
    prove every sequence in workload.sequences {
      sequence.demand().peak_upward(pool) <= counts[pool..].sum()
    } by {
      peak_fits(counts, sequence.demand(), pool, sequence.demand().codes.size)
    }
  }
}

// The blocks from `end` upward that are beyond the floor cost more than they save below it.
proof fn surplus_costs_more(
  counts: [Count],
  ideal: [Count],
  peaks_upward: [Count],
  sizes: Sizes,
  end: Int,
) {
  spec surplus = counts[end..].sum() - (peaks_upward.get(end) else 0)

  require 0 <= end <= counts.size, counts.size == ideal.size
  require counts.size == peaks_upward.size, counts.size == sizes.bytes.size
  require every pool, peak in peaks_upward {
    peak <= counts[pool..].sum() and ideal[pool] == peak - (peaks_upward.get(pool + 1) else 0)
  }

  decreases end

  claim sizes.exact_bytes(ideal[..end])
    <= sizes.exact_bytes(counts[..end]) + (sizes.bytes.get(end - 1) else 0) * surplus

  if end == 0 { return }
  surplus_costs_more(counts, ideal, peaks_upward, sizes, end - 1)
  earlier = counts[end - 1..].sum() - peaks_upward[end - 1]
  prove (sizes.bytes.get(end - 2) else 0) * earlier <= sizes.bytes[end - 1] * earlier
}

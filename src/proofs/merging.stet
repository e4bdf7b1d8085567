part of merging

pub proof fn merging_keeps_turns(demand: Demand, top: u32) {
  require demand.is_valid()
  claim merged_demand(demand, top).is_valid()
}

pub proof fn merged_live(demand: Demand, top: u32, pool: Int, moment: Int) {
  spec high = if pool < top { pool + 1 } else { demand.pool_count }

  require demand.is_valid(), 0 <= pool <= top
  decreases moment

  claim merged_demand(demand, top).live(pool, moment) == demand.live_in(pool, high, moment)
  claim merged_demand(demand, top).peak(pool, 0, moment) == demand.peak_in(pool, high, 0, moment)

  if moment > 0 { merged_live(demand, top, pool, moment - 1) }
}

proof fn live_splits(demand: Demand, low: Int, high: Int, moment: Int) {
  decreases moment
  claim demand.live_in(low, high, moment)
    == if low < high {
      demand.live(low, moment) + demand.live_in(low + 1, high, moment)
    } else {
      0
    }

  if moment > 0 { live_splits(demand, low, high, moment - 1) }
}

pub proof fn live_adds_up(counts: [Count], demand: Demand, low: Int, moment: Int) {
  require 0 <= low <= counts.size,
    every pool, count in counts { demand.live(pool, moment) <= count }
  decreases counts.size - low
  claim demand.live_in(low, counts.size, moment) <= counts[low..].sum()
  claim if every pool, count in counts { demand.live(pool, moment) == count } {
    demand.live_in(low, counts.size, moment) == counts[low..].sum()
  }

  live_splits(demand, low, counts.size, moment)
  if low < counts.size { live_adds_up(counts, demand, low + 1, moment) }
}

// Pools that each have enough still do once they're merged.
pub proof fn merger_has_enough(
  merged: [Count],
  counts: [Count],
  demand: Demand,
  top: u32,
  lowest: Int,
  first: Int,
  last: Int,
) {
  require suits(counts, demand),
    is_merger(merged, counts, top),
    lowest <= top or lowest == counts.size
  require has_enough(counts, demand, lowest, first, last)
  claim has_enough(merged, merged_demand(demand, top), min(lowest, top + 1), first, last)

  prove every pool, count in merged {
    every moment in first + 1..last + 1 {
      pool >= lowest or merged_demand(demand, top).live(pool, moment) <= count
    }
  } by {
    if pool == top { live_adds_up(counts, demand, top, moment) }
  }
}

spec fn merges(merged: State, state: State, top: Int) -> Bool {
  0 <= top < state.free.size
    and not merged.has_refused
    and merged.free.size == top + 1
    and merged.free[top] == state.free[top..].sum()
    and (every pool in 0..top { merged.free[pool] == state.free[pool] })
    and merged.sources.size == state.sources.size
    and every slot, source in merged.sources { source == min(state.sources[slot], top) }
}

proof fn stays_merged(merged: [Count], counts: [Count], demand: Demand, top: u32, moment: Int) {
  spec state = state_at(counts, demand, moment)

  require suits(counts, demand), is_merger(merged, counts, top), 0 <= moment <= demand.codes.size
  decreases moment

  claim state.has_refused
    or merges(state_at(merged, merged_demand(demand, top), moment), state, top)

  if moment == 0 or state.has_refused { return }
  stays_merged(merged, counts, demand, top, moment - 1)
  stays_orderly(counts, demand, moment - 1)
  merged_before = state_at(merged, merged_demand(demand, top), moment - 1)
  event_stays_merged(
    merged_before,
    state_at(counts, demand, moment - 1),
    top,
    demand.codes[moment - 1],
  )
}

proof fn event_stays_merged(merged: State, state: State, top: u32, code: Code) {
  require merges(merged, state, top),
    not state.after_event(code).has_refused,
    every free in state.free { free >= 0 }
  require merged.proper_pools.size == state.proper_pools.size
  require every slot, own in merged.proper_pools { own == min(state.proper_pools[slot], top) }
  claim merges(merged.after_event(code), state.after_event(code), top)

  own = state.proper_pools[slot_of(code)]
  if is_release(code) {
    sum_changes(state.free, top, state.sources[slot_of(code)], 1)
  } else {
    lender = next_free(state.free, own)
    prove lender >= 0 and merged.free[min(lender, top)] > 0
    prove next_free(merged.free, min(own, top)) == min(lender, top)
  }
}

proof fn sum_changes(free: [Int], top: Int, pool: Int, change: Int) {
  require 0 <= top < free.size, 0 <= pool < free.size
  claim free.with_item_at(pool, free[pool] + change)[top..].sum()
    == free[top..].sum() + if pool >= top { change } else { 0 }
}

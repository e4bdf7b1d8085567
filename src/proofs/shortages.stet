// Why it's safe to skip a stretch or a pool, even while a loan is out.
part of shortages

// The state is the true one at this moment, except that it leaves out the pools below `lowest`.
// Those hold no loans, and won't run out.
pub spec fn tracks(
  state: State,
  counts: [Count],
  demand: Demand,
  lowest: Int,
  moment: Int,
) -> Bool {
  suits(counts, demand)
    and 0 <= moment <= demand.codes.size
    and has_enough(counts, demand, lowest, moment, demand.codes.size)
    and state.agrees_with(state_at(counts, demand, moment), lowest)
    and (state.has_refused or is_calm(counts, demand, lowest, moment))
}

proof fn event_keeps_track(state: State, counts: [Count], demand: Demand, lowest: Int, at: Int) {
  spec code = demand.code(at)
  spec next = if demand.proper_pool(slot_of(code)) < lowest {
    state
  } else {
    state.after_event(code)
  }

  require tracks(state, counts, demand, lowest, at), at < demand.codes.size

  claim tracks(next, counts, demand, lowest, at + 1)

  if not state.has_refused { calm_step(counts, demand, lowest, at) }
}

// A piece that has just the events of the pools from `lowest` upward is as good as all of them.
pub proof fn piece_keeps_track(
  state: State,
  counts: [Count],
  demand: Demand,
  lowest: Int,
  piece: [Code],
  start: Int,
  end: Int,
  least: Int,
) {
  require tracks(state, counts, demand, lowest, start),
    is_piece(piece, demand.codes, start, end, least)
  require every slot, own in demand.proper_pools { (own >= lowest) == (2 * slot >= least) },
    least % 2 == 0
  claim every at in start..end + 1 {
    tracks(state.after(piece, picked(demand.codes, start, at, least)), counts, demand, lowest, at)
  }

  prove every at in start..end + 1 {
    tracks(state.after(piece, picked(demand.codes, start, at, least)), counts, demand, lowest, at)
  } by {
    if at > start {
      event_keeps_track(
        state.after(piece, picked(demand.codes, start, at - 1, least)),
        counts,
        demand,
        lowest,
        at - 1,
      )
    }
  }
}

// The pools in `lowest..end` are as they truly are at this moment, and the rest are all free.
pub spec fn is_restored(
  state: State,
  counts: [Count],
  demand: Demand,
  moment: Int,
  lowest: Int,
  end: Int,
) -> Bool {
  truth = state_at(counts, demand, moment)
  state.has_shape_of(truth)
    and not state.has_refused
    and (every pool, free in state.free {
      free == if lowest <= pool < end { truth.free[pool] } else { Int(counts[pool]) }
    })
    and every slot, own in demand.proper_pools {
      state.sources[slot] == if lowest <= own < end { truth.sources[slot] } else { rule.nowhere }
    }
}

// While nobody borrows, a pool's state comes from making its live requests again.
pub proof fn pool_is_restored(
  state: State,
  requests: [Code],
  counts: [Count],
  demand: Demand,
  moment: Int,
  lowest: Int,
  pool: Int,
) {
  require suits(counts, demand), 0 <= moment <= demand.codes.size, 0 <= lowest <= pool < counts.size
  require is_calm(counts, demand, counts.size, moment), demand.lists_live(requests, pool, moment)
  require is_restored(state, counts, demand, moment, lowest, pool)
  claim is_restored(state.after(requests, requests.size), counts, demand, moment, lowest, pool + 1)
  claim every count in 0..requests.size + 1 { not state.after(requests, count).has_refused } by {
    rule.refusal_lasts(state, requests, count, requests.size)
  }

  stays_orderly(counts, demand, moment)
  live_requests_are_slots(demand, pool, pool + 1, moment)
  requests_fit(state, requests, demand, moment, pool, demand.proper_pools.size)
}

proof fn requests_fit(
  state: State,
  requests: [Code],
  demand: Demand,
  moment: Int,
  pool: Int,
  end: Int,
) {
  spec count = demand.live_slots(pool, pool + 1, moment, end)
  spec next = state.after(requests, count)

  require state.proper_pools == demand.proper_pools, state.sources.size == demand.proper_pools.size
  require not state.has_refused, 0 <= pool < state.free.size, 0 <= end <= state.sources.size
  require demand.lists_live(requests, pool, moment), requests.size <= state.free[pool]
  decreases end

  claim not next.has_refused
    and next.free == state.free.with_item_at(pool, state.free[pool] - count)
  claim every slot, own in demand.proper_pools {
    next.sources[slot]
      == if slot < end and own == pool and demand.is_live(slot, moment) {
        pool
      } else {
        state.sources[slot]
      }
  }

  if end > 0 { requests_fit(state, requests, demand, moment, pool, end - 1) }
}

// Once every loan is repaid, it's as if there had been none.
pub proof fn calm_again(state: State, counts: [Count], demand: Demand, lowest: Int, moment: Int) {
  require tracks(state, counts, demand, lowest, moment), not state.has_refused
  require every pool in lowest..counts.size { state.borrowers(pool) == 0 }
  claim is_calm(counts, demand, counts.size, moment)

  truth = state_at(counts, demand, moment)
  stays_orderly(counts, demand, moment)
  prove every slot, own in demand.proper_pools { truth.sources[slot] <= own } by {
    holders_between(state, just(own), state.upward(own + 1), 0, state.sources.size)
  }

  prove every pool, count in counts { truth.free[pool] == count - demand.live(pool, moment) } by {
    blocks_add_up(counts, demand, moment, pool)
    live_requests_are_slots(demand, pool, pool + 1, moment)
  }
}

// The blocks that a pool hasn't lent are enough for all of its own requests from `first` onward.
pub spec fn can_do_without(
  state: State,
  demand: Demand,
  pool: Int,
  first: Int,
  moment: Int,
) -> Bool {
  require 0 <= pool < state.free.size

  demand.peak(pool, first, demand.codes.size)
    <= state.free[pool] + demand.live(pool, moment) - state.borrowers(pool)
}

pub proof fn loans_are_harmless(
  state: State,
  counts: [Count],
  demand: Demand,
  lowest: Int,
  moment: Int,
) {
  require tracks(state, counts, demand, lowest, moment), not state.has_refused, lowest >= 0
  require every pool in lowest..counts.size { can_do_without(state, demand, pool, moment, moment) }
  claim serves(counts, demand)

  truth = state_at(counts, demand, moment)
  prove every pool in lowest..counts.size { can_do_without(truth, demand, pool, moment, moment) }

  nobody_borrows_again(counts, demand, lowest, moment, demand.codes.size)
}

proof fn nobody_borrows_again(counts: [Count], demand: Demand, lowest: Int, first: Int, last: Int) {
  require suits(counts, demand), 0 <= first <= last <= demand.codes.size, lowest >= 0
  require is_calm(counts, demand, lowest, first),
    has_enough(counts, demand, lowest, first, demand.codes.size)
  require every pool in lowest..counts.size {
    can_do_without(state_at(counts, demand, first), demand, pool, first, first)
  }

  decreases last
  claim is_calm(counts, demand, lowest, last)
  claim every pool in lowest..counts.size {
    can_do_without(state_at(counts, demand, last), demand, pool, first, last)
  }

  if first == last { return }
  nobody_borrows_again(counts, demand, lowest, first, last - 1)
  stays_orderly(counts, demand, last - 1)
  calm_step(counts, demand, lowest, last - 1)
  before = state_at(counts, demand, last - 1)
  code = demand.codes[last - 1]
  own = demand.proper_pool(slot_of(code))
  prove demand.live(own, last) <= demand.peak(own, first, demand.codes.size)
  prove every pool in lowest..counts.size {
    can_do_without(before.after_event(code), demand, pool, first, last)
  } by {
    holders_after_event(before, code, just(pool), before.upward(pool + 1), before.sources.size)
  }
}

// A pool that has its own peak, as do all smaller ones, has no use for more.
pub proof fn spare_blocks_are_idle(counts: [Count], others: [Count], demand: Demand, lowest: Int) {
  require suits(counts, demand), others.size == counts.size
  require every pool, count in counts {
    if pool < lowest {
      min(count, others[pool]) >= demand.own_peak(pool)
    } else {
      count == others[pool]
    }
  }

  claim serves(counts, demand) == serves(others, demand)

  both_keep_track(counts, others, demand, lowest, demand.codes.size)
}

proof fn both_keep_track(
  counts: [Count],
  others: [Count],
  demand: Demand,
  lowest: Int,
  moment: Int,
) {
  require 0 <= moment <= demand.codes.size
  require tracks(state_at(counts, demand, 0), counts, demand, lowest, 0)
  require tracks(state_at(counts, demand, 0), others, demand, lowest, 0)
  decreases moment
  claim tracks(state_at(counts, demand, moment), counts, demand, lowest, moment)
  claim tracks(state_at(counts, demand, moment), others, demand, lowest, moment)

  if moment == 0 { return }
  both_keep_track(counts, others, demand, lowest, moment - 1)
  event_keeps_track(state_at(counts, demand, moment - 1), counts, demand, lowest, moment - 1)
}

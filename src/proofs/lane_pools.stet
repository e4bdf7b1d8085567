part of lane_pools

// All that decides what the lanes do next.
spec data Lanes<n> {
  at_hand: List<[i16; n]>,
  reserves: List<[Count; n]>,
  holders: List<Holder>,
  hops: List<[i16; n]>,
  spare_loans: List<u32>,
  refused: [i16; n],
  drift: Int,  // the events since the last restock
}

spec fn LanePools.lanes(self) -> Lanes<n> {
  Lanes<n> {
    at_hand: @at_hand,
    reserves: @reserves,
    holders: @holders,
    hops: @hops,
    spare_loans: @spare_loans,
    refused: @refused,
    drift: @events_since_restock,
  }
}

// This is true of the lanes that have refused a request too, so that they can't mislead the others.
spec fn Lanes.is_sound(self) -> Bool {
  @are_in_range() and @loans_are_distinct() and @loans_are_real()
}

spec fn Lanes.are_in_range(self) -> Bool {
  @reserves.size <= most_pools
    and @at_hand.size == @reserves.size + window
    and 0 <= @drift <= stock
    and (every lane in 0..n { -1 <= @refused[lane] <= 0 })
    and every pool, free in @at_hand {
      every lane in 0..n {
        0 <= free[lane] <= if pool < @reserves.size { stock + @drift } else { 0 }
      }
    }
}

spec fn Lanes.loans_are_distinct(self) -> Bool {
  @hops.size > 0
    and (every slot, holder in @holders {
      every other in 0..slot { holder.loan == 0 or holder.loan != @holders[other].loan }
    })
    and every at, loan in @spare_loans {
      0 < loan < @hops.size
        and (every holder in @holders { holder.loan != loan })
        and every other in 0..at { @spare_loans[other] != loan }
    }
}

// In a lane that found no block, the hops lead to `reach`, where nothing is repaid.
spec fn Lanes.loans_are_real(self) -> Bool {
  every holder in @holders {
    holder.pool < @reserves.size
      and holder.loan < @hops.size
      and (holder.loan == 0
        or (holder.pool <= holder.reach
          and (holder.reach - holder.pool) % window == 0
          and every lane in 0..n {
            lender = Int(holder.pool) + @hops[holder.loan][lane]
            lender == holder.reach or holder.pool <= lender < min(@reserves.size, holder.reach)
          }))
  }
}

spec fn Lanes.mirrors(self, lane: Int, state: State) -> Bool {
  opaque

  claim if result { 0 <= lane < n and state.has_refused == (@refused[lane] < 0) }

  if not (0 <= lane < n) or state.has_refused != (@refused[lane] < 0) { return false }
  state.has_refused or (@mirror_free(lane, state) and @mirror_sources(lane, state))
}

spec fn Lanes.mirror_free(self, lane: Int, state: State) -> Bool {
  require 0 <= lane < n

  state.free.size == @reserves.size
    and @reserves.size <= @at_hand.size
    and every pool, free in state.free {
      free == Int(@reserves[pool][lane]) + @at_hand[pool][lane]
        and (@reserves[pool][lane] == 0 or @at_hand[pool][lane] >= stock - @drift)
    }
}

spec fn Lanes.mirror_sources(self, lane: Int, state: State) -> Bool {
  require 0 <= lane < n

  state.sources.size <= @holders.size
    and state.proper_pools.size == state.sources.size
    and every slot, source in state.sources {
      holder = @holders[slot]
      state.proper_pools[slot] == holder.pool
        and if holder.loan == 0 {
          source == nowhere or source == holder.pool
        } else {
          holder.loan < @hops.size
            and source == Int(holder.pool) + @hops[holder.loan][lane]
            and source < holder.reach
        }
    }
}

spec fn is_new_holder(holder: Holder, slot: Int, first_slots: [Slot]) -> Bool {
  holder.loan == 0
    and holder.pool + 1 < first_slots.size
    and (holder.pool == 0 or first_slots[holder.pool] <= slot)
    and slot < first_slots[holder.pool + 1]
}

// Each lane that's still running has at least this many of a pool's blocks free.
pub spec fn LanePools.has_free(self, pool: Int, count: Int) -> Bool {
  0 <= pool < @reserves.size and every lane in 0..n {
    @refused[lane] != 0 or count <= Int(@reserves[pool][lane]) + @at_hand[pool][lane]
  }
}

pub spec fn LanePools.has_loans(self, first: Int, end: Int, count: Int) -> Bool {
  0 <= first <= end <= @holders.size
    and count == @holders[first..end].count(holder => holder.loan != 0)
}

spec fn is_stocked(at_hand: Int, reserve: Int, free: Int, refused: Int) -> Bool {
  0 <= at_hand <= stock
    and (refused < 0 or (at_hand + reserve == free and (reserve == 0 or at_hand == stock)))
}

// Each lane has dealt with the event as the rule does.
spec fn Lanes.follow(self, before: Lanes<n>, code: Code) -> Bool {
  every lane in 0..n {
    every state: State { @lane_follows(before, code, lane, state) }
  }
}

spec fn Lanes.lane_follows(self, before: Lanes<n>, code: Code, lane: Int, state: State) -> Bool {
  not before.mirrors(lane, state)
    or not state.is_turn_of(code)
    or @mirrors(lane, state.after_event(code))
}

// The same, for the events in `start..end`. No lane refused one before `served`.
spec fn Lanes.have_run(
  self,
  before: Lanes<n>,
  events: [Code],
  start: Int,
  served: Int,
  end: Int,
) -> Bool {
  every lane in 0..n {
    every state: State {
      if state.takes_turns(events) and before.mirrors(lane, state.after(events, start)) {
        @mirrors(lane, state.after(events, end))
          and state.after(events, served).has_refused == state.after(events, start).has_refused
      }
    }
  }
}

proof fn one_more_event<n>(
  first: Lanes<n>,
  before: Lanes<n>,
  after: Lanes<n>,
  events: [Code],
  start: Int,
  at: Int,
) {
  require 0 <= at < events.size,
    before.have_run(first, events, start, at, at),
    after.follow(before, events[at])
  claim after.have_run(first, events, start, at, at + 1)
  claim if after.refused == before.refused { after.have_run(first, events, start, at + 1, at + 1) }
}

proof fn own_block_is_right<n>(before: Lanes<n>, after: Lanes<n>, code: Code) {
  spec holder = before.holders[slot_of(code)]

  require before.is_sound(),
    before.drift < stock,
    slot_of(code) < before.holders.size,
    holder.loan == 0
  require after == Lanes<n> { ..before, at_hand: after.at_hand, drift: before.drift + 1 }
  require after.at_hand.size == before.at_hand.size
  require every pool, free in after.at_hand {
    change = if pool != holder.pool { 0 } else if is_release(code) { 1 } else { -1 }
    every lane in 0..n {
      free[lane] >= 0 and free[lane] == before.at_hand[pool][lane] + change
    }
  }

  claim after.is_sound() and after.follow(before, code)
}

// The lenders below `end` have their blocks back.
spec fn are_repaid<n>(
  before: [[i16; n]],
  after: [[i16; n]],
  proper: Int,
  end: Int,
  hops: [i16; n],
) -> Bool {
  after.size == before.size and every pool, free in after {
    every lane in 0..n {
      free[lane]
        == if pool < end and pool == proper + hops[lane] {
          before[pool][lane] +% 1
        } else {
          before[pool][lane]
        }
    }
  }
}

proof fn repayment_is_right<n>(before: Lanes<n>, after: Lanes<n>, code: Code) {
  spec holder = before.holders[slot_of(code)]

  require before.is_sound(),
    before.drift < stock,
    slot_of(code) < before.holders.size,
    holder.loan != 0
  require after == Lanes<n> {
    ..before,
    at_hand: after.at_hand,
    holders: before.holders.with_item_at(slot_of(code), Holder { ..holder, loan: 0 }),
    spare_loans: before.spare_loans + [holder.loan],
    drift: before.drift + 1,
  }

  require are_repaid(
    before.at_hand,
    after.at_hand,
    holder.pool,
    holder.reach,
    before.hops[holder.loan],
  )

  claim after.is_sound() and after.follow(before, code)
}

// Each lane has looked in the pools from `proper` up to `end`, and taken the first block there.
spec fn have_looked<n>(
  before: [[i16; n]],
  after: [[i16; n]],
  proper: Int,
  end: Int,
  asking: [i16; n],
  hops: [i16; n],
) -> Bool {
  after.size == before.size
    and (every lane in 0..n {
      0 <= hops[lane] <= end - proper
        and asking[lane] == if proper + hops[lane] == end { -1 } else { 0 }
    })
    and every pool, free in after {
      every lane in 0..n {
        free[lane] >= 0
          and free[lane] == before[pool][lane] - Int(pool < end and pool == proper + hops[lane])
          and (free[lane] == 0 or not (proper <= pool < proper + hops[lane]))
      }
    }
}

spec fn is_new_loan<n>(before: Lanes<n>, after: Lanes<n>, code: Code, asking: [i16; n]) -> Bool {
  slot = slot_of(code)
  if is_release(code) or slot >= min(before.holders.size, after.holders.size) { return false }
  holder = after.holders[slot]
  before.is_sound()
    and before.drift < stock
    and after.reserves == before.reserves
    and after.drift == before.drift + 1
    and before.holders[slot].loan == 0
    and before.holders[slot].pool == holder.pool
    and holder.pool <= holder.reach <= before.at_hand.size
    and (holder.reach - holder.pool) % window == 0
    and after.holders == before.holders.with_item_at(slot, holder)
    and (before.spare_loans == after.spare_loans + [holder.loan]
      or (after.spare_loans.is_empty() and holder.loan == before.hops.size))
    and after.hops.size == max(before.hops.size, holder.loan + 1)
    and (every loan, hops in before.hops { loan == holder.loan or after.hops[loan] == hops })
    and have_looked(
      before.at_hand,
      after.at_hand,
      holder.pool,
      holder.reach,
      asking,
      after.hops[holder.loan],
    )
    and every lane in 0..n {
      if asking[lane] == 0 {
        after.refused[lane] == before.refused[lane]
      } else {
        after.refused[lane] == -1 and holder.reach >= before.reserves.size
      }
    }
}

proof fn loan_is_right<n>(before: Lanes<n>, after: Lanes<n>, code: Code, asking: [i16; n]) {
  require is_new_loan(before, after, code, asking)
  claim after.is_sound() and after.follow(before, code)

  holder = after.holders[slot_of(code)]
  prove every lane in 0..n {
    lender = Int(holder.pool) + after.hops[holder.loan][lane]
    lender == holder.reach
      or (after.at_hand[lender][lane] >= 0
        and before.at_hand[lender][lane] > 0
        and lender < before.reserves.size)
  }

  prove every lane in 0..n {
    every state: State { after.lane_follows(before, code, lane, state) }
  }
}

pub proof fn loans_cover_borrowers<n>(
  pools: LanePools<n>,
  lane: Int,
  state: State,
  first_slots: [Slot],
  pool: Int,
  loans: Int,
) {
  require pools.mirrors(lane, state),
    not state.has_refused,
    are_grouped(state.proper_pools, first_slots)
  require 0 <= pool < first_slots.size - 1,
    pools.has_loans(first_slots[pool], first_slots[pool + 1], loans)
  claim state.borrowers(pool) <= loans

  (first, end, larger) =
    (Int(first_slots[pool]), Int(first_slots[pool + 1]), state.upward(pool + 1))
  prove pools.lanes().mirror_sources(lane, state)
  holders_between(state, just(pool), larger, 0, first)
  holders_between(state, just(pool), larger, end, state.sources.size)
  prove every slot in first..end + 1 {
    state.holders(just(pool), larger, slot)
      <= pools.holders[first..slot].count(holder => holder.loan != 0)
  }
}

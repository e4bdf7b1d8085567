part of rule

pub proof fn refusal_lasts(state: State, events: [Code], first: Int, last: Int) {
  require 0 <= first <= last <= events.size
  decreases last
  claim if state.after(events, first).has_refused { state.after(events, last).has_refused }

  if first < last { refusal_lasts(state, events, first, last - 1) }
}

// Until a refusal, just the live slots hold blocks, and none has one that's too small.
pub spec fn is_orderly(state: State, demand: Demand, moment: Int) -> Bool {
  state.proper_pools == demand.proper_pools
    and state.sources.size == demand.proper_pools.size
    and state.free.size == demand.pool_count
    and (every free in state.free { free >= 0 })
    and (state.has_refused or every slot, source in state.sources {
      if demand.is_live(slot, moment) {
        demand.proper_pools[slot] <= source < demand.pool_count
      } else {
        source == nowhere
      }
    })
}

pub proof fn stays_orderly(counts: [Count], demand: Demand, moment: Int) {
  require suits(counts, demand), 0 <= moment <= demand.codes.size
  decreases moment
  claim is_orderly(state_at(counts, demand, moment), demand, moment)

  if moment > 0 { stays_orderly(counts, demand, moment - 1) }
}

// No request of a pool below `lowest` holds a borrowed block.
pub spec fn is_calm(counts: [Count], demand: Demand, lowest: Int, moment: Int) -> Bool {
  state = state_at(counts, demand, moment)
  not state.has_refused
    and (every slot, own in demand.proper_pools { own >= lowest or state.sources[slot] <= own })
    and every pool, count in counts {
      pool >= lowest or state.free[pool] == count - demand.live(pool, moment)
    }
}

// No event in `first..last` leaves a pool below `lowest` with more live requests than blocks.
pub spec fn has_enough(
  counts: [Count],
  demand: Demand,
  lowest: Int,
  first: Int,
  last: Int,
) -> Bool {
  every pool, count in counts {
    every moment in first + 1..last + 1 { pool >= lowest or demand.live(pool, moment) <= count }
  }
}

// The two are the same for the pools from `lowest` upward, and for those pools' own slots.
pub spec fn State.agrees_with(self, other: State, lowest: Int) -> Bool {
  @has_shape_of(other)
    and @sources.size == @proper_pools.size
    and @has_refused == other.has_refused
    and (every pool, free in @free { pool < lowest or free == other.free[pool] })
    and every slot, own in @proper_pools { own < lowest or @sources[slot] == other.sources[slot] }
}

// A pool that has enough serves its own event, and the larger pools don't notice.
pub proof fn calm_step(counts: [Count], demand: Demand, lowest: Int, at: Int) {
  spec next = state_at(counts, demand, at + 1)

  require suits(counts, demand), 0 <= at < demand.codes.size, is_calm(counts, demand, lowest, at)
  require has_enough(counts, demand, lowest, at, at + 1)

  claim next.has_refused or is_calm(counts, demand, lowest, at + 1)
  claim if demand.proper_pool(slot_of(demand.code(at))) < lowest {
    next.agrees_with(state_at(counts, demand, at), lowest)
  }

  stays_orderly(counts, demand, at)
}

pub proof fn stays_calm(counts: [Count], demand: Demand, lowest: Int, first: Int, last: Int) {
  require suits(counts, demand), 0 <= first <= last <= demand.codes.size
  require is_calm(counts, demand, lowest, first), has_enough(counts, demand, lowest, first, last)
  decreases last
  claim is_calm(counts, demand, lowest, last)
    or (lowest < counts.size and state_at(counts, demand, last).has_refused)

  if first < last {
    stays_calm(counts, demand, lowest, first, last - 1)
    if is_calm(counts, demand, lowest, last - 1) { calm_step(counts, demand, lowest, last - 1) }
  }
}

// The left-out pool's requests all borrow from the next one up, and nobody else borrows.
proof fn next_pool_stands_in(counts: [Count], demand: Demand, left_out: Int, moment: Int) {
  spec state = state_at(counts, demand, moment)

  require suits(counts, demand), has_shorter_peaks(counts, demand, left_out)
  require 0 <= moment <= demand.codes.size
  decreases moment

  claim not state.has_refused
  claim every slot, own in demand.proper_pools {
    state.sources[slot] == nowhere or state.sources[slot] == own + Int(own == left_out)
  }

  claim every pool, count in counts {
    state.free[pool]
      == if pool == left_out {
        0
      } else {
        count - demand.live_in(pool - Int(pool == left_out + 1), pool + 1, moment)
      }
  }

  if moment == 0 { return }
  next_pool_stands_in(counts, demand, left_out, moment - 1)
  stays_orderly(counts, demand, moment - 1)
}

proof fn margin_stays_free(counts: [Count], demand: Demand, largest: Count, moment: Int) {
  spec top = counts.size - 1
  spec state = state_at(counts, demand, moment)

  require suits(counts, demand), 0 <= moment <= demand.codes.size, largest >= counts[top]
  decreases moment

  claim if not state.has_refused {
    state_at(counts.with_item_at(top, largest), demand, moment) == State {
      ..state,
      free: state.free.with_item_at(top, state.free[top] + largest - counts[top]),
    }
  }

  if moment > 0 { margin_stays_free(counts, demand, largest, moment - 1) }
}

// Counts the slots before `end` that have a proper pool in `owners`, and a block from `lenders`.
pub spec fn State.holders(self, owners: Span, lenders: Span, end: Int) -> Int {
  decreases end
  claim result >= 0

  if end <= 0 { return 0 }
  @holders(owners, lenders, end - 1) + Int(@is_holder(end - 1, owners, lenders))
}

pub spec fn State.is_holder(self, slot: Int, owners: Span, lenders: Span) -> Bool {
  0 <= slot < min(@sources.size, @proper_pools.size)
    and owners.has(@proper_pools[slot])
    and lenders.has(@sources[slot])
}

// The pools in `low..high`.
pub spec data Span { low: Int, high: Int }

pub spec fn Span.has(self, pool: Int) -> Bool { @low <= pool < @high }
pub spec fn just(pool: Int) -> Span { Span { low: pool, high: pool + 1 } }
pub spec fn State.upward(self, pool: Int) -> Span { Span { low: pool, high: @free.size } }

pub spec fn State.held(self, owners: Span, lenders: Span) -> Int {
  @holders(owners, lenders, @sources.size)
}

// How many of a pool's blocks are held.
pub spec fn State.in_use(self, pool: Int) -> Int { @held(@upward(0), just(pool)) }

// How many of a pool's own requests hold a larger pool's block.
pub spec fn State.borrowers(self, pool: Int) -> Int { @held(just(pool), @upward(pool + 1)) }

pub proof fn holders_after_event(state: State, code: Code, owners: Span, lenders: Span, end: Int) {
  spec next = state.after_event(code)
  spec slot = slot_of(code)

  decreases end

  claim next.holders(owners, lenders, end)
      - Int(slot < end and next.is_holder(slot, owners, lenders))
    == state.holders(owners, lenders, end)
      - Int(slot < end and state.is_holder(slot, owners, lenders))

  if end > 0 { holders_after_event(state, code, owners, lenders, end - 1) }
}

// A count stays the same over slots that have no holder, and rises over those that have one.
pub proof fn holders_between(state: State, owners: Span, lenders: Span, start: Int, end: Int) {
  require 0 <= start <= end
  decreases end
  claim if every slot in start..end { not state.is_holder(slot, owners, lenders) } {
    state.holders(owners, lenders, end) == state.holders(owners, lenders, start)
  } else {
    state.holders(owners, lenders, end) > state.holders(owners, lenders, start)
  }

  if start < end { holders_between(state, owners, lenders, start, end - 1) }
}

// An event only moves a block between a pool's free ones and its held ones.
pub proof fn none_is_lost(state: State, code: Code) {
  spec next = state.after_event(code)

  require every own in state.proper_pools { own < state.free.size }
  require slot_of(code) < state.sources.size,
    is_release(code) or state.sources[slot_of(code)] == nowhere

  claim every pool, free in state.free {
    next.free[pool] + next.in_use(pool) == free + state.in_use(pool)
  }
}

pub proof fn blocks_add_up(counts: [Count], demand: Demand, moment: Int, pool: Int) {
  spec state = state_at(counts, demand, moment)

  require suits(counts, demand), 0 <= moment <= demand.codes.size, 0 <= pool < counts.size
  decreases moment

  claim state.free[pool] + state.in_use(pool) == counts[pool]

  if moment == 0 {} else {
    blocks_add_up(counts, demand, moment - 1, pool)
    stays_orderly(counts, demand, moment - 1)
    before = state_at(counts, demand, moment - 1)
    if not before.has_refused { none_is_lost(before, demand.codes[moment - 1]) }
  }
}

// Unless there has been a refusal, the event is a release just if its slot holds a block.
pub spec fn State.is_turn_of(self, code: Code) -> Bool {
  @has_refused
    or (slot_of(code) < @sources.size and is_release(code) == (@sources[slot_of(code)] != nowhere))
}

pub spec fn State.takes_turns(self, events: [Code]) -> Bool {
  every at, code in events { @after(events, at).is_turn_of(code) }
}

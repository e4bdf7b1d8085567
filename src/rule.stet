// States the borrowing rule for claims, without free lists. Nothing here runs.
part proofs/rule

import ./codes { Code, is_release, slot_of }
import ./demand { Demand }
import ./sizes { Count }

// The source of a slot that holds no block.
pub const nowhere = -1

pub spec data State {
  proper_pools: List<u32>,  // for each slot
  sources: List<Int>,       // the pool that each slot has a block from
  free: List<Int>,          // how many blocks each pool has free
  has_refused: Bool = false,
}

// The first pool, from the proper one upward, that has a free block.
pub spec fn next_free(free: [Int], proper: Int) -> Int {
  require proper >= 0
  decreases free.size - proper
  claim result == nowhere or (proper <= result < free.size and free[result] > 0)
  claim every pool in proper..free.size {
    if result == nowhere or pool < result { free[pool] <= 0 }
  }

  if proper >= free.size { return nowhere }
  if free[proper] > 0 { proper } else { next_free(free, proper + 1) }
}

// Nothing changes after the first refusal.
pub spec fn State.after_event(self, code: Code) -> State {
  claim result.has_shape_of(self)

  slot = slot_of(code)
  if @has_refused or slot >= @sources.size or slot >= @proper_pools.size { return @refused() }
  pool = if is_release(code) { @sources[slot] } else { next_free(@free, @proper_pools[slot]) }
  if not (0 <= pool < @free.size) { return @refused() }
  State {
    ..self,
    sources: @sources.with_item_at(slot, if is_release(code) { nowhere } else { pool }),
    free: @free.with_item_at(pool, @free[pool] + if is_release(code) { 1 } else { -1 }),
  }
}

pub spec fn State.refused(self) -> State { State { ..self, has_refused: true } }

pub spec fn State.has_shape_of(self, other: State) -> Bool {
  @proper_pools == other.proper_pools
    and @sources.size == other.sources.size
    and @free.size == other.free.size
}

// The state after the first `count` of these events.
pub spec fn State.after(self, events: [Code], count: Int) -> State {
  decreases count
  claim result.has_shape_of(self)

  if not (0 < count <= events.size) { return self }
  @after(events, count - 1).after_event(events[count - 1])
}

pub spec fn State.all_free(counts: [Count], proper_pools: [u32]) -> State {
  State {
    proper_pools,
    sources: proper_pools.map(_ => nowhere),
    free: counts.map(count => Int(count)),
  }
}

pub spec fn state_at(counts: [Count], demand: Demand, moment: Int) -> State {
  State.all_free(counts, demand.proper_pools).after(demand.codes, moment)
}

pub spec fn serves(counts: [Count], demand: Demand) -> Bool {
  not state_at(counts, demand, demand.codes.size).has_refused
}

// Whether this event is the first to be refused.
pub spec fn is_refused_at(counts: [Count], demand: Demand, at: Int) -> Bool {
  0 <= at < demand.codes.size
    and not state_at(counts, demand, at).has_refused
    and state_at(counts, demand, at + 1).has_refused
}

// The sequence is a valid one, and there's a count for each of its pools.
pub spec fn suits(counts: [Count], demand: Demand) -> Bool {
  demand.is_valid() and counts.size == demand.pool_count
}

// Until a refusal, every live request has a block that's large enough, and no pool has given out
// more blocks than it has.
pub proof fn rule_does_no_harm(counts: [Count], demand: Demand, moment: Int) {
  spec state = state_at(counts, demand, moment)

  require suits(counts, demand), 0 <= moment <= demand.codes.size, not state.has_refused

  claim every slot, proper in demand.proper_pools {
    if demand.is_live(slot, moment) { proper <= state.sources[slot] < counts.size }
  }

  claim every pool, count in counts { state.in_use(pool) <= count } by {
    blocks_add_up(counts, demand, moment, pool)
  }
}

// Pools that are sized for their own peaks serve the sequence.
pub proof fn own_peaks_serve(counts: [Count], demand: Demand) {
  require suits(counts, demand), every pool, count in counts { count >= demand.own_peak(pool) }
  claim serves(counts, demand)

  stays_calm(counts, demand, counts.size, 0, demand.codes.size)
}

// So do those that are sized for a shorter list's, if the pool that's left out has no blocks.
pub proof fn shorter_peaks_serve(counts: [Count], demand: Demand, left_out: Int) {
  require suits(counts, demand), has_shorter_peaks(counts, demand, left_out)
  claim serves(counts, demand)

  next_pool_stands_in(counts, demand, left_out, demand.codes.size)
}

pub spec fn has_shorter_peaks(counts: [Count], demand: Demand, left_out: Int) -> Bool {
  0 <= left_out < counts.size - 1
    and counts[left_out] == 0
    and every pool, count in counts { count >= demand.own_peak_without(left_out, pool) }
}

// A margin in the largest pool never causes a refusal.
pub proof fn margin_is_safe(counts: [Count], demand: Demand, largest: Count) {
  require suits(counts, demand), serves(counts, demand), largest >= counts[counts.size - 1]
  claim serves(counts.with_item_at(counts.size - 1, largest), demand)

  margin_stays_free(counts, demand, largest, demand.codes.size)
}

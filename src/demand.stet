// Says, for claims, what a sequence asks of the pools. Nothing here runs.
//
// A moment is a number of events, so moment 0 is the sequence's start.
part proofs/demand

import ./codes { Code, Slot, is_release, slot_of }

pub spec data Demand {
  codes: List<Code>,
  proper_pools: List<u32>,  // for each slot
  pool_count: Int,
}

pub spec fn Demand.code(self, at: Int) -> Code {
  if 0 <= at < @codes.size { @codes[at] } else { 0 }
}

pub spec fn Demand.proper_pool(self, slot: Int) -> Int {
  if 0 <= slot < @proper_pools.size { @proper_pools[slot] } else { 0 }
}

// A slot is live if its latest event was a request.
pub spec fn Demand.is_live(self, slot: Int, moment: Int) -> Bool {
  decreases moment

  if moment <= 0 { return false }
  code = @code(moment - 1)
  if slot_of(code) == slot { not is_release(code) } else { @is_live(slot, moment - 1) }
}

// Up to this moment, each slot is requested and released in turn.
pub spec fn Demand.takes_turns(self, moment: Int) -> Bool {
  every at in 0..moment {
    slot_of(@code(at)) < @proper_pools.size
      and @is_live(slot_of(@code(at)), at) == is_release(@code(at))
  }
}

// The events are the other's, except that their slots may have been given new numbers.
pub spec fn Demand.renumbers(self, other: Demand) -> Bool {
  @pool_count == other.pool_count
    and @codes.size == other.codes.size
    and every at, code in other.codes {
      is_release(@codes[at]) == is_release(code)
        and @proper_pool(slot_of(@codes[at])) == other.proper_pool(slot_of(code))
        and every earlier in 0..at {
          if slot_of(other.codes[earlier]) == slot_of(code) {
            slot_of(@codes[earlier]) == slot_of(@codes[at])
          }
        }
    }
}

// Each pool's own slots start at its entry in `first_slots`, and end at the next.
pub spec fn are_grouped(proper_pools: [u32], first_slots: [Slot]) -> Bool {
  first_slots.size > 1
    and first_slots[0] == 0
    and first_slots[first_slots.size - 1] == proper_pools.size
    and (every pool, first in first_slots {
      every smaller in 0..pool { first_slots[smaller] <= first }
    })
    and every slot, pool in proper_pools {
      pool + 1 < first_slots.size and first_slots[pool] <= slot < first_slots[pool + 1]
    }
}

pub spec fn Demand.is_valid(self) -> Bool {
  @pool_count > 0
    and @takes_turns(@codes.size)
    and every pool in @proper_pools { pool < @pool_count }
}

// How many requests are live, of those whose proper pool is in `low..high`.
pub spec fn Demand.live_in(self, low: Int, high: Int, moment: Int) -> Int {
  decreases moment

  if moment <= 0 { return 0 }
  code = @code(moment - 1)
  before = @live_in(low, high, moment - 1)
  if not (low <= @proper_pool(slot_of(code)) < high) { return before }
  if is_release(code) { before - 1 } else { before + 1 }
}

// The most of those that are live at any moment in `first..=last`.
pub spec fn Demand.peak_in(self, low: Int, high: Int, first: Int, last: Int) -> Int {
  decreases last - first
  claim every moment in first..last + 1 { @live_in(low, high, moment) <= result }

  if last <= first { return @live_in(low, high, first) }
  max(@peak_in(low, high, first, last - 1), @live_in(low, high, last))
}

// These two are about one pool's own requests.
pub spec fn Demand.live(self, pool: Int, moment: Int) -> Int { @live_in(pool, pool + 1, moment) }

pub spec fn Demand.peak(self, pool: Int, first: Int, last: Int) -> Int {
  @peak_in(pool, pool + 1, first, last)
}

pub spec fn Demand.own_peak(self, pool: Int) -> Int { @peak(pool, 0, @codes.size) }

// The same, if one size is left out of the list, so that its requests belong to the next pool up.
pub spec fn Demand.own_peak_without(self, left_out: Int, pool: Int) -> Int {
  if pool == left_out {
    0
  } else if pool == left_out + 1 {
    @pair_peak(left_out)
  } else {
    @own_peak(pool)
  }
}

// The most requests that are ever live at once for a pool and the next one up.
pub spec fn Demand.pair_peak(self, pool: Int) -> Int { @peak_in(pool, pool + 2, 0, @codes.size) }

// The most requests that are ever live at once for a pool and all larger ones.
pub spec fn Demand.peak_upward(self, pool: Int) -> Int {
  @peak_in(pool, @pool_count, 0, @codes.size)
}

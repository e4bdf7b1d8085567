part of timeline

// How many of the slots before `end` have a proper pool in `low..high`.
spec fn slots_in(proper_pools: [u32], low: Int, high: Int, end: Int) -> Int {
  require 0 <= end <= proper_pools.size
  decreases end
  claim if high <= low { result == 0 }

  if end == 0 { return 0 }
  slots_in(proper_pools, low, high, end - 1) + Int(low <= proper_pools[end - 1] < high)
}

spec fn has_room(first_slots: [Slot], proper_pools: [u32]) -> Bool {
  every pool in proper_pools {
    pool + 1 < first_slots.size
      and first_slots[pool + 1]
        == first_slots[pool] + slots_in(proper_pools, pool, pool + 1, proper_pools.size)
  }
}

spec fn groups(new_codes: [Code], proper_pools: [u32], first_slots: [Slot]) -> Bool {
  require new_codes.size <= 2 * proper_pools.size, has_room(first_slots, proper_pools)

  every code, new_code in new_codes {
    pool = proper_pools[code / 2]
    new_code % 2 == code % 2
      and new_code / 2 == new_codes[code - code % 2] / 2
      and first_slots[pool] <= new_code / 2 < first_slots[pool + 1]
  }
}

spec fn are_tallied(pairs: [Pair], demand: Demand, moment: Int) -> Bool {
  pairs.size == demand.pool_count + 1 and every pool, pair in pairs {
    pair.live == demand.live_in(pool - 1, pool + 1, moment)
      and pair.peak == demand.peak_in(pool - 1, pool + 1, 0, moment)
  }
}

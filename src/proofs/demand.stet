part of demand

pub proof fn peaks_join(demand: Demand, low: Int, high: Int, first: Int, middle: Int, last: Int) {
  require first <= middle <= last
  decreases last - middle
  claim demand.peak_in(low, high, first, last)
    == max(demand.peak_in(low, high, first, middle), demand.peak_in(low, high, middle, last))

  if middle < last { peaks_join(demand, low, high, first, middle, last - 1) }
}

// Counts the live slots before `end` whose proper pool is in `low..high`.
pub spec fn Demand.live_slots(self, low: Int, high: Int, moment: Int, end: Int) -> Int {
  decreases end
  claim result >= 0

  if end <= 0 { return 0 }
  is_counted = low <= @proper_pool(end - 1) < high and @is_live(end - 1, moment)
  @live_slots(low, high, moment, end - 1) + Int(is_counted)
}

pub proof fn live_slots_rise(
  demand: Demand,
  low: Int,
  high: Int,
  moment: Int,
  start: Int,
  end: Int,
) {
  require 0 <= start <= end
  decreases end
  claim demand.live_slots(low, high, moment, start) <= demand.live_slots(low, high, moment, end)
  claim if every slot in start..end {
    not (low <= demand.proper_pool(slot) < high and demand.is_live(slot, moment))
  } {
    demand.live_slots(low, high, moment, start) == demand.live_slots(low, high, moment, end)
  }

  if start < end { live_slots_rise(demand, low, high, moment, start, end - 1) }
}

proof fn live_slots_after_event(demand: Demand, low: Int, high: Int, at: Int, end: Int) {
  spec change = demand.live_in(low, high, at + 1) - demand.live_in(low, high, at)

  require demand.is_valid(), 0 <= at < demand.codes.size
  decreases end

  claim demand.live_slots(low, high, at + 1, end)
    == demand.live_slots(low, high, at, end)
      + if slot_of(demand.code(at)) < end { change } else { 0 }

  if end > 0 { live_slots_after_event(demand, low, high, at, end - 1) }
}

pub proof fn live_requests_are_slots(demand: Demand, low: Int, high: Int, moment: Int) {
  require demand.is_valid(), 0 <= moment <= demand.codes.size
  decreases moment
  claim demand.live_in(low, high, moment)
    == demand.live_slots(low, high, moment, demand.proper_pools.size)

  if moment == 0 {} else {
    live_requests_are_slots(demand, low, high, moment - 1)
    live_slots_after_event(demand, low, high, moment - 1, demand.proper_pools.size)
  }
}

// The list has the requests of a pool's own live slots, in order.
pub spec fn Demand.lists_live(self, requests: [Code], pool: Int, moment: Int) -> Bool {
  requests.size == @live(pool, moment)
    and @lists_live_before(requests, pool, moment, @proper_pools.size)
}

pub spec fn Demand.lists_live_before(
  self,
  requests: [Code],
  pool: Int,
  moment: Int,
  end: Int,
) -> Bool {
  every slot in 0..end {
    position = @live_slots(pool, pool + 1, moment, slot)
    if @proper_pool(slot) == pool and @is_live(slot, moment) {
      position < min(requests.size, @live_slots(pool, pool + 1, moment, end))
        and requests[position] == 2 * slot
    }
  }
}

// A sequence's events, with a summary of each stretch of them.
part proofs/timeline

import ./codes { Code, Codes, Slot, is_release, piece_size, request_code, slot_of, whole_piece }
import ./demand { Demand, are_grouped, live_requests_are_slots, live_slots_rise }
import ./sizes { Count }
import ./stretches { Stretch, are_summaries, summarize }

const usual_stretch_size = 8192

pub type Action = acquire | release
pub data Event { action: Action, slot: Slot, proper_pool: u32 }

// Slots are numbered pool by pool, so that the events of the smaller pools have the smaller codes.
pub type Timeline {
  pub readonly codes: Codes,
  pub readonly proper_pools: List<u32>,    // for each slot
  pub readonly first_slots: List<Slot>,    // for each pool, and then the number of slots
  pub readonly stretches: List<Stretch>,   // the last is empty, and stands for the sequence's end
  pub readonly peaks_upward: List<Count>,  // the most live requests of each pool and larger ones
  pub readonly pair_peaks: List<Count>,    // the same, for each pool and just the next one up
}
  claim @first_slots.size == @peaks_upward.size + 1 and are_grouped(@proper_pools, @first_slots)

  // Each slot is requested and released in turn, and the summaries are what the events add up to.
  claim @demand().is_valid() and are_summaries(@stretches, @demand())
  claim every pool, peak in @peaks_upward { peak == @demand().peak_upward(pool) }
  claim are_pair_peaks(@pair_peaks, @demand())

pub spec fn Timeline.demand(self) -> Demand {
  Demand { codes: @codes.all(), proper_pools: @proper_pools, pool_count: @peaks_upward.size }
}

// Takes slots that are numbered in any order, with the proper pool of each. Each has to be
// requested and released in turn, which the parser sees to.
pub fn Timeline.new(
  take codes: Codes,
  proper_pools: [u32],
  pool_count: Size,
  stretch_size: Size? = none,
) -> Timeline {
  require pool_count > 0
  claim result.demand().renumbers(Demand { codes: codes.all(), proper_pools, pool_count })

  first_slots = first_slots_of(proper_pools, pool_count)
  codes.translate(grouped_codes(proper_pools, first_slots))

  var sorted_pools = List<u32>()
  for pool in 0..pool_count {
    invariant sorted_pools.size == first_slots[pool]
    invariant every slot, own in sorted_pools {
      own < pool and first_slots[own] <= slot < first_slots[own + 1]
    }

    sorted_pools.grow_to(first_slots[pool + 1], u32(pool))
  }

  // With many slots or pools, longer stretches keep the summaries smaller than the events.
  size = stretch_size else max(usual_stretch_size, proper_pools.size + 32 * pool_count)
  (stretches, peaks_upward) = summarize(codes, sorted_pools, pool_count, size)
  pair_peaks = pair_peaks_of(codes, sorted_pools, pool_count)
  Timeline { codes, proper_pools: sorted_pools, first_slots, stretches, peaks_upward, pair_peaks }
}

spec fn are_pair_peaks(peaks: [Count], demand: Demand) -> Bool {
  peaks.size == demand.pool_count and every pool, peak in peaks { peak == demand.pair_peak(pool) }
}

// Each event counts for two pairs: the one that its pool starts, and the one that it ends.
fn pair_peaks_of(codes: Codes, proper_pools: [u32], pool_count: Size) -> List<Count> {
  spec demand = Demand { codes: codes.all(), proper_pools, pool_count }
  proved require demand.is_valid()
  claim are_pair_peaks(result, demand)

  // The first pair is only there so that the smallest pool has one to end.
  var pairs = List.filled(pool_count + 1, Pair {})
  codes.each_piece(0, codes.count(), 0, (start, piece) => {
    proof whole_piece(piece, demand.codes, start, min(start + piece_size, demand.codes.size))
    for position, code in piece {
      invariant are_tallied(pairs, demand, start + position)

      pool = Int(proper_pools[slot_of(code)])
      pairs[pool].count(code)
      pairs[pool + 1].count(code)
    }
  })

  pairs[1..].map(pair => pair.peak)
}

// The requests of two neighboring pools.
type Pair { live: Count = 0, peak: Count = 0 }

inline fn Pair.count(edit self, code: Code) {
  @live = @live + 1 - 2 * Count(is_release(code))
  @peak = max(@peak, @live)
}

fn first_slots_of(proper_pools: [u32], pool_count: Size) -> List<Slot> {
  claim result.size == pool_count + 1 and result[0] == 0 and result[pool_count] == proper_pools.size
  claim every pool, first in result {
    every smaller in 0..pool { result[smaller] <= first }
  }

  claim has_room(result, proper_pools)

  var slot_counts = List.filled(pool_count, Slot(0))
  for slot, own in proper_pools {
    invariant every pool in proper_pools[..slot] { pool < pool_count }
    invariant every pool, count in slot_counts {
      count == slots_in(proper_pools, pool, pool + 1, slot)
    }

    slot_counts[own] += 1
  }

  var first_slots: List<Slot> = [0]
  for pool, count in slot_counts {
    invariant first_slots[pool] == slots_in(proper_pools, 0, pool, proper_pools.size)

    first_slots.push(first_slots[pool] + count)
  }

  first_slots
}

// Returns what each code becomes once the slots are numbered pool by pool.
fn grouped_codes(proper_pools: [u32], first_slots: [Slot]) -> List<Code> {
  proved require has_room(first_slots, proper_pools)
  claim result.size == 2 * proper_pools.size and groups(result, proper_pools, first_slots)

  var next_slots = copy first_slots, new_codes = List<Code>()
  for slot, pool in proper_pools {
    invariant every other, next in next_slots {
      first_slots[other] <= next
        and next == first_slots[other] + slots_in(proper_pools, other, other + 1, slot)
    }

    new_codes.push(request_code(next_slots[pool]))
    new_codes.push(request_code(next_slots[pool]) + 1)
    next_slots[pool] += 1
  }

  new_codes
}

pub fn Timeline.pool_count(self) -> Size { @peaks_upward.size }

pub fn Timeline.slot_count(self) -> Size { @proper_pools.size }

pub fn Timeline.event_count(self) -> Size { @codes.count() }

pub fn Timeline.event(self, at: Size) -> Event {
  code = @codes.at(at)
  action: Action = if is_release(code) { :release } else { :acquire }
  Event { action, slot: slot_of(code), proper_pool: @proper_pools[slot_of(code)] }
}

pub fn Timeline.own_peaks(self) -> [Count] { @stretches[0].later_peaks }

pub fn Timeline.held_before(self, at: Size) -> Int { @live_before(at).sum(count => Int(count)) }

// Counts the requests among the events in `start..end`.
pub fn Timeline.request_count(self, start: Size, end: Size) -> Int {
  (end - start + @held_before(end) - @held_before(start)) / 2
}

// The index of a stretch's first event.
pub fn Timeline.start_of(self, stretch: Size) -> Size { @stretches[stretch].start }

// The codes of the pools from `lowest` upward are this one and those above it.
fn Timeline.least_code(self, lowest: Size) -> Code { request_code(@first_slots[lowest]) }

// Visits a stretch's events for the pools from `lowest` upward.
pub inline fn Timeline.each_piece<E>(
  self,
  stretch: Size,
  lowest: Size,
  visit: fn(Int, [Code]) fails E,
) {
  @codes.each_piece(@start_of(stretch), @stretches[stretch].end, @least_code(lowest), visit)
}

// An event in a piece. Its index takes a scan to find, so that's only done when it's needed.
pub data Place { piece_start: Size, lowest: Size, position: Size }

pub spec fn Timeline.is_at(self, place: Place, at: Int) -> Bool {
  if place.lowest >= @first_slots.size { return false }
  least = 2 * @first_slots[place.lowest]
  place.piece_start <= at < @codes.all().size
    and @codes.all()[at] >= least
    and codes.picked(@codes.all(), place.piece_start, at, least) == place.position
}

pub fn Timeline.index_of(self, place: Place) -> Size {
  claim every at in 0..@codes.all().size { @is_at(place, at) == (at == result) }

  @codes.index_of(place.piece_start, @least_code(place.lowest), place.position)
}

// Returns a pool's own requests that are live as a stretch starts.
pub fn Timeline.live_codes(self, stretch: Size, pool: Size) -> List<Code> {
  spec demand = @demand()
  claim stretch < @stretches.size and demand.lists_live(result, pool, @start_of(stretch))

  words = @stretches[stretch].live_slots
  var requests = List.filled(@stretches[stretch].live[pool], Code(0)), found = 0
  var slot = @first_slots[pool]
  spec moment = @start_of(stretch)
  proof live_requests_are_slots(demand, pool, pool + 1, moment)
  proof live_slots_rise(demand, pool, pool + 1, moment, 0, slot)
  proof live_slots_rise(demand, pool, pool + 1, moment, @first_slots[pool + 1], @slot_count())
  while found < requests.size {
    invariant @first_slots[pool] <= slot <= @first_slots[pool + 1]
    invariant found == demand.live_slots(pool, pool + 1, moment, slot)
    invariant demand.lists_live_before(requests, pool, moment, slot)

    requests[found] = request_code(slot)
    found += Int((words[slot / 64] >> (slot % 64)) & 1)
    slot += 1
  }

  prove every later in Int(slot)..@slot_count() {
    not (demand.proper_pool(later) == pool and demand.is_live(later, moment))
  } by {
    live_slots_rise(demand, pool, pool + 1, moment, slot, later)
    live_slots_rise(demand, pool, pool + 1, moment, later + 1, @slot_count())
  }

  requests
}

// Counts the requests that are live just before an event, by their proper pool.
pub fn Timeline.live_before(self, at: Size) -> List<Count> {
  spec demand = @demand()
  claim result.size == demand.pool_count
  claim every pool, count in result { count == demand.live(pool, at) }

  stretch =
    @stretches.last_where(stretch => stretch.start <= at) else panic("the first starts at 0")
  var live = copy stretch.live
  @codes.each_piece(stretch.start, at, 0, (start, piece) => {
    proof whole_piece(piece, demand.codes, start, min(start + piece_size, at))
    for position, code in piece {
      invariant every pool, count in live { count == demand.live(pool, start + position) }

      edit count = live[@proper_pools[slot_of(code)]]
      count = count + 1 - 2 * Count(is_release(code))
    }
  })

  live
}

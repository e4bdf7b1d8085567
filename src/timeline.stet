// A trace's events, with a summary of each stretch of them.
import ./codes { Code, Codes, Slot, is_release, request_code, slot_of }
import ./sizes { Count }
import ./stretches { Stretch, summarize }

const usual_stretch_size = 8192

pub type Action = acquire | release
pub data Event { action: Action, slot: Slot, proper_pool: u32 }

// Slots are numbered pool by pool, so that the events of the smaller pools have the smaller codes.
pub type Timeline {
  pub readonly codes: Codes,
  pub readonly proper_pools: List<u32>,  // for each slot
  pub readonly first_slots: List<Slot>,  // for each pool, and then the number of slots
  pub readonly stretch_size: Size,
  pub readonly stretches: List<Stretch>,   // the last is empty, and stands for the trace's end
  pub readonly peaks_upward: List<Count>,  // the most live requests of each pool and larger ones
}
  tested claim is_sound(self)

// Takes slots that are numbered in any order, with the proper pool of each. Each has to be
// requested and released in turn, which the parser sees to.
pub fn Timeline.new(
  take codes: Codes,
  proper_pools: [u32],
  pool_count: Size,
  stretch_size: Size? = none,
) -> Timeline {
  require pool_count > 0

  var first_slots = List.filled(pool_count + 1, Slot(0))
  for pool in proper_pools { first_slots[pool + 1] += 1 }
  for pool in 0..pool_count { first_slots[pool + 1] += first_slots[pool] }

  var next_slots = copy first_slots, sorted_pools = copy proper_pools, new_codes = List<Code>()
  for pool in proper_pools {
    slot = next_slots[pool]
    next_slots[pool] += 1
    sorted_pools[slot] = pool
    new_codes.extend([request_code(slot), request_code(slot) + 1])
  }

  codes.translate(new_codes)

  // With many slots or pools, longer stretches keep the summaries smaller than the events.
  size = stretch_size else max(usual_stretch_size, proper_pools.size + 32 * pool_count)
  (stretches, peaks_upward) = summarize(codes, sorted_pools, pool_count, size)
  Timeline {
    codes,
    proper_pools: sorted_pools,
    first_slots,
    stretch_size: size,
    stretches,
    peaks_upward,
  }
}

pub fn Timeline.slot_count(self) -> Size { @proper_pools.size }

pub fn Timeline.event_count(self) -> Size { @codes.count() }

pub fn Timeline.event(self, at: Size) -> Event {
  code = @codes.at(at)
  action: Action = if is_release(code) { :release } else { :acquire }
  Event { action, slot: slot_of(code), proper_pool: @proper_pools[slot_of(code)] }
}

pub fn Timeline.own_peaks(self) -> [Count] { @stretches[0].later_peaks }

pub fn Timeline.never_freed(self) -> Int {
  @stretches[@stretches.size - 1].live.sum(count => Int(count))
}

pub fn Timeline.request_count(self) -> Int { (@event_count() + @never_freed()) / 2 }

// The index of a stretch's first event.
pub fn Timeline.start_of(self, stretch: Size) -> Size {
  min(stretch * @stretch_size, @event_count())
}

// The codes of the pools from `lowest` upward are this one and those above it.
fn Timeline.least_code(self, lowest: Size) -> Code { request_code(@first_slots[lowest]) }

// Visits a stretch's events for the pools from `lowest` upward.
pub inline fn Timeline.each_piece<E>(
  self,
  stretch: Size,
  lowest: Size,
  visit: fn(Int, [Code]) fails E,
) {
  @codes.each_piece(@start_of(stretch), @start_of(stretch + 1), @least_code(lowest), visit)
}

// An event in a piece. Its index takes a scan to find, so that's only done when it's needed.
pub data Place { piece_start: Size, lowest: Size, position: Size }

pub fn Timeline.index_of(self, place: Place) -> Size {
  @codes.index_of(place.piece_start, @least_code(place.lowest), place.position)
}

// Returns a pool's own requests that are live as a stretch starts.
pub fn Timeline.live_codes(self, stretch: Size, pool: Size) -> List<Code> {
  words = @stretches[stretch].live_slots
  var requests = List.filled(@stretches[stretch].live[pool], Code(0)), found = 0
  var slot = @first_slots[pool]
  while found < requests.size {
    requests[found] = request_code(slot)
    found += Int((words[slot / 64] >> (slot % 64)) & 1)
    slot += 1
  }

  requests
}

// Counts the requests that are live just before an event, by their proper pool.
pub fn Timeline.live_before(self, at: Size) -> List<Count> {
  stretch = at / @stretch_size
  var live = copy @stretches[stretch].live
  @codes.each_piece(@start_of(stretch), at, 0, (_, piece) => {
    for code in piece {
      edit count = live[@proper_pools[slot_of(code)]]
      count = count + 1 - 2 * Count(is_release(code))
    }
  })

  live
}

// Each slot is requested and released in turn, and the summaries are what the events add up to.
spec fn is_sound(timeline: Timeline) -> Bool {
  pools = range_list(0, timeline.peaks_upward.size)
  slot_pools = timeline.proper_pools
  first_slots = range_list(0, pools.size + 1).map(pool => Slot(slot_pools.count(own => own < pool)))
  if first_slots != timeline.first_slots or first_slots[pools.size] != slot_pools.size {
    return false
  }

  size = timeline.stretch_size
  if pools.is_empty() or size == 0 or not slot_pools.is_sorted() { return false }
  if timeline.stretches.size != timeline.codes.count().ceil_div(size) + 1 { return false }

  var live = List.filled(pools.size, Count(0)), peaks_upward = copy live
  var live_slots = List.filled(slot_pools.size.ceil_div(64), u64(0))
  for index, stretch in timeline.stretches {
    if stretch.live != live or stretch.live_slots != live_slots { return false }
    var peaks = copy live
    for at in index * size..min((index + 1) * size, timeline.codes.count()) {
      slot = slot_of(timeline.codes.at(at))
      pool = slot_pools.get(slot) else return false
      was_live = (live_slots[slot / 64] >> (slot % 64)) & 1 == 1
      if was_live != is_release(timeline.codes.at(at)) { return false }
      live_slots[slot / 64] ^= u64(1) << (slot % 64)
      if was_live { live[pool] -= 1 } else { live[pool] += 1 }
      peaks[pool] = max(peaks[pool], live[pool])
      var live_upward: Count = 0
      for lowest, count in reverse live {
        live_upward += count
        peaks_upward[lowest] = max(peaks_upward[lowest], live_upward)
      }
    }

    next = timeline.stretches.get(index + 1)?.later_peaks else peaks
    if stretch.peaks != peaks or next.size != pools.size { return false }
    if stretch.later_peaks != pools.map(pool => max(peaks[pool], next[pool])) { return false }
  }

  peaks_upward == timeline.peaks_upward
}

// How many blocks each pool has free, for n candidates at once, with one in each vector lane.
import masks
import ./codes { Code, Slot, piece_size, slot_of }
import ./sizes { Count }

// The number of lanes is a multiple of this.
pub const vector_size = 32

// A lane can't tell more pools apart.
pub const most_pools = 32_000

// A lane has at most this many of a pool's free blocks at hand, and the rest in reserve. It's
// restocked within as many events, so it neither runs out early nor wraps.
const stock = 16_000

// How many pools a borrower looks at in one step.
const window = 4

// `loan` is an index into `hops`, or 0 if no lane has borrowed. Its lenders are all below `reach`.
data Holder { pool: u16, reach: u16 = 0, loan: u32 = 0 }

pub type LanePools<n> {
  at_hand: List<[i16; n]>,  // padded with a window of empty pools
  reserves: List<[Count; n]>,
  holders: List<Holder>,
  hops: List<[i16; n]>,  // for each loan, how many pools each lane passed over
  spare_loans: List<u32> = [],
  events_since_restock: Size = 0,
  watched_pools: [i16; n]?,
  pub readonly refused: [i16; n],  // negative in each lane that has refused a request
  // For the latest run, the position of the last request that found the watched pool empty, or -1.
  pub readonly last_misses: [i16; n],
}

// `free` has a list for each candidate that's still running, and `watched` is empty or has a pool
// for each. Each pool's own slots end at its entry in `slot_ends`. Nobody may hold a borrowed block
// yet.
pub fn LanePools.new<n>(free: [List<Count>?], watched: [Size], slot_ends: [Slot]) -> LanePools<n> {
  require free.size <= n, slot_ends.size <= most_pools

  var reserves = List<[Count; n]>.filled(slot_ends.size, [0; n])
  var refused = [i16(-1); n], watched_pools = [i16(0); n]
  for lane, candidate in free {
    counts = candidate else continue
    refused[lane] = 0
    for pool, count in counts { reserves[pool][lane] = count }
  }

  for lane, pool in watched { watched_pools[lane] = i16(pool) }
  var holders = List<Holder>()
  holders.reserve(slot_ends[slot_ends.size - 1])
  for pool, end in slot_ends { holders.grow_to(end, Holder { pool: u16(pool) }) }

  var pools = LanePools<n> {
    at_hand: List<[i16; n]>.filled(slot_ends.size + window, [0; n]),
    reserves,
    holders,
    hops: [[0; n]],
    watched_pools: if watched.is_empty() { none } else { watched_pools },
    refused,
    last_misses: [-1; n],
  }

  pools.restock()
  pools
}

// The fewest free blocks that a pool has, in the lanes that haven't refused a request.
pub simd fn LanePools.least_free(self, pool: Size) -> Count {
  (reserve, at_hand) = (@reserves[pool], @at_hand[pool])
  var least = Count.max_value()
  for lane in 0..n {
    if @refused[lane] == 0 { least = min(least, reserve[lane] + Count(at_hand[lane])) }
  }

  least
}

// Counts the slots in a range that hold a borrowed block in any lane.
pub simd fn LanePools.borrower_count(self, first: Slot, end: Slot) -> Count {
  Count(@holders[first..end].count(holder => holder.loan != 0))
}

// A lane that has refused is given plenty, so that it stops slowing the others by borrowing.
simd fn LanePools.restock(edit self) {
  refused = copy @refused
  for pool, edit reserve in @reserves {
    edit at_hand = @at_hand[pool]
    for lane in 0..n {
      free = reserve[lane] + Count(at_hand[lane])
      reserve[lane] = free - min(free, stock)
      at_hand[lane] = if refused[lane] < 0 { stock } else { i16(min(free, stock)) }
    }
  }

  @events_since_restock = 0
}

// Serves the events until a lane refuses one, and returns that one's position.
pub fn LanePools.run(edit self, events: [Code]) -> Size? {
  require events.size <= piece_size

  @last_misses = [-1; n]
  refused_at = @serve(events)
  @events_since_restock += events.size
  if refused_at is not none or @events_since_restock + piece_size > stock { @restock() }
  refused_at
}

simd fn LanePools.serve(edit self, events: [Code]) -> Size? {
  edit at_hand = @at_hand[..]
  edit holders = @holders[..]
  for at, code in events {
    edit holder = holders[slot_of(code)]
    if holder.loan != 0 {
      repay(edit at_hand, holder, @hops[holder.loan])
      @spare_loans.push(replace(edit holder.loan, 0))
      continue
    }

    change = 2 * i16(code & 1) - 1
    var free = [i16(0); n]
    for lane in 0..n { free[lane] = at_hand[holder.pool][lane] +% change }
    if not has_negative(free) {
      at_hand[holder.pool] = free
      continue
    }

    var asking = [i16(-1); n], hops = [i16(0); n]
    is_served = borrow(edit at_hand, edit holder, edit asking, edit hops)
    holder.loan = @spare_loans.pop() else { u32(@hops.size) }
    if holder.loan == @hops.size { @hops.push(hops) } else { @hops[holder.loan] = hops }
    if @watched_pools is some(watched) {
      note_misses(edit @last_misses, watched, holder.pool, hops, i16(at))
    }

    if not is_served {
      for lane in 0..n { @refused[lane] |= asking[lane] }
      return at
    }
  }

  none
}

inline fn note_misses<n>(
  edit last_misses: [i16; n],
  watched: [i16; n],
  proper_pool: u16,
  hops: [i16; n],
  position: i16,
) {
  var misses = last_misses, distances = [u16(0); n]
  for lane in 0..n { distances[lane] = u16.wrap(watched[lane]) -% proper_pool }
  for lane in 0..n {
    misses[lane] = if distances[lane] < u16.wrap(hops[lane]) { position } else { misses[lane] }
  }

  last_misses = misses
}

inline fn has_negative<n>(numbers: [i16; n]) -> Bool {
  var signs = [i16(0); vector_size]
  for vector in 0..n / vector_size {
    for lane in 0..vector_size { signs[lane] |= numbers[vector * vector_size + lane] }
  }

  masks.bitmask_x32(lane => signs[lane] < 0) != 0
}

// Takes a block in each lane that's asking, which is -1 until it has one. Returns whether all do.
inline fn borrow<n>(
  edit at_hand: [[i16; n]],
  edit holder: Holder,
  edit asking: [i16; n],
  edit hops: [i16; n],
) -> Bool {
  var first = Int(holder.pool)
  while first + window <= at_hand.size {
    edit near = at_hand[first..first + window]
    for pool in 0..window {
      var free = near[pool]
      for lane in 0..n {
        free[lane] +%= asking[lane]
        asking[lane] = free[lane] >> 15
        free[lane] -%= asking[lane]
        hops[lane] -%= asking[lane]
      }

      near[pool] = free
    }

    first += window
    holder.reach = u16(first)
    if not has_negative(asking) { return true }
  }

  false
}

inline fn repay<n>(edit at_hand: [[i16; n]], holder: Holder, hops: [i16; n]) {
  var left = copy hops
  for first in Int(holder.pool)..holder.reach by window {
    edit near = at_hand[first..first + window]
    for pool in 0..window {
      var free = near[pool]
      for lane in 0..n {
        free[lane] = if left[lane] == i16(pool) { free[lane] +% 1 } else { free[lane] }
      }

      near[pool] = free
    }

    for lane in 0..n { left[lane] -%= window }
  }
}

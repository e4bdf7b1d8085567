// How many blocks each pool has free, for n candidates at once, with one in each vector lane.
part proofs/lane_pools

import masks
import ./codes { Code, Slot, is_release, piece_size, slot_of }
import ./demand { are_grouped }
import ./rule { State, holders_between, just, next_free, nowhere }
import ./sizes { Count }

// The number of lanes is a multiple of this.
pub const vector_size = 32

// A lane can't tell more pools apart.
pub const most_pools = 32_000

// A lane has at most this many of a pool's free blocks at hand, and the rest in reserve. It's
// restocked within as many events, so it neither runs out early nor wraps.
const stock = 16_000

// How many pools a borrower looks at in one step.
const window = 4

// `loan` is an index into `hops`, or 0 if no lane has borrowed. Its lenders are all below `reach`.
data Holder { pool: u16, reach: u16 = 0, loan: u32 = 0 }

pub type LanePools<n> {
  at_hand: List<[i16; n]>,  // padded with a window of empty pools
  reserves: List<[Count; n]>,
  holders: List<Holder>,
  hops: List<[i16; n]>,  // for each loan, how many pools each lane passed over
  spare_loans: List<u32> = [],
  events_since_restock: Size = 0,
  watched_pools: [i16; n]?,
  pub readonly refused: [i16; n],  // negative in each lane that has refused a request
  // For the latest run, the position of the last request that found the watched pool empty, or -1.
  pub readonly last_misses: [i16; n],
}
  claim @lanes().is_sound()

// A lane has refused a request just if the state has, and until then it has the state's numbers.
pub spec fn LanePools.mirrors(self, lane: Int, state: State) -> Bool {
  @lanes().mirrors(lane, state)
}

// `free` has a list for each candidate that's still running, and `watched` is empty or has a pool
// for each. Each pool's own slots start at its entry in `first_slots`, and end at the next. Nobody
// may hold a borrowed block yet.
pub fn LanePools.new<n>(
  free: [List<Count>?],
  watched: [Size],
  first_slots: [Slot],
) -> LanePools<n> {
  require free.size <= n, 1 < first_slots.size <= most_pools + 1
  claim every lane, candidate in free {
    every state: State {
      if is_start(state, candidate, first_slots) { result.mirrors(lane, state) }
    }
  }

  var reserves = List<[Count; n]>.filled(first_slots.size - 1, [0; n])
  var refused = [i16(-1); n], watched_pools = [i16(0); n]
  for lane, candidate in free {
    invariant every other in 0..n {
      refused[other] == if other < lane and free[other] is not none { 0 } else { -1 }
    }

    invariant every done in 0..lane {
      every pool, count in free[done] else [] {
        pool < reserves.size and reserves[pool][done] == count
      }
    }

    counts = candidate else continue
    refused[lane] = 0
    set_lane(edit reserves, lane, counts)
  }

  for lane, pool in watched { watched_pools[lane] = i16(pool) }

  // Nothing is at hand yet, so a restock is due.
  var pools = LanePools<n> {
    at_hand: List<[i16; n]>.filled(reserves.size + window, [0; n]),
    reserves,
    holders: holders_for(first_slots),
    hops: [[0; n]],
    events_since_restock: stock,
    watched_pools: if watched.is_empty() { none } else { watched_pools },
    refused,
    last_misses: [-1; n],
  }

  prove every lane, candidate in free {
    every state: State {
      if is_start(state, candidate, first_slots) { pools.mirrors(lane, state) }
    }
  }

  pools.restock()
  pools
}

pub spec fn is_start(state: State, free: List<Count>?, first_slots: [Slot]) -> Bool {
  counts = free else return state.has_refused
  not state.has_refused
    and are_grouped(state.proper_pools, first_slots)
    and counts.size == first_slots.size - 1
    and state.free.size == counts.size
    and state.sources.size == state.proper_pools.size
    and (every pool, count in counts { state.free[pool] == count })
    and every slot, source in state.sources {
      source == nowhere or source == state.proper_pools[slot]
    }
}

inline fn set_lane<n>(edit reserves: [[Count; n]], lane: Size, counts: [Count]) {
  claim every pool, reserve in reserves {
    every other in 0..n {
      reserve[other]
        == if other == lane and pool < counts.size {
          counts[pool]
        } else {
          (old reserves)[pool][other]
        }
    }
  }

  for pool, count in counts { reserves[pool][lane] = count }
}

fn holders_for(first_slots: [Slot]) -> List<Holder> {
  claim result.size >= first_slots[first_slots.size - 1] or first_slots.size == 1
  claim every slot, holder in result { is_new_holder(holder, slot, first_slots) }

  var holders = List<Holder>()
  holders.reserve(first_slots[first_slots.size - 1])
  for pool in 0..first_slots.size - 1 {
    holders.grow_to(first_slots[pool + 1], Holder { pool: u16(pool) })
  }

  holders
}

// The fewest free blocks that a pool has, in the lanes that haven't refused a request.
pub simd fn LanePools.least_free(self, pool: Size) -> Count {
  claim @has_free(pool, result)

  (reserve, at_hand) = (@reserves[pool], @at_hand[pool])
  var least = Count.max_value()
  for lane in 0..n {
    if @refused[lane] == 0 { least = min(least, reserve[lane] + Count(at_hand[lane])) }
  }

  least
}

// Counts the slots in a range that hold a borrowed block in any lane.
pub simd fn LanePools.borrower_count(self, first: Slot, end: Slot) -> Count {
  claim @has_loans(first, end, result)

  Count(@holders[first..end].count(holder => holder.loan != 0))
}

// A lane that has refused is given plenty, so that it stops slowing the others by borrowing.
simd fn LanePools.restock(edit self) {
  spec before = (old self).lanes()
  claim @events_since_restock == 0
  claim every lane in 0..n {
    every state: State {
      if before.mirrors(lane, state) { @mirrors(lane, state) }
    }
  }

  refused = copy @refused
  for pool in 0..@reserves.size {
    restock_pool(edit @at_hand[pool], edit @reserves[pool], refused)
  }

  @events_since_restock = 0
}

inline fn restock_pool<n>(edit at_hand: [i16; n], edit reserve: [Count; n], refused: [i16; n]) {
  claim every lane in 0..n {
    is_stocked(
      at_hand[lane],
      reserve[lane],
      Int((old reserve)[lane]) + (old at_hand)[lane],
      refused[lane],
    )
  }

  for lane in 0..n {
    free = reserve[lane] + Count(at_hand[lane])
    reserve[lane] = free - min(free, stock)
    at_hand[lane] = if refused[lane] < 0 { stock } else { i16(min(free, stock)) }
  }
}

// Each lane has followed the rule since `start`, and none has refused an event before `refused_at`.
spec fn follows_rule<n>(
  before: Lanes<n>,
  after: Lanes<n>,
  events: [Code],
  start: Int,
  refused_at: Size?,
) -> Bool {
  served = refused_at else events.size
  end = served + Int(refused_at is not none)
  start <= served and end <= events.size and after.have_run(before, events, start, served, end)
}

// Serves the events from `start` until a lane refuses one, and returns that one's position.
pub fn LanePools.run(edit self, events: [Code], start: Size) -> Size? {
  require start <= events.size <= piece_size
  claim follows_rule((old self).lanes(), @lanes(), events, start, result)

  @last_misses = [-1; n]
  if @events_since_restock + piece_size > stock { @restock() }
  refused_at = @serve(events, start)
  if refused_at is not none { @restock() }
  refused_at
}

simd fn LanePools.serve(edit self, events: [Code], start: Size) -> Size? {
  spec first = (old self).lanes()
  proved require start <= events.size, @events_since_restock + events.size <= stock
  claim follows_rule(first, @lanes(), events, start, result)

  edit at_hand = @at_hand[..]
  edit holders = @holders[..]
  spec var lanes = first
  for at in start..events.size {
    invariant lanes == Lanes<n> {
      ..first,
      at_hand,
      holders,
      hops: @hops,
      spare_loans: @spare_loans,
      drift: first.drift + at - start,
    }

    invariant lanes.is_sound() and lanes.have_run(first, events, start, at, at)

    code = events[at]
    spec before = lanes
    spec lanes.drift += 1
    edit holder = holders[slot_of(code)]
    if holder.loan != 0 {
      repay(edit at_hand, holder, @hops[holder.loan])
      @spare_loans.push(replace(edit holder.loan, 0))
      spec lanes = Lanes<n> { ..lanes, at_hand, holders, spare_loans: @spare_loans }
      proof repayment_is_right(before, lanes, code)
      continue
    }

    free = added(at_hand[holder.pool], 2 * i16(code & 1) - 1)
    if not has_negative(free) {
      at_hand[holder.pool] = free
      spec lanes = Lanes<n> { ..lanes, at_hand }
      proof own_block_is_right(before, lanes, code)
      continue
    }

    var asking = [i16(-1); n], hops = [i16(0); n]
    is_served = borrow(edit at_hand, edit holder, edit asking, edit hops)
    holder.loan = @spare_loans.pop() else { u32(@hops.size) }
    if holder.loan == @hops.size { @hops.push(hops) } else { @hops[holder.loan] = hops }
    if @watched_pools is some(watched) {
      note_misses(edit @last_misses, watched, holder.pool, hops, i16(at))
    }

    if not is_served { note_refusals(edit @refused, asking) }
    spec lanes = Lanes<n> {
      ..lanes,
      at_hand,
      holders,
      hops: @hops,
      spare_loans: @spare_loans,
      refused: @refused,
    }

    proof loan_is_right(before, lanes, code, asking)
    proof one_more_event(first, before, lanes, events, start, at)
    if not is_served {
      @events_since_restock += at + 1 - start
      return at
    }
  }

  @events_since_restock += events.size - start
  none
}

inline fn added<n>(numbers: [i16; n], change: i16) -> [i16; n] {
  claim every lane in 0..n { result[lane] == numbers[lane] +% change }

  var sums = [i16(0); n]
  for lane in 0..n { sums[lane] = numbers[lane] +% change }
  sums
}

inline fn note_refusals<n>(edit refused: [i16; n], asking: [i16; n]) {
  proved require every lane in 0..n { -1 <= asking[lane] <= 0 }
  claim every lane in 0..n {
    refused[lane] == if asking[lane] == 0 { (old refused)[lane] } else { -1 }
  }

  for lane in 0..n { refused[lane] |= asking[lane] }
}

inline fn note_misses<n>(
  edit last_misses: [i16; n],
  watched: [i16; n],
  proper_pool: u16,
  hops: [i16; n],
  position: i16,
) {
  var misses = last_misses, distances = [u16(0); n]
  for lane in 0..n { distances[lane] = u16.wrap(watched[lane]) -% proper_pool }
  for lane in 0..n {
    misses[lane] = if distances[lane] < u16.wrap(hops[lane]) { position } else { misses[lane] }
  }

  last_misses = misses
}

inline fn has_negative<n>(numbers: [i16; n]) -> Bool {
  claim result == any lane in 0..n { numbers[lane] < 0 }

  var signs = [i16(0); vector_size]
  for vector in 0..n / vector_size {
    invariant every lane in 0..vector * vector_size {
      numbers[lane] >= 0 or signs[lane % vector_size] < 0
    }

    invariant (any lane in 0..n { numbers[lane] < 0 })
      or every lane in 0..vector_size { signs[lane] >= 0 }

    add_signs(edit signs, numbers, vector * vector_size)
  }

  mask = masks.bitmask_x32(lane => signs[lane] < 0)
  mask != 0
}

inline fn add_signs<n>(edit signs: [i16; vector_size], numbers: [i16; n], first: Size) {
  proved require first + vector_size <= n
  claim every lane in 0..vector_size {
    (signs[lane] < 0) == ((old signs)[lane] < 0 or numbers[first + lane] < 0)
  }

  for lane in 0..vector_size { signs[lane] |= numbers[first + lane] }
}

// Takes a block in each lane that's asking, which is -1 until it has one. Returns whether all do.
inline fn borrow<n>(
  edit at_hand: [[i16; n]],
  edit holder: Holder,
  edit asking: [i16; n],
  edit hops: [i16; n],
) -> Bool {
  proved require holder.pool + window <= at_hand.size <= most_pools + window
  proved require every lane in 0..n { asking[lane] == -1 and hops[lane] == 0 }
  proved require every free in at_hand {
    every lane in 0..n { free[lane] >= 0 }
  }

  claim holder.pool == old holder.pool
    and holder.loan == old holder.loan
    and holder.reach <= at_hand.size
  claim holder.pool <= holder.reach and (holder.reach - holder.pool) % window == 0
  claim have_looked(old at_hand, at_hand, holder.pool, holder.reach, asking, hops)
  claim if result {
    every lane in 0..n { asking[lane] == 0 }
  } else {
    holder.reach + window > at_hand.size
  }

  var first = Int(holder.pool)
  while first + window <= at_hand.size {
    invariant (first == holder.pool or first == holder.reach)
      and (first - holder.pool) % window == 0

    edit near = at_hand[first..first + window]
    for pool in 0..window {
      invariant have_looked(old at_hand, at_hand, holder.pool, first + pool, asking, hops)

      near[pool] = after_asking(near[pool], edit asking, edit hops)
    }

    first += window
    holder.reach = u16(first)
    if not has_negative(asking) { return true }
  }

  false
}

inline fn after_asking<n>(
  at_hand: [i16; n],
  edit asking: [i16; n],
  edit hops: [i16; n],
) -> [i16; n] {
  proved require every lane in 0..n {
    -1 <= asking[lane] <= 0 and at_hand[lane] >= 0 and hops[lane] < i16.max_value()
  }

  claim every lane in 0..n {
    is_taken = (old asking)[lane] == -1 and at_hand[lane] > 0
    result[lane] == at_hand[lane] - Int(is_taken)
      and asking[lane] == (old asking)[lane] + Int(is_taken)
      and hops[lane] == (old hops)[lane] - asking[lane]
  }

  var free = copy at_hand
  for lane in 0..n {
    free[lane] +%= asking[lane]
    asking[lane] = free[lane] >> 15
    free[lane] -%= asking[lane]
    hops[lane] -%= asking[lane]
  }

  free
}

inline fn repay<n>(edit at_hand: [[i16; n]], holder: Holder, hops: [i16; n]) {
  proved require at_hand.size <= most_pools + window, every lane in 0..n { hops[lane] >= 0 }
  proved require holder.pool <= holder.reach, (holder.reach - holder.pool) % window == 0
  claim are_repaid(old at_hand, at_hand, holder.pool, holder.reach, hops)

  var left = copy hops, first = Int(holder.pool)
  while first < holder.reach {
    invariant holder.pool <= first <= holder.reach and (first - holder.pool) % window == 0
    invariant every lane in 0..n { left[lane] == Int(holder.pool) + hops[lane] - first }

    edit near = at_hand[first..first + window]
    for pool in 0..window {
      invariant are_repaid(old at_hand, at_hand, holder.pool, first + pool, hops)

      near[pool] = after_repaying(near[pool], left, i16(pool))
    }

    left = added(left, -window)
    first += window
  }
}

inline fn after_repaying<n>(at_hand: [i16; n], lenders: [i16; n], pool: i16) -> [i16; n] {
  claim every lane in 0..n {
    result[lane] == if lenders[lane] == pool { at_hand[lane] +% 1 } else { at_hand[lane] }
  }

  var free = copy at_hand
  for lane in 0..n {
    free[lane] = if lenders[lane] == pool { free[lane] +% 1 } else { free[lane] }
  }

  free
}

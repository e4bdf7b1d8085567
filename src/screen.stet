// Rules out candidates quickly, so that only a promising one needs a replay in real pools.
//
// Whether a request is refused depends only on how many blocks are free, and not on which. So this
// keeps just those numbers, and runs a batch of candidates through a trace side by side, one in
// each vector lane.
import masks
import ./codes { Code, piece_size, slot_of }
import ./shortages { next_shortage }
import ./sizes { Count }
import ./timeline { Timeline }

pub const batch_size = 32

// A lane can't tell more pools apart. Past that, a scope has to merge the rest.
pub const most_pools = 32_000

// How much of a trace to screen. The pools from `top` upward are merged into one, which is quicker,
// and can hide a refusal but never cause one.
pub data Scope { event_count: Size, top: Size where it < most_pools }

// Returns a mask with a bit set for each candidate that's seen to refuse a request.
pub fn refused_lanes(batch: [List<Count>], timeline: Timeline, scope: Scope) -> u32 {
  require 1 <= batch.size <= batch_size

  all_lanes = u32.max_value() >> (batch_size - batch.size)
  var refused: u32 = 0, stretch: Size = 0, least = least_counts(batch, refused)
  while next_shortage(timeline, stretch, least) is some(found) {
    shortage = shortages.Shortage { ..found, lowest: min(found.lowest, scope.top) }
    stretch = shortage.start
    var pools = LanePools.new(batch, timeline, stretch, scope.top, refused | ~all_lanes)
    loop {
      if timeline.start_of(stretch) >= scope.event_count { return refused }
      timeline.each_piece(stretch, shortage.lowest, (_, piece) => pools.run(piece))
      if pools.refused & all_lanes != refused {
        refused = pools.refused & all_lanes
        if refused == all_lanes { return refused }
        least = least_counts(batch, refused)
      }

      stretch += 1
      is_over = shortage.is_over(
        timeline,
        stretch,
        least,
        free: pool => pools.least_free(min(pool, scope.top)),
        borrowers: pool => pools.borrowers[pool],
      )
      if is_over { break }
    }
  }

  refused
}

// Each pool's smallest count, among the candidates that are still in the running.
fn least_counts(batch: [List<Count>], refused: u32) -> List<Count> {
  var least = List.filled(batch[0].size, Count.max_value())
  for lane, counts in batch {
    if (refused >> lane) & 1 == 1 { continue }
    for pool, edit count in least { count = min(count, counts[pool]) }
  }

  least
}

// One number for each candidate in a batch.
type Lanes = [i16; batch_size]

// A lane has at most this many of a pool's free blocks at hand, and the rest in reserve. It's
// restocked within as many events, so it neither runs out early nor wraps.
const stock = 16_000

// How many pools a borrower looks at in one step.
const window = 4

// `loan` is an index into `hops`, or 0 if no lane has borrowed. Its lenders are all below `reach`.
data Holder { pool: u16, reach: u16 = 0, loan: u32 = 0 }

// Above the top pool is a window of spare ones, which take the refused requests.
type LanePools {
  at_hand: List<Lanes>,
  reserves: List<[Count; batch_size]>,
  holders: List<Holder>,
  borrowers: List<Count>,                 // how many of each pool's requests have a loan
  hops: List<Lanes> = [[0; batch_size]],  // for each loan, how many pools each lane passed over
  spare_loans: List<u32> = [],
  events_since_restock: Size = 0,
  refused: u32,
}

// Nobody may hold a borrowed block as the stretch starts.
fn LanePools.new(
  batch: [List<Count>],
  timeline: Timeline,
  stretch: Size,
  top: Size,
  refused: u32,
) -> LanePools {
  var reserves = List<[Count; batch_size]>.filled(top + 1, [0; batch_size])
  live = timeline.stretches[stretch].live
  for lane, counts in batch {
    if (refused >> lane) & 1 == 1 { continue }
    for pool, count in counts { reserves[min(pool, top)][lane] += count - live[pool] }
  }

  var holders = List<Holder>()
  holders.reserve(timeline.slot_count())
  for pool, end in timeline.first_slots[1..] {
    holders.grow_to(end, Holder { pool: u16(min(pool, top)) })
  }

  at_hand = List<Lanes>.filled(top + 1 + window, [0; batch_size])
  var pools = LanePools {
    at_hand,
    reserves,
    holders,
    borrowers: List.filled(live.size, 0),
    refused,
  }

  pools.restock()
  pools
}

fn LanePools.least_free(self, pool: Size) -> Count {
  var least = Count.max_value()
  for lane in 0..batch_size {
    if (@refused >> lane) & 1 == 1 { continue }
    least = min(least, @reserves[pool][lane] + Count(@at_hand[pool][lane]))
  }

  least
}

// A lane that has been refused is given plenty, so that it stops slowing the others by borrowing.
simd fn LanePools.restock(edit self) {
  refused = @refused
  for pool, edit reserve in @reserves {
    edit at_hand = @at_hand[pool]
    for lane in 0..batch_size {
      free = reserve[lane] + Count(at_hand[lane])
      reserve[lane] = free - min(free, stock)
      at_hand[lane] = if (refused >> lane) & 1 == 1 { stock } else { i16(min(free, stock)) }
    }
  }

  @at_hand[@reserves.size..].fill([stock; batch_size])
  @events_since_restock = 0
}

fn LanePools.run(edit self, piece: [Code]) {
  refused_before = @refused
  @serve(piece)
  @events_since_restock += piece.size
  if @refused != refused_before or @events_since_restock + piece_size > stock { @restock() }
}

simd fn LanePools.serve(edit self, piece: [Code]) {
  edit at_hand = @at_hand[..]
  edit holders = @holders[..]
  for code in piece {
    edit holder = holders[slot_of(code)]
    if holder.loan != 0 {
      repay(edit at_hand, holder, @hops[holder.loan])
      @spare_loans.push(replace(edit holder.loan, 0))
      @borrowers[holder.pool] -= 1
      continue
    }

    change = 2 * i16(code & 1) - 1
    var free = at_hand[holder.pool]
    for lane in 0..batch_size { free[lane] +%= change }
    if masks.bitmask_x32(lane => free[lane] < 0) == 0 {
      at_hand[holder.pool] = free
      continue
    }

    hops = borrow(edit at_hand, edit holder)
    past_top = i16(@reserves.size - holder.pool)
    @refused |= masks.bitmask_x32(lane => hops[lane] == past_top)
    if @spare_loans.is_empty() {
      @spare_loans.push(u32(@hops.size))
      @hops.push([0; batch_size])
    }

    holder.loan = @spare_loans.pop() else panic("there's a spare loan")
    @hops[holder.loan] = hops
    @borrowers[holder.pool] += 1
  }
}

// Takes a block in each lane, and returns how many empty pools each passed over.
inline fn borrow(edit at_hand: [Lanes], edit holder: Holder) -> Lanes {
  var asking: Lanes = [-1; batch_size], hops: Lanes = [0; batch_size], first = Int(holder.pool)
  loop {
    edit near = at_hand[first..first + window]
    for pool in 0..window {
      var free = near[pool]
      for lane in 0..batch_size {
        free[lane] +%= asking[lane]
        asking[lane] = free[lane] >> 15
        free[lane] -%= asking[lane]
        hops[lane] -%= asking[lane]
      }

      near[pool] = free
    }

    first += window
    if masks.bitmask_x32(lane => asking[lane] < 0) == 0 { break }
  }

  holder.reach = u16(first)
  hops
}

inline fn repay(edit at_hand: [Lanes], holder: Holder, hops: Lanes) {
  var left = copy hops
  for first in Int(holder.pool)..holder.reach by window {
    edit near = at_hand[first..first + window]
    for pool in 0..window {
      var free = near[pool]
      for lane in 0..batch_size {
        free[lane] = if left[lane] == 0 { free[lane] +% 1 } else { free[lane] }
        left[lane] -%= 1
      }

      near[pool] = free
    }
  }
}

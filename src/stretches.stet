// Cuts a sequence into stretches, and notes what's live in each, so that a replay can skip most of
// them.
part proofs/stretches

import masks
import ./codes { Code, Codes, piece_size, slot_of, whole_piece }
import ./demand { Demand, peaks_join }
import ./sizes { Count }

// The lists of counts have one for each proper pool.
pub data Stretch {
  start: Size,  // the index of its first event
  end: Size,
  live_slots: List<u64>,     // a bit for each slot that's live at the start
  live: List<Count>,         // the live requests at the start
  peaks: List<Count>,        // the most that are live during the stretch
  later_peaks: List<Count>,  // the most from its start to the end of the sequence
}

// The stretch's lists, apart from its later peaks, are what the events add up to.
pub spec fn Stretch.sums_up(self, demand: Demand) -> Bool {
  @live.size == demand.pool_count
    and @peaks.size == demand.pool_count
    and @later_peaks.size == demand.pool_count
    and marks_live(@live_slots, demand, @start)
    and every pool in 0..demand.pool_count {
      @live[pool] == demand.live(pool, @start) and @peaks[pool] == demand.peak(pool, @start, @end)
    }
}

pub spec fn Stretch.looks_ahead(self, demand: Demand) -> Bool {
  every pool, peak in @later_peaks { peak == demand.peak(pool, @start, demand.codes.size) }
}

spec fn marks_live(words: [u64], demand: Demand, moment: Int) -> Bool {
  demand.proper_pools.size <= 64 * words.size and every slot in 0..demand.proper_pools.size {
    has_bit(words[slot / 64], slot % 64) == demand.is_live(slot, moment)
  }
}

// The stretches follow one another from the sequence's start, and each is summed up rightly.
pub spec fn are_summaries(stretches: [Stretch], demand: Demand) -> Bool {
  are_tallied(stretches, demand)
    and stretches.size > 0
    and stretches[stretches.size - 1].start == demand.codes.size
    and every stretch in stretches { stretch.looks_ahead(demand) }
}

spec fn are_tallied(stretches: [Stretch], demand: Demand) -> Bool {
  every at, stretch in stretches {
    stretch.start == (if at == 0 { 0 } else { stretches[at - 1].end })
      and stretch.start <= stretch.end <= demand.codes.size
      and stretch.sums_up(demand)
  }
}

// Also returns, for each pool, the most requests that are live at once for it and all larger pools.
pub fn summarize(
  codes: Codes,
  proper_pools: [u32],
  pool_count: Size,
  stretch_size: Size,
) -> (List<Stretch>, List<Count>) {
  spec demand = Demand { codes: codes.all(), proper_pools, pool_count }
  proved require pool_count > 0, every pool in proper_pools { pool < pool_count }
  claim demand.is_valid() and are_summaries(result.0, demand)
  claim result.1.size == pool_count
  claim every pool, peak in result.1 { peak == demand.peak_upward(pool) }

  var tally = Tally.new(proper_pools.size, pool_count), stretches = List<Stretch>(), start: Size = 0
  loop {
    invariant start == (stretches.last()?.end else 0) and are_tallied(stretches, demand)

    end = min(start + stretch_size, codes.count())
    stretches.push(tally.add_stretch(codes, proper_pools, start, end, proof_only(demand)))
    if start == codes.count() { break }
    start = end
  }

  note_later_peaks(edit stretches, proof_only(demand))
  (stretches, take tally.peaks_upward)
}

fn note_later_peaks(edit stretches: [Stretch], demand: ProofOnly<Demand>) {
  proved require are_tallied(stretches, demand)
  proved require stretches.size > 0 and stretches[stretches.size - 1].start == demand.codes.size
  claim are_summaries(stretches, demand)

  var later_peaks = copy stretches[stretches.size - 1].live
  for at in reverse 0..stretches.size {
    spec start = if at == 0 { 0 } else { (old stretches)[at - 1].end }

    invariant stretches.size == old stretches.size and later_peaks.size == demand.pool_count
    invariant every index, stretch in stretches {
      stretch == Stretch { ..(old stretches)[index], later_peaks: stretch.later_peaks }
        and stretch.later_peaks.size == demand.pool_count
    }

    invariant every pool, peak in later_peaks {
      peak == demand.peak(pool, start, demand.codes.size)
    }

    invariant every index in at..stretches.size { stretches[index].looks_ahead(demand) }

    edit stretch = stretches[at]
    for pool in 0..later_peaks.size {
      invariant later_peaks.size == demand.pool_count
      invariant every other, peak in later_peaks {
        peak == demand.peak(
          other,
          if other < pool { stretch.start } else { stretch.end },
          demand.codes.size,
        )
      }

      proof peaks_join(demand, pool, pool + 1, stretch.start, stretch.end, demand.codes.size)
      later_peaks[pool] = max(later_peaks[pool], stretch.peaks[pool])
    }

    stretch.later_peaks.copy_from(later_peaks)
  }
}

// Counts the live requests as the events go by.
type Tally {
  is_released: List<u8>,  // for each slot, and padded to a whole number of masks
  live: List<Count>,
  peaks: List<Count>,
  live_upward: List<Count>,
  peaks_upward: List<Count>,
}

fn Tally.new(slot_count: Size, pool_count: Size) -> Tally {
  zeros = List.filled(pool_count, Count(0))
  is_released = List.filled(slot_count.round_up(64), u8(1))
  Tally { is_released, live: zeros, peaks: zeros, live_upward: zeros, peaks_upward: zeros }
}

fn Tally.add_stretch(
  edit self,
  codes: Codes,
  proper_pools: [u32],
  start: Size,
  end: Size,
  demand: ProofOnly<Demand>,
) -> Stretch {
  proved require demand.codes == codes.all() and demand.proper_pools == proper_pools
  proved require start <= end <= demand.codes.size and @is_at(demand, start)
  claim @is_at(demand, end)
  claim result.start == start and result.end == end and result.sums_up(demand)

  live_slots = @live_slots()
  live = copy @live
  @peaks = live
  codes.each_piece(start, end, 0, (at, piece) => {
    proof whole_piece(piece, demand.codes, at, min(at + piece_size, end))
    @add(piece, proper_pools, demand, start, at)
  })

  Stretch { start, end, live_slots, live, peaks: @peaks, later_peaks: @peaks }
}

simd fn Tally.live_slots(self) -> List<u64> {
  claim result.size == @is_released.size / 64
  claim every slot in 0..64 * result.size {
    has_bit(result[slot / 64], slot % 64) == (@is_released[slot] == 0)
  }

  var words = List.filled(@is_released.size / 64, u64(0))
  for at, edit word in words {
    flags = @is_released[at * 64..at * 64 + 64]
    word = masks.bitmask_x64(slot => flags[slot] == 0)
  }

  words
}

const group_size = 32

// A change to the live requests of each pool in a group, and then to those from each pool upward.
const lane_count = 2 * group_size
type Changes = [i16; lane_count]

// Those of a request and a release, for each pool in a group and then for any pool above it.
const steps: List<Changes> = List.filled_by(2 * (group_size + 1), kind => {
  var step: Changes = [0; lane_count]
  (pool, change) = (kind / 2, i16(1 - 2 * (kind % 2)))
  if pool < group_size { step[pool] = change }
  step[group_size..min(group_size + pool + 1, lane_count)].fill(change)
  step
})

// Follows a group of pools at once, in vector lanes. No change can wrap, since a piece is short.
// The piece begins at `start`, and its stretch at `since`.
fn Tally.add(
  edit self,
  piece: [Code],
  proper_pools: [u32],
  demand: ProofOnly<Demand>,
  since: Size,
  start: Size,
) {
  require piece.size <= piece_size
  spec end = start + piece.size
  proved require is_part(piece, proper_pools, demand, start) and since <= start
  proved require @is_at(demand, start)
  proved require every pool, peak in @peaks { peak == demand.peak(pool, since, start) }
  claim @is_at(demand, end)
  claim every pool, peak in @peaks { peak == demand.peak(pool, since, end) }

  var first: Size = 0
  while first < @live.size {
    (changes, rises) =
      add_up(piece, proper_pools, first, edit @is_released[..proper_pools.size], demand, start)
    for pool in first..min(first + group_size, @live.size) {
      invariant every other, peak in @peaks {
        moment = if other < pool { end } else { start }
        @counts_pool(demand, other, moment) and peak == demand.peak(other, since, moment)
      }

      (own, upward) = (pool - first, pool - first + group_size)
      proof {
        peaks_join(demand, pool, pool + 1, since, start, end)
        peaks_join(demand, pool, demand.pool_count, 0, start, end)
      }

      @peaks[pool] = max(@peaks[pool], @live[pool] + Count(rises[own]))
      @live[pool] = Count(Int(@live[pool]) + changes[own])
      @peaks_upward[pool] = max(@peaks_upward[pool], @live_upward[pool] + Count(rises[upward]))
      @live_upward[pool] = Count(Int(@live_upward[pool]) + changes[upward])
    }

    first += group_size
  }
}

// Returns a piece's changes to the group that starts at `first`, and the highest that each reached.
simd fn add_up(
  piece: [Code],
  proper_pools: [u32],
  first: Size,
  edit is_released: [u8],
  demand: ProofOnly<Demand>,
  start: Size,
) -> (Changes, Changes) {
  require is_released.size == proper_pools.size
  spec end = start + piece.size
  proved require piece.size <= piece_size and is_part(piece, proper_pools, demand, start)
  proved require flags_released(is_released, demand, if first == 0 { start } else { end })
  claim flags_released(is_released, demand, end)
  claim every lane in 0..lane_count {
    lane_is_at(result.0, result.1, lane, first, demand, start, end)
  }

  var changes: Changes = [0; lane_count], rises: Changes = [0; lane_count]
  for at, code in piece {
    invariant flags_released(is_released, demand, if first == 0 { start + at } else { end })
    invariant every lane in 0..lane_count {
      lane_is_at(changes, rises, lane, first, demand, start, start + at)
    }

    if first == 0 and replace(edit is_released[slot_of(code)], u8(code & 1)) == code & 1 {
      panic("a slot is requested and released in turn")
    }

    pool = Int(proper_pools[slot_of(code)]) - first
    if pool < 0 { continue }
    take_step(2 * min(pool, group_size) + Int(code & 1), edit changes, edit rises)
  }

  (changes, rises)
}

inline fn take_step(kind: Size, edit changes: Changes, edit rises: Changes) {
  proved require every lane in 0..lane_count { -piece_size <= changes[lane] <= piece_size }
  claim every lane in 0..lane_count {
    changes[lane] == (old changes)[lane] + step_in_lane(kind, lane)
      and rises[lane] == max((old rises)[lane], changes[lane])
  }

  prove steps_are_right
  prove lists_steps(steps)
  step = steps[kind]
  for lane in 0..lane_count { changes[lane] +%= step[lane] }
  for lane in 0..lane_count { rises[lane] = max(rises[lane], changes[lane]) }
}

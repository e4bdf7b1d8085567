// Cuts a trace into stretches, and notes what's live in each, so that a replay can skip most of
// them.
import masks
import ./codes { Code, Codes, piece_size, slot_of }
import ./sizes { Count }

// The lists of counts have one for each proper pool.
pub data Stretch {
  live_slots: List<u64>,     // a bit for each slot that's live at the start
  live: List<Count>,         // the live requests at the start
  peaks: List<Count>,        // the most that are live during the stretch
  later_peaks: List<Count>,  // the most from its start to the end of the trace
}

// Also returns, for each pool, the most requests that are live at once for it and all larger pools.
pub fn summarize(
  codes: Codes,
  proper_pools: [u32],
  pool_count: Size,
  stretch_size: Size,
) -> (List<Stretch>, List<Count>) {
  var tally = Tally.new(proper_pools.size, pool_count), stretches = List<Stretch>()
  for start in 0..codes.count() + stretch_size by stretch_size {
    live_slots = tally.live_slots()
    live = copy tally.live
    tally.peaks = live
    end = min(start + stretch_size, codes.count())
    codes.each_piece(start, end, 0, (_, piece) => tally.add(piece, proper_pools))
    stretches.push(Stretch { live_slots, live, peaks: tally.peaks, later_peaks: tally.peaks })
  }

  var later_peaks = copy tally.live
  for edit stretch in reverse stretches {
    for pool, edit peak in later_peaks { peak = max(peak, stretch.peaks[pool]) }
    stretch.later_peaks.copy_from(later_peaks)
  }

  (stretches, take tally.peaks_upward)
}

// Counts the live requests as the events go by.
type Tally {
  is_released: List<u8>,  // for each slot, and padded to a whole number of masks
  live: List<Count>,
  peaks: List<Count>,
  live_upward: List<Count>,
  peaks_upward: List<Count>,
}

fn Tally.new(slot_count: Size, pool_count: Size) -> Tally {
  zeros = List.filled(pool_count, Count(0))
  is_released = List.filled(slot_count.round_up(64), u8(1))
  Tally { is_released, live: zeros, peaks: zeros, live_upward: zeros, peaks_upward: zeros }
}

simd fn Tally.live_slots(self) -> List<u64> {
  var words = List.filled(@is_released.size / 64, u64(0))
  for at, edit word in words {
    flags = @is_released[at * 64..at * 64 + 64]
    word = masks.bitmask_x64(slot => flags[slot] == 0)
  }

  words
}

const group_size = 32

// A change to the live requests of each pool in a group, and then to those from each pool upward.
const lane_count = 2 * group_size
type Changes = [i16; lane_count]

// Those of a request and a release, for each pool in a group and then for any pool above it.
const steps: List<Changes> = List.filled_by(2 * (group_size + 1), kind => {
  var step: Changes = [0; lane_count]
  (pool, change) = (kind / 2, i16(1 - 2 * (kind % 2)))
  if pool < group_size { step[pool] = change }
  step[group_size..min(group_size + pool + 1, lane_count)].fill(change)
  step
})

// Follows a group of pools at once, in vector lanes. No change can wrap, since a piece is short.
fn Tally.add(edit self, piece: [Code], proper_pools: [u32]) {
  require piece.size <= piece_size

  for first in 0..@live.size by group_size {
    (changes, rises) = add_up(piece, proper_pools, first, edit @is_released[..proper_pools.size])
    for pool in first..min(first + group_size, @live.size) {
      (own, upward) = (pool - first, pool - first + group_size)
      @peaks[pool] = max(@peaks[pool], @live[pool] + Count(rises[own]))
      @live[pool] = Count(Int(@live[pool]) + changes[own])
      @peaks_upward[pool] = max(@peaks_upward[pool], @live_upward[pool] + Count(rises[upward]))
      @live_upward[pool] = Count(Int(@live_upward[pool]) + changes[upward])
    }
  }
}

// Returns a piece's changes to the group that starts at `first`, and the highest that each reached.
simd fn add_up(
  piece: [Code],
  proper_pools: [u32],
  first: Size,
  edit is_released: [u8],
) -> (Changes, Changes) {
  require is_released.size == proper_pools.size

  var changes: Changes = [0; lane_count], rises: Changes = [0; lane_count]
  for code in piece {
    if first == 0 and replace(edit is_released[slot_of(code)], u8(code & 1)) == code & 1 {
      panic("a slot is requested and released in turn")
    }

    pool = Int(proper_pools[slot_of(code)]) - first
    if pool < 0 { continue }
    step = steps[2 * min(pool, group_size) + Int(code & 1)]
    for lane in 0..lane_count { changes[lane] +%= step[lane] }
    for lane in 0..lane_count { rises[lane] = max(rises[lane], changes[lane]) }
  }

  (changes, rises)
}

// Cuts a trace into stretches, and notes what's live in each, so that a replay can skip most of
// them.
import masks
import ./codes { Code, Codes, piece_size, slot_of }
import ./sizes { Count }

// The lists of counts have one for each proper pool.
pub data Stretch {
  live_slots: List<u64>,     // a bit for each slot that's live at the start
  live: List<Count>,         // the live requests at the start
  peaks: List<Count>,        // the most that are live during the stretch
  later_peaks: List<Count>,  // the most from its start to the end of the trace
}

// Also returns, for each pool, the most requests that are live at once for it and all larger pools.
pub fn summarize(
  codes: Codes,
  proper_pools: [u32],
  pool_count: Size,
  stretch_size: Size,
) -> (List<Stretch>, List<Count>) {
  var tally = Tally.new(proper_pools.size, pool_count), stretches = List<Stretch>()
  for start in 0..codes.count() + stretch_size by stretch_size {
    live_slots = tally.live_slots()
    live = copy tally.live
    tally.peaks = live
    end = min(start + stretch_size, codes.count())
    codes.each_piece(start, end, 0, (_, piece) => tally.add(piece, proper_pools))
    stretches.push(Stretch { live_slots, live, peaks: tally.peaks, later_peaks: tally.peaks })
  }

  var later_peaks = copy tally.live
  for edit stretch in reverse stretches {
    for pool, edit peak in later_peaks { peak = max(peak, stretch.peaks[pool]) }
    stretch.later_peaks.copy_from(later_peaks)
  }

  (stretches, take tally.peaks_upward)
}

// Counts the live requests as the events go by.
type Tally {
  is_released: List<u8>,  // for each slot, and padded to a whole number of masks
  live: List<Count>,
  peaks: List<Count>,
  live_upward: List<Count>,
  peaks_upward: List<Count>,
}

fn Tally.new(slot_count: Size, pool_count: Size) -> Tally {
  zeros = List.filled(pool_count, Count(0))
  is_released = List.filled(slot_count.round_up(64), u8(1))
  Tally { is_released, live: zeros, peaks: zeros, live_upward: zeros, peaks_upward: zeros }
}

simd fn Tally.live_slots(self) -> List<u64> {
  var words = List.filled(@is_released.size / 64, u64(0))
  for at, edit word in words {
    flags = @is_released[at * 64..at * 64 + 64]
    word = masks.bitmask_x64(slot => flags[slot] == 0)
  }

  words
}

const group_size = 32
type Changes = [i16; group_size]

// What an event adds to the live requests of each pool in a group, and to those from it upward.
data Step { own: Changes, upward: Changes }

// A request and a release for each pool in a group, and then for any pool above it.
const steps: List<Step> = List.filled_by(2 * (group_size + 1), kind => {
  var step = Step { own: [0; group_size], upward: [0; group_size] }
  for lane in 0..min(kind / 2 + 1, group_size) {
    step.upward[lane] = if kind % 2 == 0 { 1 } else { -1 }
    if lane == kind / 2 { step.own[lane] = step.upward[lane] }
  }

  step
})

// Follows a group of pools at once, with one in each vector lane. No change can wrap, since a piece
// is short.
simd fn Tally.add(edit self, piece: [Code], proper_pools: [u32]) {
  require piece.size <= piece_size

  for first in 0..@live.size by group_size {
    var own: Changes = [0; group_size], own_rise: Changes = [0; group_size]
    var upward: Changes = [0; group_size], upward_rise: Changes = [0; group_size]
    edit is_released = @is_released[..proper_pools.size]
    for code in piece {
      is_released[slot_of(code)] = u8(code & 1)
      pool = Int(proper_pools[slot_of(code)]) - first
      if pool < 0 { continue }
      step = steps[2 * min(pool, group_size) + Int(code & 1)]
      for lane in 0..group_size { own[lane] +%= step.own[lane] }
      for lane in 0..group_size { upward[lane] +%= step.upward[lane] }
      for lane in 0..group_size { own_rise[lane] = max(own_rise[lane], own[lane]) }
      for lane in 0..group_size { upward_rise[lane] = max(upward_rise[lane], upward[lane]) }
    }

    end = min(first + group_size, @live.size)
    add_changes(edit @live[first..end], edit @peaks[first..end], own, own_rise)
    add_changes(edit @live_upward[first..end], edit @peaks_upward[first..end], upward, upward_rise)
  }
}

inline fn add_changes(edit live: [Count], edit peaks: [Count], changes: Changes, rises: Changes) {
  // These copies are indexed in memory, so that the originals can stay in registers.
  var change: Changes = [0; group_size], rise: Changes = [0; group_size]
  for lane in 0..group_size { (change[lane], rise[lane]) = (changes[lane], rises[lane]) }
  for lane, edit count in live {
    peaks[lane] = max(peaks[lane], count + Count(rise[lane]))
    count = Count(Int(count) + change[lane])
  }
}

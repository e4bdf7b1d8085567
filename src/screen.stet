// Rules out candidates quickly, so that only a promising one needs a replay in real pools.
//
// Whether a request is refused depends only on how many blocks are free, and not on which. So this
// keeps just those numbers, and runs a batch of candidates through a trace side by side.
import ./codes { Code }
import ./lane_pools { LanePools, most_pools }
import ./shortages { Shortage, is_short, next_shortage }
import ./sizes { Count }
import ./timeline { Place, Timeline }

// A wider batch takes longer, but less time for each candidate.
pub const widest_batch = 128
pub const batch_sizes = [32, 64, widest_batch]

// How much of a trace to screen. The pools from `top` upward are merged into one, which is quicker,
// and can hide a refusal but never cause one.
pub data Scope { event_count: Size, top: Size where it < most_pools }

// A candidate's first refusal, and the last request up to then that found its watched pool empty.
pub data Sighting { refusal: Place? = none, last_miss: Place? = none }

// Returns what's seen of each candidate. `watched` is empty, or has a pool for each.
pub fn run(
  batch: [List<Count>],
  timeline: Timeline,
  scope: Scope,
  watched: [Size] = [],
) -> List<Sighting> {
  require 1 <= batch.size <= widest_batch

  match batch.size {
    1..=32 => run_in_lanes<32>(batch, timeline, scope, watched)
    33..=64 => run_in_lanes<64>(batch, timeline, scope, watched)
    else => run_in_lanes<widest_batch>(batch, timeline, scope, watched)
  }
}

fn run_in_lanes<n>(
  batch: [List<Count>],
  timeline: Timeline,
  scope: Scope,
  watched: [Size],
) -> List<Sighting> {
  first_slots = timeline.first_slots
  merged_slots = copy first_slots[..=scope.top] + [u32(timeline.slot_count())]
  var seen = List.filled(batch.size, Sighting {}), stretch: Size = 0
  var least = least_counts(batch, seen)
  while next_shortage(timeline, stretch, least) is some(found) {
    shortage = Shortage { ..found, lowest: min(found.lowest, scope.top) }
    stretch = shortage.start
    free = free_counts(batch, seen, timeline.stretches[stretch].live, scope.top)
    var pools = LanePools.new<n>(free, watched, merged_slots)
    loop {
      if timeline.start_of(stretch) >= scope.event_count { return seen }
      refused_before = copy pools.refused
      timeline.each_piece(stretch, shortage.lowest, (piece_start, piece) => {
        first = Place { piece_start, lowest: shortage.lowest, position: 0 }
        run_piece(edit pools, piece, first, watched.size, edit seen)
      })

      if pools.refused != refused_before {
        if seen.all(sighting => sighting.refusal is not none) { return seen }
        least = least_counts(batch, seen)
      }

      stretch += 1
      if is_short(timeline, stretch, least) { continue }
      outlook = shortage.outlook(
        timeline,
        stretch,
        least,
        free: List.filled_by(least.size, pool => pools.least_free(min(pool, scope.top))),
        borrowers: List.filled_by(
          least.size,
          pool => pools.borrower_count(first_slots[pool], first_slots[pool + 1]),
        ),
      )
      match outlook {
        :carry_on => {}
        :skip => break
        :finish => return seen
      }
    }
  }

  seen
}

fn run_piece<n>(
  edit pools: LanePools<n>,
  piece: [Code],
  first: Place,
  watchers: Size,
  edit seen: [Sighting],
) {
  var start: Size = 0
  loop {
    refused_at = pools.run(piece, start)
    for lane, miss in pools.last_misses[..watchers] {
      if miss >= 0 {
        seen[lane].last_miss = Place { ..first, position: Size(miss) }
      }
    }

    position = refused_at else return
    for lane, edit sighting in seen {
      if pools.refused[lane] < 0 and sighting.refusal is none {
        sighting.refusal = Place { ..first, position }
      }
    }

    start = position + 1
  }
}

// Each pool's smallest count, among the candidates that haven't been refused.
simd fn least_counts(batch: [List<Count>], seen: [Sighting]) -> List<Count> {
  var least = List.filled(batch[0].size, Count.max_value())
  for lane, counts in batch {
    if seen[lane].refusal is not none { continue }
    for pool, count in counts[..least.size] { least[pool] = min(least[pool], count) }
  }

  least
}

// Each candidate's free blocks while nobody borrows, or none if it has been refused.
fn free_counts(
  batch: [List<Count>],
  seen: [Sighting],
  live: [Count],
  top: Size,
) -> List<List<Count>?> {
  List.filled_by(batch.size, lane => {
    if seen[lane].refusal is not none { return none }
    var free = List.filled(top + 1, Count(0))
    for pool, count in batch[lane] { free[min(pool, top)] += count - live[pool] }
    some(free)
  })
}

// Replays sequences in real pools. This is what decides whether a configuration is good enough.
import ./codes { piece_size }
import ./pools { Pools }
import ./rule { is_calm, is_refused_at, refusal_lasts, serves, stays_calm, stays_orderly, suits }
import ./shortages {
  Shortage, calm_again, is_restored, is_short, loans_are_harmless, next_shortage, piece_keeps_track,
  pool_is_restored, tracks,
}
import ./sequence { Sequence }
import ./sizes { Count }
import ./timeline { Event, Place, Timeline }

// The pools from `empty_from` upward had no free block at the refusal.
pub data Refusal { at: Size, empty_from: Size }

pub fn first_refusal(counts: [Count], sequence: Sequence) -> Refusal? {
  spec demand = sequence.demand()
  require counts.size == sequence.timeline.pool_count()
  claim (result is none) == serves(counts, demand)
  claim if result is some(refusal) { is_refused_at(counts, demand, refusal.at) }

  replay(counts, sequence.timeline) catch refusal {
    proof refusal_lasts(
      rule.State.all_free(counts, demand.proper_pools),
      demand.codes,
      refusal.at + 1,
      demand.codes.size,
    )
    return refusal
  }

  none
}

fn replay(counts: [Count], timeline: Timeline) {
  spec demand = timeline.demand()
  proved require counts.size == demand.pool_count
  claim if fails refusal {
    is_refused_at(counts, demand, refusal.at)
  } else {
    serves(counts, demand)
  }

  var stretch: Size = 0
  while next_shortage(timeline, stretch, counts) is some(shortage) {
    // Between shortages, nobody holds a borrowed block.
    invariant is_calm(counts, demand, counts.size, timeline.start_of(stretch))

    proof stays_calm(
      counts,
      demand,
      counts.size,
      timeline.start_of(stretch),
      timeline.start_of(shortage.start),
    )
    stretch = shortage.start
    var pools = pools_at(shortage, counts, timeline)
    loop {
      // During one, the pools that can run out are as a replay of every event would leave them.
      invariant tracks(pools.state(), counts, demand, shortage.lowest, timeline.start_of(stretch))

      replay_stretch(edit pools, stretch, shortage.lowest, timeline, proof_only(counts))
      stretch += 1
      if is_short(timeline, stretch, counts) { continue }
      outlook = shortage.outlook(
        timeline,
        stretch,
        counts,
        free: pools.free_counts(),
        borrowers: pools.borrower_counts(shortage.lowest, timeline.first_slots),
      )
      spec moment = timeline.start_of(stretch)
      match outlook {
        :carry_on => {}
        :skip => {
          proof calm_again(pools.state(), counts, demand, shortage.lowest, moment)
          break
        }
        :finish => {
          proof if moment < demand.codes.size {
            loans_are_harmless(pools.state(), counts, demand, shortage.lowest, moment)
          }

          return
        }
      }
    }
  }
}

// Returns the pools as they are when a shortage starts.
fn pools_at(shortage: Shortage, counts: [Count], timeline: Timeline) -> Pools {
  spec demand = timeline.demand()
  spec moment = timeline.start_of(shortage.start)
  proved require shortage.start < timeline.stretches.size, shortage.lowest < counts.size
  proved require suits(counts, demand), is_calm(counts, demand, counts.size, moment)
  claim is_restored(result.state(), counts, demand, moment, shortage.lowest, counts.size)

  var pools = Pools.new(counts, timeline.first_slots, proof_only(timeline.proper_pools))
  for pool in shortage.lowest..counts.size {
    requests = timeline.live_codes(shortage.start, pool)
    proof pool_is_restored(pools.state(), requests, counts, demand, moment, shortage.lowest, pool)
    _ = pools.run(requests)  // These all fit in their proper pool.
  }

  pools
}

fn replay_stretch(
  edit pools: Pools,
  stretch: Size,
  lowest: Size,
  timeline: Timeline,
  counts: ProofOnly<List<Count>>,
) {
  spec demand = timeline.demand()
  spec end = timeline.stretches[stretch].end
  proved require stretch < timeline.stretches.size, lowest < demand.pool_count
  proved require tracks(pools.state(), counts, demand, lowest, timeline.start_of(stretch))
  claim if fails refusal {
    is_refused_at(counts, demand, refusal.at)
  } else {
    tracks(pools.state(), counts, demand, lowest, end)
  }

  timeline.each_piece(stretch, lowest, (piece_start, piece) => {
    proof piece_keeps_track(
      pools.state(),
      counts,
      demand,
      lowest,
      piece,
      piece_start,
      min(piece_start + piece_size, end),
      2 * timeline.first_slots[lowest],
    )
    position = pools.run(piece) else return
    at = timeline.index_of(Place { piece_start, lowest, position })
    fail Refusal { at, empty_from: pools.empty_from() }
  })
}

pub fn serves_all(counts: [Count], sequences: [Sequence]) -> Bool {
  proved require every sequence in sequences { counts.size == sequence.demand().pool_count }
  claim result == every sequence in sequences { serves(counts, sequence.demand()) }

  sequences.all(sequence => first_refusal(counts, sequence) is none)
}

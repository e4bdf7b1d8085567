// Replays traces in real pools. This is what decides whether a configuration is good enough.
import ./pools { Pools }
import ./rule { is_refused_at, serves }
import ./shortages { next_shortage }
import ./sizes { Count }
import ./timeline { Event, Place, Timeline }
import ./trace { Trace }

// The pools from `empty_from` upward had no free block at the refusal.
pub data Refusal { at: Size, empty_from: Size }

pub fn first_refusal(counts: [Count], trace: Trace) -> Refusal? {
  tested claim match result {
    some(refusal) => is_refused_at(counts, trace.demand(), refusal.at)
    none => serves(counts, trace.demand())
  }

  replay(counts, trace.timeline) catch refusal { return refusal }
  none
}

fn replay(counts: [Count], timeline: Timeline) {
  var stretch: Size = 0
  while next_shortage(timeline, stretch, counts) is some(shortage) {
    lowest = shortage.lowest
    stretch = shortage.start
    var pools = Pools.new(counts, timeline.first_slots, proof_only(timeline.proper_pools))
    for pool in lowest..counts.size {
      _ = pools.run(timeline.live_codes(stretch, pool))  // These all fit in their proper pool.
    }

    loop {
      timeline.each_piece(stretch, lowest, (piece_start, piece) => {
        position = pools.run(piece) else return
        at = timeline.index_of(Place { piece_start, lowest, position })
        fail Refusal { at, empty_from: pools.empty_from() }
      })

      stretch += 1
      is_over = shortage.is_over(
        timeline,
        stretch,
        counts,
        free: pool => pools.free_count(pool),
        borrowers: pool => pools.borrower_count(pool, timeline.first_slots),
      )
      if is_over { break }
    }
  }
}

pub fn serves_all(counts: [Count], traces: [Trace]) -> Bool {
  tested claim if result {
    every trace in traces { serves(counts, trace.demand()) }
  }

  traces.all(trace => first_refusal(counts, trace) is none)
}

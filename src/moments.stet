// Finds the moments that limit a pool, by screening each trace with one block fewer there.
import ./lane_pools { most_pools }
import ./pools { Pools }
import ./rule
import ./screen { Scope, Sighting, widest_batch }
import ./sizes { Count, without_blocks }
import ./timeline { Place, Timeline }
import ./trace { Trace }

// The two events differ when a request borrows because the pool is empty, and the refusal comes
// later.
pub data LimitingMoment {
  refused_at: Size,            // the first event that's refused
  found_empty_at: Size,        // the last request up to then that looked in the pool in vain
  live_requests: List<Count>,  // how many hold a block at the refusal, by their proper pool
}

// Returns each pool's moment, or none if it has no blocks or the trace can do without one. The
// counts have to serve the trace.
pub fn limiting_moments(counts: [Count], trace: Trace) -> List<LimitingMoment?> {
  tested claim every pool, count in counts {
    count == 0 or match result[pool] {
      some(moment) =>
        rule.is_refused_at(counts.with_item_at(pool, count - 1), trace.demand(), moment.refused_at)
      none => rule.serves(counts.with_item_at(pool, count - 1), trace.demand())
    }
  }

  if counts.size > most_pools {
    return List.filled_by(counts.size, pool => replayed_moment(counts, pool, trace.timeline))
  }

  whole_trace = Scope { event_count: trace.timeline.event_count(), top: counts.size - 1 }
  stocked = List.filled_by(counts.size, pool => Size(pool)).filter(pool => counts[pool] > 0)
  var moments = List<LimitingMoment?>.filled(counts.size, none)
  for watched in stocked.chunks(widest_batch) {
    batch = watched.map(pool => without_blocks(counts, pool, 1))
    for lane, sighting in screen.run(batch, trace.timeline, whole_trace, watched) {
      moments[watched[lane]] = moment_of(sighting, trace.timeline)
    }
  }

  moments
}

fn moment_of(sighting: Sighting, timeline: Timeline) -> LimitingMoment? {
  refused_at = timeline.index_of(try sighting.refusal)
  miss = sighting.last_miss else panic("a block that nobody missed can't cause a refusal")
  LimitingMoment {
    refused_at,
    found_empty_at: timeline.index_of(miss),
    live_requests: timeline.live_before(refused_at),
  }
}

// The slow way, for any number of pools.
fn replayed_moment(counts: [Count], pool: Size, timeline: Timeline) -> LimitingMoment? {
  if counts[pool] == 0 { return none }
  var pools = Pools.new(
    without_blocks(counts, pool, 1),
    timeline.first_slots,
    proof_only(timeline.proper_pools),
  )
  var seen = Sighting {}
  for at in 0..timeline.event_count() {
    event = timeline.event(at)
    place = Place { piece_start: at, lowest: 0, position: 0 }
    var source: Size = event.proper_pool
    while source <= pool and pools.free_count(source) == 0 { source += 1 }
    if event.action is :acquire and event.proper_pool <= pool < source { seen.last_miss = place }
    if pools.run([timeline.codes.at(at)]) is not none {
      seen.refusal = place
      break
    }
  }

  moment_of(seen, timeline)
}

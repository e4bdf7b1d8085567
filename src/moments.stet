// Finds the moments that limit a pool, by screening each sequence with one block fewer there.
import ./demand { Demand }
import ./lane_pools { most_pools }
import ./pools { Pools }
import ./rule
import ./screen { Scope, Sighting, widest_batch }
import ./sequence { Sequence }
import ./sizes { Count, without_blocks }
import ./timeline { Place, Timeline }

// The two events differ when a request borrows because the pool is empty, and the refusal comes
// later.
pub data LimitingMoment {
  refused_at: Size,            // the first event that's refused
  found_empty_at: Size,        // the last request up to then that looked in the pool in vain
  live_requests: List<Count>,  // how many hold a block at the refusal, by their proper pool
}

// The moment is the first refusal with these counts, and there's none just if they serve the
// sequence.
spec fn is_first_moment(moment: LimitingMoment?, counts: [Count], demand: Demand) -> Bool {
  found = moment else return rule.serves(counts, demand)
  rule.is_refused_at(counts, demand, found.refused_at)
    and found.live_requests.size == counts.size
    and every pool, live in found.live_requests { live == demand.live(pool, found.refused_at) }
}

spec fn limits(moment: LimitingMoment?, counts: [Count], pool: Int, demand: Demand) -> Bool {
  require 0 <= pool < counts.size

  if counts[pool] == 0 { return moment is none }
  is_first_moment(moment, counts.with_item_at(pool, counts[pool] - 1), demand)
}

// Returns each pool's moment, or none if it has no blocks or the sequence can do without one. The
// counts have to serve the sequence.
pub fn limiting_moments(counts: [Count], sequence: Sequence) -> List<LimitingMoment?> {
  require counts.size == sequence.timeline.pool_count()
  claim result.size == counts.size
  claim every pool, moment in result { limits(moment, counts, pool, sequence.demand()) }

  if counts.size > most_pools {
    return List.filled_by(counts.size, pool => replayed_moment(counts, pool, sequence.timeline))
  }

  var moments = List<LimitingMoment?>.filled(counts.size, none), watched = List<Size>()
  for pool, count in counts {
    invariant pool < counts.size or watched.is_empty()
    invariant every other, moment in moments {
      limits(moment, counts, other, sequence.demand())
        or (counts[other] > 0 and (other >= pool or watched.has(other)))
    }

    if count > 0 { watched.push(pool) }
    if watched.size == widest_batch or (pool == counts.size - 1 and not watched.is_empty()) {
      screen_moments(edit moments, watched, counts, sequence.timeline)
      watched.clear()
    }
  }

  moments
}

fn screen_moments(
  edit moments: [LimitingMoment?],
  watched: [Size],
  counts: [Count],
  timeline: Timeline,
) {
  spec demand = timeline.demand()
  proved require moments.size == counts.size, counts.size == demand.pool_count
  proved require every pool in watched { pool < counts.size and counts[pool] > 0 }
  claim every pool, moment in moments {
    if watched.has(pool) {
      limits(moment, counts, pool, demand)
    } else {
      moment == (old moments)[pool]
    }
  }

  whole_sequence = Scope { event_count: timeline.event_count(), top: counts.size - 1 }
  batch = watched.map(pool => without_blocks(counts, pool, 1))
  for lane, sighting in screen.run(batch, timeline, whole_sequence, watched) {
    invariant every pool, moment in moments {
      if watched[..lane].has(pool) {
        limits(moment, counts, pool, demand)
      } else {
        moment == (old moments)[pool]
      }
    }

    moments[watched[lane]] = moment_of(sighting, timeline)
  }
}

fn moment_of(sighting: Sighting, timeline: Timeline) -> LimitingMoment? {
  refused_at = timeline.index_of(try sighting.refusal)
  miss = sighting.last_miss else panic("a block that nobody missed can't cause a refusal")
  LimitingMoment {
    refused_at,
    found_empty_at: timeline.index_of(miss),
    live_requests: timeline.live_before(refused_at),
  }
}

// The slow way, for any number of pools.
fn replayed_moment(counts: [Count], pool: Size, timeline: Timeline) -> LimitingMoment? {
  spec demand = timeline.demand()
  claim pool < counts.size and limits(result, counts, pool, demand)

  if counts[pool] == 0 { return none }
  fewer = without_blocks(counts, pool, 1)
  var pools = Pools.new(fewer, timeline.first_slots, proof_only(timeline.proper_pools))
  var seen = Sighting {}
  for at in 0..timeline.event_count() {
    invariant seen.refusal is none and pools.state() == rule.state_at(fewer, demand, at)

    event = timeline.event(at)
    place = Place { piece_start: at, lowest: 0, position: 0 }
    var source: Size = event.proper_pool
    while source <= pool and pools.free_count(source) == 0 { source += 1 }
    if event.action is :acquire and event.proper_pool <= pool < source { seen.last_miss = place }
    if pools.run([timeline.codes.at(at)]) is not none {
      prove timeline.is_at(place, at)
      seen.refusal = place
      break
    }
  }

  moment_of(seen, timeline)
}

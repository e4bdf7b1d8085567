// Finds the moments that limit a pool, by replaying each trace with one block fewer there.
import parallel
import ./replay
import ./screen { Scope, batch_size }
import ./sizes { Count, without_blocks }
import ./trace { Trace }

// The two events differ when a request borrows because the pool is empty, and the refusal comes
// later.
pub data LimitingMoment {
  refused_at: Size,            // the first event that's refused
  found_empty_at: Size,        // the last request up to then that looked in the pool in vain
  live_requests: List<Count>,  // how many hold a block at the refusal, by their proper pool
}

// Returns a list for each pool, with its moment in each trace. The counts have to serve them all.
pub fn limiting_moments(counts: [Count], traces: [Trace]) -> List<List<LimitingMoment?>> {
  limited = parallel.map(traces, trace => pools_limited_by(counts, trace))
  moments = parallel.filled_by(counts.size * traces.size, job => {
    (pool, index) = (job / traces.size, job % traces.size)
    if limited[index][pool] { limiting_moment(counts, pool, traces[index]) } else { none }
  })

  List.filled_by(counts.size, pool => copy moments.chunk(pool, traces.size))
}

// A pool is false if it has no blocks, or the trace is sure to do without one.
fn pools_limited_by(counts: [Count], trace: Trace) -> List<Bool> {
  var is_limited = counts.map(count => count > 0)
  if counts.size > screen.most_pools { return is_limited }

  whole_trace = Scope { event_count: trace.timeline.event_count(), top: counts.size - 1 }
  pools = List.filled_by(counts.size, pool => Size(pool)).filter(pool => counts[pool] > 0)
  for group in pools.chunks(batch_size) {
    batch = group.map(pool => without_blocks(counts, pool, 1))
    refused = screen.refused_lanes(batch, trace.timeline, whole_trace)
    for lane, pool in group { is_limited[pool] = (refused >> lane) & 1 == 1 }
  }

  is_limited
}

// The counts have to serve the trace. Returns none if they still do without one of the pool's
// blocks.
pub fn limiting_moment(counts: [Count], pool: Size, trace: Trace) -> LimitingMoment? {
  require pool < counts.size, counts[pool] > 0
  spec fewer = counts.with_item_at(pool, counts[pool] - 1)
  tested claim match result {
    some(moment) => replay.is_refused_at(fewer, trace, moment.refused_at)
    none => replay.serves(fewer, trace)
  }

  refusal = try replay.first_refusal(without_blocks(counts, pool, 1), trace, watched_pool: pool)
  LimitingMoment {
    refused_at: refusal.at,
    found_empty_at: refusal.missed_at
      else panic("a block that nobody missed can't cause a refusal"),
    live_requests: trace.timeline.live_before(refusal.at),
  }
}

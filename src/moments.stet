// Finds the moments that limit a pool, by replaying each trace with one block fewer there.
import ./replay
import ./sizes { Count, without_blocks }
import ./trace { Trace }

// The two events differ when a request borrows because the pool is empty, and the refusal comes
// later.
pub data LimitingMoment {
  refused_at: Size,            // the first event that's refused
  found_empty_at: Size,        // the last request up to then that looked in the pool in vain
  live_requests: List<Count>,  // how many hold a block at the refusal, by their proper pool
}

// The counts have to serve the trace. Returns none if they still do without one of the pool's
// blocks.
pub fn limiting_moment(counts: [Count], pool: Size, trace: Trace) -> LimitingMoment? {
  require pool < counts.size, counts[pool] > 0
  spec fewer = counts.with_item_at(pool, counts[pool] - 1)
  tested claim match result {
    some(moment) => replay.is_refused_at(fewer, trace, moment.refused_at)
    none => replay.serves(fewer, trace)
  }

  refusal = try replay.first_refusal(without_blocks(counts, pool, 1), trace, watched_pool: pool)
  LimitingMoment {
    refused_at: refusal.at,
    found_empty_at: refusal.missed_at
      else panic("a block that nobody missed can't cause a refusal"),
    live_requests: trace.timeline.live_before(refusal.at),
  }
}

// Finds the moments that limit a pool, by replaying each trace with one block fewer there.
import ./pools { Pools }
import ./replay
import ./sizes { Count, without_blocks }
import ./trace { Trace }

// The two events differ when a request borrows because the pool is empty, and the refusal comes
// later.
pub data LimitingMoment {
  refused_at: Size,            // the first event that's refused
  found_empty_at: Size,        // the last request up to then that looked in the pool in vain
  live_requests: List<Count>,  // how many hold a block at the refusal, by their proper pool
}

// The counts have to serve the trace. Returns none if they still do without one of the pool's
// blocks.
pub fn limiting_moment(counts: [Count], pool: Size, trace: Trace) -> LimitingMoment? {
  require pool < counts.size, counts[pool] > 0
  spec fewer = counts.with_item_at(pool, counts[pool] - 1)
  claim match result {
    some(moment) => replay.is_refused_at(fewer, trace, moment.refused_at)
    none => replay.serves(fewer, trace)
  }

  var pools = Pools.new(without_blocks(counts, pool, 1), trace.slot_count)
  var live_requests = List.filled(counts.size, Count(0))
  var last_miss: Size? = none
  for at, event in trace.events {
    invariant pools.counts == fewer and replay.sources_after(fewer, trace, at) == pools.sources

    is_served = replay.apply(edit pools, event)
    if event.action is :release {
      live_requests[event.proper_pool] -= 1
      continue
    }

    got_larger_block = pools.sources[event.slot] is some(source) and source > pool
    if event.proper_pool <= pool and (got_larger_block or not is_served) { last_miss = at }
    if not is_served {
      found_empty_at = last_miss else panic("a block that nobody missed can't cause a refusal")
      return LimitingMoment { refused_at: at, found_empty_at, live_requests }
    }

    live_requests[event.proper_pool] += 1
  }

  none
}

// All that the pools have to serve. Each trace starts with every block free.
import ./sizes { Count, Sizes }
import ./trace { Event, Trace }

pub data Workload { sizes: Sizes, traces: List<Trace> }

// Returns the count that each pool would need if nothing could borrow: the most of its own requests
// that are live at once, in any trace.
pub fn Workload.own_peaks(self) -> List<Count> {
  claim result.size == @sizes.pool_count()
  claim every pool, peak in result { peak == peak_of_traces(@traces, pool) }

  var peaks = List.filled(@sizes.pool_count(), Count(0))
  for done, trace in @traces {
    var live = List.filled(peaks.size, Count(0))
    for at, event in trace.events {
      invariant every pool, count in live { count == live_after(trace.events[..at], pool) }
      invariant every pool, peak in peaks {
        peak == max(peak_of_traces(@traces[..done], pool), peak_of_events(trace.events[..at], pool))
      }

      pool = event.proper_pool
      match event.action {
        :acquire => live[pool] += 1
        :release => live[pool] -= 1
      }

      peaks[pool] = max(peaks[pool], live[pool])
    }
  }

  peaks
}

// No pool can use more blocks than this.
pub fn Workload.most_live_requests(self) -> Size {
  @traces.map(trace => trace.slot_count).max() else 0
}

// The pool's own requests, less those that have been freed.
spec fn live_after(events: [Event], pool: Int) -> Int {
  events.count(event => event.proper_pool == pool and event.action is :acquire)
    - events.count(event => event.proper_pool == pool and event.action is :release)
}

spec fn peak_of_events(events: [Event], pool: Int) -> Int {
  if events.size == 0 { return 0 }
  max(peak_of_events(events[..events.size - 1], pool), live_after(events, pool))
}

spec fn peak_of_traces(traces: [Trace], pool: Int) -> Int {
  last = traces.last() else return 0
  max(peak_of_traces(traces[..traces.size - 1], pool), peak_of_events(last.events, pool))
}

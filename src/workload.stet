// All that the pools have to serve. Each trace starts with every block free.
import ./sizes { Count, Sizes }
import ./trace { Trace }

pub data Workload { sizes: Sizes, traces: List<Trace> }

// Returns the count that each pool would need if nothing could borrow: the most of its own requests
// that are live at once, in any trace.
pub fn Workload.own_peaks(self) -> List<Count> {
  var peaks = List.filled(@sizes.pool_count(), Count(0))
  for trace in @traces {
    var live = List.filled(peaks.size, Count(0))
    for event in trace.events {
      pool = event.proper_pool
      match event.action {
        :acquire => live[pool] += 1
        :release => live[pool] -= 1
      }

      peaks[pool] = max(peaks[pool], live[pool])
    }
  }

  peaks
}

// No pool can use more blocks than this.
pub fn Workload.most_live_requests(self) -> Size {
  @traces.map(trace => trace.slot_count).max() else 0
}

// All that the pools have to serve. Each trace starts with every block free.
import ./sizes { Count, Sizes }
import ./timeline { Timeline }
import ./trace { Trace }

pub type Workload { pub readonly sizes: Sizes, pub readonly traces: List<Trace> }
  claim every trace in @traces { trace.demand().pool_count == @sizes.pool_count() }

pub fn Workload.new(take sizes: Sizes, take traces: List<Trace>) -> Workload {
  require traces.all(trace => trace.timeline.pool_count() == sizes.pool_count())

  Workload { sizes, traces }
}

// Returns the count that each pool would need if nothing could borrow: the most of its own requests
// that are live at once, in any trace.
pub fn Workload.own_peaks(self) -> List<Count> {
  claim result.size == @sizes.pool_count()
  claim every pool, peak in result {
    (every trace in @traces { trace.demand().own_peak(pool) <= peak })
      and (peak == 0 or any trace in @traces { trace.demand().own_peak(pool) == peak })
  }

  @highest((timeline, pool) => timeline.own_peaks()[pool])
}

// Returns, for each pool, the most requests that are live at once for it and all larger pools.
pub fn Workload.peaks_upward(self) -> List<Count> {
  claim result.size == @sizes.pool_count()
  claim every pool, peak in result {
    (every trace in @traces { trace.demand().peak_upward(pool) <= peak })
      and (peak == 0 or any trace in @traces { trace.demand().peak_upward(pool) == peak })
  }

  @highest((timeline, pool) => timeline.peaks_upward[pool])
}

inline fn Workload.highest(self, peak: fn(Timeline, Size) -> Count) -> List<Count> {
  var peaks = List.filled(@sizes.pool_count(), Count(0))
  for trace in @traces {
    for pool, edit highest in peaks { highest = max(highest, peak(trace.timeline, pool)) }
  }

  peaks
}

// No pool can use more blocks than this.
pub fn Workload.most_live_requests(self) -> Size { @peaks_upward()[0] }

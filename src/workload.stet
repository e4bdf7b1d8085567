// All that the pools have to serve. Each trace starts with every block free.
import ./sizes { Count, Sizes }
import ./timeline { Timeline }
import ./trace { Trace }

pub data Workload { sizes: Sizes, traces: List<Trace> }

// Returns the count that each pool would need if nothing could borrow: the most of its own requests
// that are live at once, in any trace.
pub fn Workload.own_peaks(self) -> List<Count> {
  claim result.size == @sizes.pool_count()
  tested claim every pool, peak in result {
    peak == (@traces.map(trace => own_peak(trace.timeline, pool)).max() else 0)
  }

  @highest((timeline, pool) => timeline.own_peaks()[pool])
}

// Returns, for each pool, the most requests that are live at once for it and all larger pools.
pub fn Workload.peaks_upward(self) -> List<Count> {
  @highest((timeline, pool) => timeline.peaks_upward[pool])
}

inline fn Workload.highest(self, peak: fn(Timeline, Size) -> Count) -> List<Count> {
  var peaks = List.filled(@sizes.pool_count(), Count(0))
  for trace in @traces {
    for pool, edit highest in peaks { highest = max(highest, peak(trace.timeline, pool)) }
  }

  peaks
}

// No pool can use more blocks than this.
pub fn Workload.most_live_requests(self) -> Size { @peaks_upward()[0] }

spec fn own_peak(timeline: Timeline, pool: Int) -> Int {
  var live = 0, peak = 0
  for at in 0..timeline.event_count() {
    event = timeline.event(at)
    if event.proper_pool == pool {
      live += if event.action is :acquire { 1 } else { -1 }
    }

    peak = max(peak, live)
  }

  peak
}

// All that the pools have to serve. Each sequence starts with every block free.
import ./rule
import ./sequence { Sequence }
import ./sizes { Count, Sizes }

pub type Workload { pub readonly sizes: Sizes, pub readonly sequences: List<Sequence> }
  claim every sequence in @sequences { sequence.demand().pool_count == @sizes.pool_count() }

pub fn Workload.new(take sizes: Sizes, take sequences: List<Sequence>) -> Workload {
  require sequences.all(sequence => sequence.timeline.pool_count() == sizes.pool_count())

  Workload { sizes, sequences: sequences }
}

pub spec fn Workload.is_served_by(self, counts: [Count]) -> Bool {
  counts.size == @sizes.pool_count()
    and every sequence in @sequences { rule.serves(counts, sequence.demand()) }
}

pub spec fn bytes_of(counts: [Count], workload: Workload) -> Int {
  workload.sizes.exact_bytes(counts)
}

// Returns the count that each pool would need if nothing could borrow: the most of its own requests
// that are live at once, in any sequence.
pub fn Workload.own_peaks(self) -> List<Count> {
  claim result.size == @sizes.pool_count()
  claim every pool, peak in result {
    (every sequence in @sequences { sequence.demand().own_peak(pool) <= peak })
      and (peak == 0 or any sequence in @sequences { sequence.demand().own_peak(pool) == peak })
  }

  claim @is_served_by(result)

  peaks = @highest(@sequences.map(sequence => copy sequence.timeline.own_peaks()))
  prove every sequence in @sequences { rule.serves(peaks, sequence.demand()) } by {
    rule.own_peaks_serve(peaks, sequence.demand())
  }

  peaks
}

// Returns the own peaks that the list would have with one size left out, and 0 for that size.
pub fn Workload.own_peaks_without(self, left_out: Size) -> List<Count> {
  require left_out < @sizes.pool_count() - 1
  claim result.size == @sizes.pool_count()
  claim every pool, peak in result {
    (every sequence in @sequences { sequence.demand().own_peak_without(left_out, pool) <= peak })
      and (peak == 0 or any sequence in @sequences {
        sequence.demand().own_peak_without(left_out, pool) == peak
      })
  }

  claim @is_served_by(result)

  var peaks = @own_peaks()
  peaks[left_out] = 0
  peaks[left_out + 1] = @highest(@sequences.map(sequence => sequence.timeline.pair_peaks))[left_out]
  prove every sequence in @sequences { rule.serves(peaks, sequence.demand()) } by {
    rule.shorter_peaks_serve(peaks, sequence.demand(), left_out)
  }

  peaks
}

// For each pool, some sequence has this many requests live at once for it and all larger pools.
pub spec fn Workload.reaches(self, peaks_upward: [Count]) -> Bool {
  peaks_upward.size == @sizes.pool_count() and every pool, peak in peaks_upward {
    peak == 0 or any sequence in @sequences { sequence.demand().peak_upward(pool) == peak }
  }
}

// Returns, for each pool, the most requests that are live at once for it and all larger pools.
pub fn Workload.peaks_upward(self) -> List<Count> {
  claim @reaches(result)
  claim every pool, peak in result {
    every sequence in @sequences { sequence.demand().peak_upward(pool) <= peak }
  }

  @highest(@sequences.map(sequence => sequence.timeline.peaks_upward))
}

fn Workload.highest(self, by_sequence: [List<Count>]) -> List<Count> {
  claim result.size == @sizes.pool_count()
  claim every pool, highest in result {
    (every peaks in by_sequence { pool < peaks.size and peaks[pool] <= highest })
      and (highest == 0 or any peaks in by_sequence { peaks[pool] == highest })
  }

  var found = List.filled(@sizes.pool_count(), Count(0))
  for pool, edit highest in found {
    for peaks in by_sequence { highest = max(highest, peaks[pool]) }
  }

  found
}

// No pool can use more blocks than this.
pub fn Workload.most_live_requests(self) -> Size { @peaks_upward()[0] }

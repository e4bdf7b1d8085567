// A lower bound on what any configuration needs.
//
// No request can use a block below its proper pool. So from each pool upward, there have to be as
// many blocks as those pools ever have live requests. That isn't always enough, since a borrower
// keeps its large block when a small one comes free.
import ./sizes { Count }
import ./workload { Workload }

pub type Floor { peaks_upward: List<Count> }

pub fn Floor.new(workload: Workload) -> Floor { Floor { peaks_upward: workload.peaks_upward() } }

// Counts that aren't allowed are sure to refuse a request.
pub fn Floor.allows(self, counts: [Count]) -> Bool {
  var blocks_upward = 0
  for pool, count in reverse counts {
    blocks_upward += count
    if blocks_upward < @peaks_upward[pool] { return false }
  }

  true
}

pub fn lower_bound_bytes(workload: Workload) -> i128 {
  workload.sizes.total_bytes(ideal_counts(workload))
}

// Returns the counts that would be best if borrowers could be moved to smaller blocks at any time.
fn ideal_counts(workload: Workload) -> List<Count> {
  peaks_upward = workload.peaks_upward() + [0]
  List.filled_by(peaks_upward.size - 1, pool => peaks_upward[pool] - peaks_upward[pool + 1])
}

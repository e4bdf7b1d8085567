// A lower bound on what any configuration needs.
//
// No request can use a block below its proper pool. So from each pool upward, there have to be as
// many blocks as those pools ever have live requests. That isn't always enough, since a borrower
// keeps its large block when a small one comes free.
import ./sizes { Count }
import ./workload { Workload }

pub type Floor { peaks_upward: List<Count> }

pub fn Floor.new(workload: Workload) -> Floor { Floor { peaks_upward: peaks_upward_of(workload) } }

// Counts that aren't allowed are sure to refuse a request.
pub fn Floor.allows(self, counts: [Count]) -> Bool {
  var blocks_upward = 0
  for pool, count in reverse counts {
    blocks_upward += count
    if blocks_upward < @peaks_upward[pool] { return false }
  }

  true
}

pub fn lower_bound_bytes(workload: Workload) -> i128 {
  workload.sizes.total_bytes(ideal_counts(workload))
}

// Returns the counts that would be best if borrowers could be moved to smaller blocks at any time.
fn ideal_counts(workload: Workload) -> List<Count> {
  peaks_upward = peaks_upward_of(workload)
  List.filled_by(peaks_upward.size - 1, pool => peaks_upward[pool] - peaks_upward[pool + 1])
}

fn peaks_upward_of(workload: Workload) -> List<Count> {
  var peaks_upward = List.filled(workload.sizes.pool_count() + 1, Count(0))
  for trace in workload.traces {
    var live_upward = List.filled(peaks_upward.size, Count(0))
    for event in trace.events {
      for pool in 0..=event.proper_pool {
        match event.action {
          :acquire => live_upward[pool] += 1
          :release => live_upward[pool] -= 1
        }

        peaks_upward[pool] = max(peaks_upward[pool], live_upward[pool])
      }
    }
  }

  peaks_upward
}

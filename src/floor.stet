// A lower bound on what any configuration needs.
//
// No request can use a block below its proper pool. So from each pool upward, there have to be as
// many blocks as those pools ever have live requests. That isn't always enough, since a borrower
// keeps its large block when a small one comes free.
part proofs/floor

import ./demand { Demand, live_requests_are_slots }
import ./rule {
  State, holders_after_event, holders_between, is_orderly, refusal_lasts, serves, state_at,
  stays_orderly, suits,
}
import ./sizes { Count, Sizes }
import ./workload { Workload }

pub type Floor { peaks_upward: List<Count>, pub readonly workload: ProofOnly<Workload> }
  claim @workload.reaches(@peaks_upward)

pub fn Floor.new(workload: Workload) -> Floor {
  claim result.workload == workload

  Floor { peaks_upward: workload.peaks_upward(), workload: proof_only(workload) }
}

pub fn Floor.allows(self, counts: [Count]) -> Bool {
  // Counts that aren't allowed are sure to refuse a request.
  claim result or not @workload.is_served_by(counts)

  proof if @workload.is_served_by(counts) { floor_holds(counts, @peaks_upward, @workload) }
  var blocks_upward = 0
  for pool, count in reverse counts {
    invariant blocks_upward == counts[pool..].sum()

    blocks_upward += count
    if blocks_upward < @peaks_upward[pool] { return false }
  }

  true
}

pub fn lower_bound_bytes(workload: Workload) -> i128 {
  // No counts that serve every sequence need fewer bytes.
  claim every counts: List<Count> {
    if workload.is_served_by(counts) { result <= workload.sizes.exact_bytes(counts) }
  }

  workload.sizes.total_bytes(ideal_counts(workload))
}

// Returns the counts that would be best if borrowers could be moved to smaller blocks at any time.
fn ideal_counts(workload: Workload) -> List<Count> {
  claim every counts: List<Count> { is_no_better(counts, result, workload) }

  peaks_upward = workload.peaks_upward()
  ideal = List.filled_by(
    peaks_upward.size,
    pool => peaks_upward[pool] - (peaks_upward.get(pool + 1) else 0),
  )
  prove every counts: List<Count> { is_no_better(counts, ideal, workload) } by {
    floor_holds(counts, peaks_upward, workload)
    surplus_costs_more(counts, ideal, peaks_upward, workload.sizes, counts.size)
  }

  ideal
}

spec fn is_no_better(counts: [Count], ideal: [Count], workload: Workload) -> Bool {
  not workload.is_served_by(counts)
    or workload.sizes.exact_bytes(ideal) <= workload.sizes.exact_bytes(counts)
}

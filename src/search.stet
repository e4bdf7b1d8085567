// Looks for the counts that serve every trace in the fewest bytes.
//
// Adding a block can cause a refusal, since it changes who borrows what. So no result is inferred
// from a neighbor's, as a bisection would, and a candidate is adopted only after its own replay.
import ./judge { Judge }
import ./replay
import ./sizes { Count }
import ./steps { Step, bytes_of, is_at_least }
import ./workload { Workload }

pub type Plan { pub readonly counts: List<Count>, pub readonly candidates_tried: Int = 0 }

pub fn plan(workload: Workload) -> Plan {
  // The counts serve every trace without a refusal, in no more bytes than the own peaks need.
  claim workload.is_served_by(result.counts)
  claim bytes_of(result.counts, workload) <= bytes_of(workload.own_peaks(), workload)

  // Nor do they need more than a shorter list's own peaks, with any one size but the largest left
  // out.
  claim every left_out in 0..result.counts.size - 1 {
    bytes_of(result.counts, workload) <= bytes_of(workload.own_peaks_without(left_out), workload)
  }

  // No pool can spare a block.
  claim every pool in 0..result.counts.size { has_no_spare(result.counts, pool, workload) }

  peaks = workload.own_peaks()
  if not replay.serves_all(peaks, workload.traces) {
    panic("pools that are sized for their own peaks never run out")
  }

  var best = search_from(peaks, workload)
  for left_out in 0..peaks.size - 1 {
    invariant workload.is_served_by(best.counts)
    invariant bytes_of(best.counts, workload) <= bytes_of(peaks, workload)
    invariant every done in 0..left_out {
      bytes_of(best.counts, workload) <= bytes_of(workload.own_peaks_without(done), workload)
    }

    invariant every pool in 0..best.counts.size { has_no_spare(best.counts, pool, workload) }

    // Emptying a pool can take changes to several others at once, which no trim or trade makes.
    start = workload.own_peaks_without(left_out)
    if workload.sizes.total_bytes(start) < workload.sizes.total_bytes(best.counts) {
      best.keep_cheaper(search_from(start, workload), workload)
    }
  }

  best
}

fn search_from(start: [Count], workload: Workload) -> Plan {
  proved require workload.is_served_by(start)

  shrink(start, List.filled(start.size, Count(0)), workload)
}

fn Plan.keep_cheaper(edit self, other: Plan, workload: Workload) {
  @candidates_tried += other.candidates_tried
  if workload.sizes.total_bytes(other.counts) < workload.sizes.total_bytes(@counts) {
    @counts = other.counts
  }
}

// Searches from counts that serve every trace, and takes no pool below its minimum.
pub fn shrink(start: [Count], minimums: [Count], workload: Workload) -> Plan {
  proved require workload.is_served_by(start), is_at_least(start, minimums)
  claim workload.is_served_by(result.counts) and is_at_least(result.counts, minimums)
  claim bytes_of(result.counts, workload) <= bytes_of(start, workload)
  claim every pool in 0..result.counts.size {
    result.counts[pool] == minimums[pool] or has_no_spare(result.counts, pool, workload)
  }

  pool_count = workload.sizes.pool_count()
  var best = Plan { counts: start }
  var judge = Judge.new(minimums, workload), step = Step.first(pool_count)
  loop {
    // Only counts that serve every trace are adopted.
    invariant workload.is_served_by(best.counts) and is_at_least(best.counts, minimums)

    // The pools that have been trimmed in vain since the last change can't spare a block.
    invariant if step.has_shrunk {
      step.is_trim()
    } else {
      every pool in step.trims_left..pool_count {
        best.counts[pool] == minimums[pool] or has_no_spare(best.counts, pool, workload)
      }
    }

    decreases (
      bytes_of(best.counts, workload),
      Int(step.has_traded),
      step.trades_left,
      Int(step.has_shrunk),
      step.trims_left,
    )

    candidates = step.candidates(best.counts, minimums, workload)
    best.candidates_tried += candidates.size
    if judge.first_serving(candidates, step, best.counts, workload) is some(at) {
      best.counts = candidates[at]
      step = step.after_success(pool_count)
    } else {
      step = step.after_failure(pool_count) else return best
    }
  }
}

pub spec fn has_no_spare(counts: [Count], pool: Int, workload: Workload) -> Bool {
  require 0 <= pool < counts.size

  counts[pool] == 0 or not workload.is_served_by(counts.with_item_at(pool, counts[pool] - 1))
}

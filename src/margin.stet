// Adds a safety margin to every pool.
//
// An extra block changes who borrows what, and so can cause a refusal. So the counts with the
// percentage added are only minimums, and have to be replayed like any others.
import ./replay
import ./search { has_no_spare }
import ./sizes { Count, is_at_least }
import ./workload { Workload }

pub type Percent = Int where 0 <= it <= 100

pub type Margin { pub readonly percent: Percent, pub readonly counts: List<Count> }

pub fn Margin.new(bare_counts: [Count], percent: Percent, workload: Workload) -> Margin {
  require bare_counts.size == workload.sizes.pool_count()

  // The counts serve every sequence without a refusal, and each pool has the margin that was asked
  // for.
  claim workload.is_served_by(result.counts) and result.percent == percent
  claim every pool, bare in bare_counts { has_margin(result.counts[pool], bare, percent) }

  // With one block fewer, a pool would lose its margin or cause a refusal.
  claim every pool, bare in bare_counts {
    not has_margin(result.counts[pool] - 1, bare, percent)
      or has_no_spare(result.counts, pool, workload)
  }

  // If the percentage alone serves every sequence, no pool gets more.
  claim if workload.is_served_by(minimum_counts(bare_counts, percent)) {
    result.counts == minimum_counts(bare_counts, percent)
  }

  minimums = minimum_counts(bare_counts, percent)
  if replay.serves_all(minimums, workload.sequences) { return Margin { percent, counts: minimums } }
  Margin {
    percent,
    counts: search.shrink(topped_up(minimums, workload), minimums, workload).counts,
  }
}

spec fn has_margin(count: Int, bare: Int, percent: Int) -> Bool {
  100 * (count - bare) >= percent * bare
}

fn minimum_counts(bare_counts: [Count], percent: Percent) -> List<Count> {
  claim result.size == bare_counts.size
  claim every pool, bare in bare_counts {
    has_margin(result[pool], bare, percent) and not has_margin(result[pool] - 1, bare, percent)
  }

  bare_counts.map(bare => Count(bare + (percent * bare).ceil_div(100)))
}

// Enough blocks in the largest pool serve any sequence, since every request can borrow them. This
// may add too many, which the search then takes back or trades for smaller ones.
fn topped_up(minimums: [Count], workload: Workload) -> List<Count> {
  require minimums.size == workload.sizes.pool_count()
  claim workload.is_served_by(result) and is_at_least(result, minimums)

  var counts = copy minimums, extra: Count = 1
  loop {
    counts[counts.size - 1] += extra
    if replay.serves_all(counts, workload.sequences) { return counts }
    extra *= 2
  }
}

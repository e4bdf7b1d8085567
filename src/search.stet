// Looks for the counts that serve every sequence in the fewest bytes.
//
// The search is made of descents. Each starts from counts that serve, and makes them cheaper by the
// trims and trades of steps.stet. A plan has up to four stages:
//
// 1. A fine descent from the own peaks. Nearly always, that's all it takes.
// 2. If that runs out of trades, rough descents take over, since their steps are larger.
// 3. Those skip the small cuts, so the cheapest of their results is trimmed to the last block.
// 4. If a shorter list, with one size left out, has own peaks that are cheaper still, stages 1 to 3
//    are run from those. Emptying a pool can take changes to several others at once, and no trim
//    or trade does that.
//
// Adding a block can cause a refusal, since it changes who borrows what. So no result is inferred
// from a neighbor's, as a bisection would, and a candidate is adopted only after its own replay.
import parallel
import ./judge { Judge }
import ./replay
import ./sizes { Count, is_at_least }
import ./steps { Grain, Step }
import ./workload { Workload, bytes_of }

// A rough descent skips cuts of less than the plan's bytes divided by this, or 0.2%. As a share of
// the plan, that keeps its steps few however long the traces are. And it's well below the 1% that
// the limit on trades is allowed to cost.
const grains_in_plan = 500

// Stage 2 also starts from the own peaks of this many shorter lists. Its descents run side by side,
// so these three and the one that carries on from stage 1 keep four cores busy.
const fresh_starts = 3

pub type Plan { pub readonly counts: List<Count>, pub readonly candidates_tried: Int = 0 }

// How a descent ended. If it ran out of trades, more of them might have saved more.
type Descent { plan: Plan, is_out_of_trades: Bool }

pub fn plan(workload: Workload) -> Plan {
  // The counts serve every sequence without a refusal, in no more bytes than the own peaks need.
  claim workload.is_served_by(result.counts)
  claim bytes_of(result.counts, workload) <= bytes_of(workload.own_peaks(), workload)

  // Nor do they need more than a shorter list's own peaks, with any one size but the largest left
  // out.
  claim every left_out in 0..result.counts.size - 1 {
    bytes_of(result.counts, workload) <= bytes_of(workload.own_peaks_without(left_out), workload)
  }

  // No pool can spare a block.
  claim every pool in 0..result.counts.size { has_no_spare(result.counts, pool, workload) }

  peaks = workload.own_peaks()
  if not replay.serves_all(peaks, workload.sequences) {
    panic("pools that are sized for their own peaks never run out")
  }

  zeros = List.filled(peaks.size, Count(0))
  shorter = shorter_peaks(workload)

  // Stages 1 to 3. The shorter lists' peaks are known to serve, so they make good fresh starts.
  fine = descend(peaks, zeros, Step.first(peaks.size, :fine), workload)
  var best = fine.plan
  if fine.is_out_of_trades {
    best = finish_roughly(best, shorter.first_items(fresh_starts), zeros, workload)
  }

  // Stage 4.
  if shorter.first() is some(cheapest)
      and workload.sizes.total_bytes(cheapest) < workload.sizes.total_bytes(best.counts) {
    best.keep_cheaper(shrink(cheapest, zeros, workload), workload)
  }

  best
}

// Runs stages 1 to 3 from just this start, and takes no pool below its minimum.
pub fn shrink(start: [Count], minimums: [Count], workload: Workload) -> Plan {
  proved require workload.is_served_by(start), is_at_least(start, minimums)
  claim workload.is_served_by(result.counts) and is_at_least(result.counts, minimums)
  claim bytes_of(result.counts, workload) <= bytes_of(start, workload)
  claim is_trimmed(result.counts, minimums, workload)

  fine = descend(start, minimums, Step.first(start.size, :fine), workload)
  if fine.is_out_of_trades { finish_roughly(fine.plan, [], minimums, workload) } else { fine.plan }
}

// Runs stages 2 and 3. One rough descent carries on from the fine one's plan. It can settle in a
// dearer place than more fine trades would have reached, so each of the other starts gets one too.
fn finish_roughly(
  fine: Plan,
  other_starts: [List<Count>],
  minimums: [Count],
  workload: Workload,
) -> Plan {
  proved require workload.is_served_by(fine.counts), is_at_least(fine.counts, minimums)
  proved require every other in other_starts {
    workload.is_served_by(other) and is_at_least(other, minimums)
  }

  claim workload.is_served_by(result.counts) and is_at_least(result.counts, minimums)
  claim bytes_of(result.counts, workload) <= bytes_of(fine.counts, workload)
  claim is_trimmed(result.counts, minimums, workload)

  pool_count = workload.sizes.pool_count()
  grain: Grain = :rough(workload.sizes.total_bytes(fine.counts) / grains_in_plan)
  starts = [copy fine.counts] + other_starts
  rough_plans = parallel.map(
    starts,
    start => descend(start, minimums, Step.first(pool_count, grain), workload).plan,
  )
  var best = fine
  for rough in rough_plans { best.keep_cheaper(rough, workload) }

  trimmed = descend(best.counts, minimums, Step.first_of_trims_only(pool_count), workload).plan
  Plan { ..trimmed, candidates_tried: best.candidates_tried + trimmed.candidates_tried }
}

// Returns the own peaks with each size left out, where that changes them. The cheapest are first.
fn shorter_peaks(workload: Workload) -> List<List<Count>> {
  claim every counts in result {
    workload.is_served_by(counts) and bytes_of(result[0], workload) <= bytes_of(counts, workload)
  }

  claim every left_out in 0..workload.sizes.pool_count() - 1 {
    counts = workload.own_peaks_without(left_out)
    counts == workload.own_peaks() or result.has(counts)
  }

  peaks = workload.own_peaks()
  List
    .filled_by(peaks.size - 1, left_out => workload.own_peaks_without(left_out))
    .filter(counts => counts != peaks)
    .sorted_by(counts => workload.sizes.total_bytes(counts))
}

fn Plan.keep_cheaper(edit self, other: Plan, workload: Workload) {
  @candidates_tried += other.candidates_tried
  if workload.sizes.total_bytes(other.counts) < workload.sizes.total_bytes(@counts) {
    @counts = other.counts
  }
}

// Takes the steps in order from the first, until they end or the trades run out.
fn descend(start: [Count], minimums: [Count], first: Step, workload: Workload) -> Descent {
  proved require workload.is_served_by(start), is_at_least(start, minimums)
  proved require first.trims_left == start.size
  claim workload.is_served_by(result.plan.counts) and is_at_least(result.plan.counts, minimums)
  claim bytes_of(result.plan.counts, workload) <= bytes_of(start, workload)
  claim if first.grain is :fine { is_trimmed(result.plan.counts, minimums, workload) }

  pool_count = workload.sizes.pool_count()
  var best = Plan { counts: start }, judge = Judge.new(minimums, workload), step = first
  loop {
    // Only counts that serve every sequence are adopted.
    invariant workload.is_served_by(best.counts) and is_at_least(best.counts, minimums)
    invariant step.grain == first.grain

    // The pools that have been finely trimmed in vain since the last change can't spare a block.
    invariant if step.has_shrunk {
      step.is_trim()
    } else {
      first.grain is :rough(_) or every pool in step.trims_left..pool_count {
        best.counts[pool] == minimums[pool] or has_no_spare(best.counts, pool, workload)
      }
    }

    decreases (
      bytes_of(best.counts, workload),
      Int(step.has_traded),
      step.trades_left,
      Int(step.has_shrunk),
      step.trims_left,
    )

    if step.is_out_of_trades() { return Descent { plan: best, is_out_of_trades: true } }
    candidates = step.candidates(best.counts, minimums, workload)
    best.candidates_tried += candidates.size
    if judge.first_serving(candidates, step, best.counts, workload) is some(at) {
      best.counts = candidates[at]
      step = step.after_success(pool_count)
    } else {
      step = step.after_failure(pool_count)
        else return Descent { plan: best, is_out_of_trades: false }
    }
  }
}

// No pool that's above its minimum can spare a block.
spec fn is_trimmed(counts: [Count], minimums: [Count], workload: Workload) -> Bool {
  counts.size == minimums.size and every pool in 0..counts.size {
    counts[pool] == minimums[pool] or has_no_spare(counts, pool, workload)
  }
}

pub spec fn has_no_spare(counts: [Count], pool: Int, workload: Workload) -> Bool {
  require 0 <= pool < counts.size

  counts[pool] == 0 or not workload.is_served_by(counts.with_item_at(pool, counts[pool] - 1))
}

// Looks for the counts that serve every sequence in the fewest bytes.
//
// Adding a block can cause a refusal, since it changes who borrows what. So no result is inferred
// from a neighbor's, as a bisection would, and a candidate is adopted only after its own replay.
import parallel
import ./judge { Judge }
import ./replay
import ./sizes { Count, is_at_least }
import ./steps { Grain, Step }
import ./workload { Workload, bytes_of }

// Nearly every search ends by itself before it has made a trade for each pool and this many more.
// One that doesn't may go on for a number of trades that grows with the sequences' length.
const extra_trades = 8

// A rough search's grain is the bytes so far, divided by this.
const grains_in_plan = 500

// With the search that carries on, this makes one for each of four cores.
const fresh_starts = 3

pub type Plan { pub readonly counts: List<Count>, pub readonly candidates_tried: Int = 0 }

pub fn plan(workload: Workload) -> Plan {
  // The counts serve every sequence without a refusal, in no more bytes than the own peaks need.
  claim workload.is_served_by(result.counts)
  claim bytes_of(result.counts, workload) <= bytes_of(workload.own_peaks(), workload)

  // Nor do they need more than a shorter list's own peaks, with any one size but the largest left
  // out.
  claim every left_out in 0..result.counts.size - 1 {
    bytes_of(result.counts, workload) <= bytes_of(workload.own_peaks_without(left_out), workload)
  }

  // No pool can spare a block.
  claim every pool in 0..result.counts.size { has_no_spare(result.counts, pool, workload) }

  peaks = workload.own_peaks()
  if not replay.serves_all(peaks, workload.sequences) {
    panic("pools that are sized for their own peaks never run out")
  }

  zeros = List.filled(peaks.size, Count(0))
  shorter = shorter_peaks(workload)
  var best = shrink(peaks, zeros, workload, other_starts: shorter.first_items(fresh_starts))

  // Emptying a pool can take changes to several others at once, which no trim or trade makes.
  if shorter.first() is some(start)
      and workload.sizes.total_bytes(start) < workload.sizes.total_bytes(best.counts) {
    best.keep_cheaper(shrink(start, zeros, workload), workload)
  }

  best
}

// Returns the own peaks with each size left out, where that changes them. The cheapest are first.
fn shorter_peaks(workload: Workload) -> List<List<Count>> {
  claim every counts in result {
    workload.is_served_by(counts) and bytes_of(result[0], workload) <= bytes_of(counts, workload)
  }

  claim every left_out in 0..workload.sizes.pool_count() - 1 {
    counts = workload.own_peaks_without(left_out)
    counts == workload.own_peaks() or result.has(counts)
  }

  peaks = workload.own_peaks()
  List
    .filled_by(peaks.size - 1, left_out => workload.own_peaks_without(left_out))
    .filter(counts => counts != peaks)
    .sorted_by(counts => workload.sizes.total_bytes(counts))
}

fn Plan.keep_cheaper(edit self, other: Plan, workload: Workload) {
  @candidates_tried += other.candidates_tried
  if workload.sizes.total_bytes(other.counts) < workload.sizes.total_bytes(@counts) {
    @counts = other.counts
  }
}

// Searches from counts that serve every sequence, and takes no pool below its minimum.
//
// If a fine search runs out of trades, a rough one carries on. That can miss a turn that the fine
// one would have taken, so it's run from the other starts too, and the cheapest result is trimmed.
pub fn shrink(
  start: [Count],
  minimums: [Count],
  workload: Workload,
  other_starts: [List<Count>] = [],
) -> Plan {
  proved require workload.is_served_by(start), is_at_least(start, minimums)
  proved require every other in other_starts {
    workload.is_served_by(other) and is_at_least(other, minimums)
  }

  claim workload.is_served_by(result.counts) and is_at_least(result.counts, minimums)
  claim bytes_of(result.counts, workload) <= bytes_of(start, workload)
  claim every pool in 0..result.counts.size {
    result.counts[pool] == minimums[pool] or has_no_spare(result.counts, pool, workload)
  }

  most_trades = workload.sizes.pool_count() + extra_trades
  (fine, trades_made) = descend(start, minimums, :fine, most_trades, workload)
  if trades_made < most_trades { return fine }

  grain: Grain = :rough(workload.sizes.total_bytes(fine.counts) / grains_in_plan)
  starts = [copy fine.counts] + other_starts
  rough_plans =
    parallel.map(starts, from => descend(from, minimums, grain, most_trades, workload).0)
  var best = fine
  for rough in rough_plans { best.keep_cheaper(rough, workload) }

  (trimmed, _) = descend(best.counts, minimums, :fine, most_trades: 0, workload)
  Plan { ..trimmed, candidates_tried: best.candidates_tried + trimmed.candidates_tried }
}

// Takes the steps in order until they end or would make too many trades. Returns how many it made.
fn descend(
  start: [Count],
  minimums: [Count],
  grain: Grain,
  most_trades: Size,
  workload: Workload,
) -> (Plan, Size) {
  proved require workload.is_served_by(start), is_at_least(start, minimums)
  claim workload.is_served_by(result.0.counts) and is_at_least(result.0.counts, minimums)
  claim bytes_of(result.0.counts, workload) <= bytes_of(start, workload)
  claim if grain is :fine {
    every pool in 0..result.0.counts.size {
      result.0.counts[pool] == minimums[pool] or has_no_spare(result.0.counts, pool, workload)
    }
  }

  pool_count = workload.sizes.pool_count()
  var best = Plan { counts: start }, trades_made: Size = 0
  var judge = Judge.new(minimums, workload), step = Step.first(pool_count, grain)
  loop {
    // Only counts that serve every sequence are adopted.
    invariant workload.is_served_by(best.counts) and is_at_least(best.counts, minimums)
    invariant step.grain == grain

    // The pools that have been finely trimmed in vain since the last change can't spare a block.
    invariant if step.has_shrunk {
      step.is_trim()
    } else {
      grain is :rough(_) or every pool in step.trims_left..pool_count {
        best.counts[pool] == minimums[pool] or has_no_spare(best.counts, pool, workload)
      }
    }

    decreases (
      bytes_of(best.counts, workload),
      Int(step.has_traded),
      step.trades_left,
      Int(step.has_shrunk),
      step.trims_left,
    )

    if trades_made == most_trades and not step.is_trim() { return (best, trades_made) }
    candidates = step.candidates(best.counts, minimums, workload)
    best.candidates_tried += candidates.size
    if judge.first_serving(candidates, step, best.counts, workload) is some(at) {
      best.counts = candidates[at]
      trades_made += Int(not step.is_trim())
      step = step.after_success(pool_count)
    } else {
      step = step.after_failure(pool_count) else return (best, trades_made)
    }
  }
}

pub spec fn has_no_spare(counts: [Count], pool: Int, workload: Workload) -> Bool {
  require 0 <= pool < counts.size

  counts[pool] == 0 or not workload.is_served_by(counts.with_item_at(pool, counts[pool] - 1))
}

// Finds the first of some candidates that serves every sequence, with as few replays as it can.
//
// Nearly all candidates fail, and mostly in the sequence that refused the last cut to the same
// pool. The floor and the screen only ever rule a candidate out. It takes real pools to accept one.
import ./floor { Floor }
import ./probes { Probe }
import ./rule
import ./sizes { Count, without_blocks }
import ./steps { Step }
import ./workload { Workload }

// To keep the lanes and the cores busy, work is done for the steps that are likely to come next, up
// to about this many candidates. With few pools, guesses that reach further are mostly wasted.
const enough_to_screen = 200
const enough_to_screen_per_pool = 8
const enough_to_replay = 3

// How many of a pool's smallest cuts are screened in advance, the first time that it's trimmed.
const small_cuts = 56

pub type Judge {
  floor: Floor,
  own_peaks: List<Count>,
  minimums: List<Count>,       // the search takes no pool below these
  probes: List<Probe>,         // for each sequence
  suspects: List<List<Size>>,  // for each pool, the sequences to screen a cut to it against
  pub readonly workload: ProofOnly<Workload>,
}
  claim @floor.workload == @workload and probes.are_for(@probes, @workload.sequences)

pub fn Judge.new(minimums: [Count], workload: Workload) -> Judge {
  claim result.workload == workload

  Judge {
    workload: proof_only(workload),
    floor: Floor.new(workload),
    own_peaks: workload.own_peaks(),
    minimums,
    probes: workload.sequences.map(sequence => Probe.new(sequence)),
    suspects: List.filled(workload.sizes.pool_count(), []),
  }
}

// The candidates are those of this step from these counts.
pub fn Judge.first_serving(
  edit self,
  candidates: [List<Count>],
  step: Step,
  counts: [Count],
  workload: Workload,
) -> Size? {
  proved require @workload == workload
  proved require every candidate in candidates { candidate.size == workload.sizes.pool_count() }
  claim if result is some(at) {
    at < candidates.size and workload.is_served_by(candidates[at])
  }

  claim every at in 0..(result else candidates.size) { not workload.is_served_by(candidates[at]) }

  for edit probe in @probes { probe.forget_if_full() }
  for at, candidate in candidates {
    loop {
      match @verdict(candidate, step.donor()) {
        :ruled_out => break
        :serves => return at
        :unscreened(_) | :promising => {
          @queue_work(step, counts, workload)
          probes.run_queues(edit @probes, workload.sequences)
        }
      }
    }
  }

  none
}

// An unscreened candidate comes with the sequence to screen it against next.
type Verdict = ruled_out | unscreened(Size) | promising | serves

fn Judge.verdict(edit self, counts: [Count], donor: Size) -> Verdict {
  claim if result is :ruled_out { not @workload.is_served_by(counts) }
  claim if result is :serves {
    every sequence in @workload.sequences { rule.serves(counts, sequence.demand()) }
  }

  if not @floor.allows(counts) { return :ruled_out }

  var verdict: Verdict = :serves
  for at in 0..@suspects[donor].size {
    sequence = @suspects[donor][at]
    match @probes[sequence].passed_screen(counts) {
      some(true) => {}
      some(false) => return @blame(sequence, donor)
      none => if verdict is :serves { verdict = :unscreened(sequence) }
    }
  }

  if verdict is :unscreened(_) { return verdict }
  for sequence in 0..@probes.size {
    match @probes[sequence].passed_replay(counts) {
      some(true) => {}
      some(false) => return @blame(sequence, donor)
      none => verdict = :promising
    }
  }

  verdict
}

// The search goes on to the next smaller pool, where the same sequence is likely to be the limit.
fn Judge.blame(edit self, sequence: Size, donor: Size) -> Verdict {
  edit suspects = @suspects[donor]
  if not suspects.has(sequence) { suspects.insert(0, sequence) }
  if donor > 0 { @suspects[donor - 1].push_unique(sequence) }
  :ruled_out
}

// Follows the search from here, on the guess that each promising candidate serves every sequence
// and that no unscreened one does. A wrong guess costs only time.
fn Judge.queue_work(edit self, first: Step, take counts: List<Count>, workload: Workload) {
  var step = first, to_replay = 0
  enough = min(enough_to_screen_per_pool * counts.size, enough_to_screen)
  while to_replay < enough_to_replay and @screens_queued() < enough {
    if step.is_out_of_trades() { return }
    candidates = step.candidates(counts, @minimums, workload)
    if @queue_screens(candidates, step.donor()) is some(promising) {
      if @screens_queued() > 0 { return }
      for edit probe in @probes { probe.queue_replay(promising) }
      to_replay += 1
      counts = promising
      step = step.after_success(counts.size)
    } else if @screens_queued() > 0 and @is_first_trim(step, counts) {
      return @queue_small_cuts(counts, step.donor())
    } else {
      step = step.after_failure(counts.size) else return
    }
  }
}

fn Judge.screens_queued(self) -> Int { @probes.sum(probe => probe.to_screen.size) }

// Stops at the first candidate that needs no screen and isn't ruled out, and returns it.
fn Judge.queue_screens(edit self, take candidates: List<List<Count>>, donor: Size) -> List<Count>? {
  for candidate in take candidates {
    match @verdict(candidate, donor) {
      :ruled_out => {}
      :unscreened(sequence) => @probes[sequence].queue_screen(candidate)
      :promising | :serves => return candidate
    }
  }

  none
}

// While the smaller pools still have their own peaks, a pool is usually cut several times over.
fn Judge.is_first_trim(self, step: Step, counts: [Count]) -> Bool {
  step.is_trim() and not step.has_traded and counts[..step.donor()] == @own_peaks[..step.donor()]
}

fn Judge.queue_small_cuts(edit self, counts: [Count], pool: Size) {
  for cut in 1..=min(counts[pool] - @minimums[pool], small_cuts) {
    _ = @queue_screens([without_blocks(counts, pool, cut)], pool)
  }
}

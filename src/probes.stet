// Tries candidates against one sequence, by the screen or in real pools, and remembers how they
// did.
import parallel
import ./demand { Demand }
import ./lane_pools { most_pools }
import ./merging {
  is_merger, merged_counts, merged_demand, merged_live, merging_causes_no_refusal,
  merging_keeps_turns,
}
import ./replay { Refusal }
import ./rule { serves }
import ./screen { Scope, Sighting, batch_sizes }
import ./sequence { Sequence }
import ./shortages { first_short_pool, spare_blocks_are_idle }
import ./sizes { Count }

// Past this many, results are forgotten. Most are about counts that the search has left behind.
const most_results = 3000

// Batches are as narrow as they can be without making more jobs than this, which suits a few cores.
const jobs_at_once = 4

// Each map's key has just those counts that make a difference to the sequence.
pub type Probe {
  own_peaks: List<Count>,
  scope: Scope = Scope { event_count: 0, top: 0 },  // enough to see the refusals so far
  screened: Map<List<Count>, Bool> = Map(),
  replayed: Map<List<Count>, Bool> = Map(),
  pub readonly to_screen: Map<List<Count>, List<Count>> = Map(),
  to_replay: Map<List<Count>, List<Count>> = Map(),
  demand: ProofOnly<Demand>,
}
  claim rule.suits(@own_peaks, @demand)
    and every pool, peak in @own_peaks { peak == @demand.own_peak(pool) }

  // No remembered verdict is wrong.
  claim every key, has_passed in @replayed {
    has_passed == serves(counts_of(key, @own_peaks), @demand)
  }
  claim every key, has_passed in @screened {
    has_passed or is_hopeless(key, @own_peaks, @demand, u32(@scope.top))
  }

pub fn Probe.new(sequence: Sequence) -> Probe {
  claim result.demand == sequence.demand()

  Probe { own_peaks: sequence.timeline.own_peaks(), demand: proof_only(sequence.demand()) }
}

pub spec fn are_for(probes: [Probe], sequences: [Sequence]) -> Bool {
  probes.size == sequences.size
    and every at, probe in probes { probe.demand == sequences[at].demand() }
}

// The smaller pools, which a key leaves out, are given their own peaks.
spec fn counts_of(key: [Count], own_peaks: [Count]) -> [Count] {
  own_peaks[..max(own_peaks.size - key.size, 0)] + key
}

// The key's counts refuse a request, even with the pools from `top` upward merged.
spec fn is_hopeless(key: [Count], own_peaks: [Count], demand: Demand, top: u32) -> Bool {
  top < own_peaks.size and not serves(counts_of(key, own_peaks[..=top]), merged_demand(demand, top))
}

spec fn merger_refuses(counts: [Count], demand: Demand, top: u32) -> Bool {
  every merged: List<Count> {
    if is_merger(merged, counts, top) { not serves(merged, merged_demand(demand, top)) }
  }
}

// The pools below this one never run out in this sequence.
fn Probe.lowest(self, counts: [Count]) -> Size {
  first_short_pool(@own_peaks, counts) else counts.size
}

fn Probe.replay_key(self, counts: [Count]) -> List<Count> {
  require counts.size == @own_peaks.size
  claim serves(counts_of(result, @own_peaks), @demand) == serves(counts, @demand)

  lowest = @lowest(counts)
  proof spare_blocks_are_idle(counts, counts_of(counts[lowest..], @own_peaks), @demand, lowest)
  counts[lowest..]
}

fn Probe.screen_key(self, counts: [Count]) -> List<Count> {
  require counts.size == @own_peaks.size
  spec top = u32(@scope.top)
  claim if merger_refuses(counts, @demand, top) { is_hopeless(result, @own_peaks, @demand, top) }
  claim if is_hopeless(result, @own_peaks, @demand, top) { not serves(counts, @demand) }

  merged = merged_counts(counts, @scope.top)
  lowest = min(@lowest(counts), @scope.top)
  proof {
    merging_causes_no_refusal(merged, counts, @demand, top)
    prove every pool in 0..lowest {
      merged_demand(@demand, top).own_peak(pool) == @own_peaks[pool]
    } by {
      merged_live(@demand, top, pool, @demand.codes.size)
    }

    spare_blocks_are_idle(
      merged,
      counts_of(merged[lowest..], @own_peaks[..=top]),
      merged_demand(@demand, top),
      lowest,
    )
  }

  merged[lowest..]
}

// These two return none if nothing like the counts has been tried.
pub fn Probe.passed_screen(self, counts: [Count]) -> Bool? {
  claim if result == false { not serves(counts, @demand) }

  @screened.get(@screen_key(counts))
}

pub fn Probe.passed_replay(self, counts: [Count]) -> Bool? {
  claim if result is some(has_passed) { has_passed == serves(counts, @demand) }

  @replayed.get(@replay_key(counts))
}

pub fn Probe.queue_screen(edit self, take counts: List<Count>) {
  key = @screen_key(counts)
  @to_screen[key] = counts
}

pub fn Probe.queue_replay(edit self, counts: [Count]) {
  if @passed_replay(counts) is none { @to_replay[@replay_key(counts)] = counts }
}

pub fn Probe.forget_if_full(edit self) {
  if @screened.size > most_results { @screened.clear() }
  if @replayed.size > most_results { @replayed.clear() }
}

fn Probe.widen_scope(edit self, refusal: Refusal) {
  top = min(max(@scope.top, refusal.empty_from), most_pools - 1)
  wider = Scope { event_count: max(@scope.event_count, refusal.at + 1), top }
  if wider.top != @scope.top { @screened.clear() }
  if wider != @scope { @screened.retain((_, has_passed) => not has_passed) }
  @scope = wider
}

fn Probe.note_screens(edit self, candidates: [List<Count>], passes: [Bool]) {
  proved require are_screened(candidates, passes, @demand, @scope)

  for lane, counts in candidates { @screened[@screen_key(counts)] = passes[lane] }
}

spec fn are_screened(
  candidates: [List<Count>],
  passes: [Bool],
  demand: Demand,
  scope: Scope,
) -> Bool {
  passes.size == candidates.size and every lane, counts in candidates {
    passes[lane] or merger_refuses(counts, demand, u32(scope.top))
  }
}

fn Probe.note_replay(edit self, counts: [Count], refusal: Refusal?) {
  proved require (refusal is none) == serves(counts, @demand)

  @replayed[@replay_key(counts)] = refusal is none
  if refusal is some(found) { @widen_scope(found) }
}

// A replay has just one candidate.
type Job { sequence: Size, is_replay: Bool, candidates: List<List<Count>> }
type Outcome = screened(List<Bool>) | replayed(Refusal?)

// Does all the queued work, on every core. There's a probe for each sequence.
pub fn run_queues(edit probes: [Probe], sequences: [Sequence]) {
  proved require are_for(probes, sequences)
  claim are_for(probes, sequences)

  jobs = take_jobs(edit probes)
  scopes = probes.map(probe => probe.scope)
  outcomes = parallel.map(jobs, job => job.run(sequences[job.sequence], scopes[job.sequence]))

  // The screens are noted first, since a replay may change the scope that they were run with.
  for at, job in jobs {
    invariant are_for(probes, sequences)
      and every sequence, probe in probes { probe.scope == scopes[sequence] }

    if outcomes[at] is :screened(passes) {
      probes[job.sequence].note_screens(job.candidates, passes)
    }
  }

  for at, job in jobs {
    invariant are_for(probes, sequences)

    if outcomes[at] is :replayed(refusal) {
      probes[job.sequence].note_replay(job.candidates[0], refusal)
    }
  }
}

fn Job.run(self, sequence: Sequence, scope: Scope) -> Outcome {
  claim match result {
    :screened(passes) => are_screened(@candidates, passes, sequence.demand(), scope)
    :replayed(refusal) =>
      @candidates.size > 0 and (refusal is none) == serves(@candidates[0], sequence.demand())
  }

  if @is_replay {
    return :replayed(replay.first_refusal(@candidates[0], sequence))
  }

  seen = screen.run(@candidates, sequence.timeline, scope)
  prove every lane, counts in @candidates {
    seen[lane].refusal is none or merger_refuses(counts, sequence.demand(), u32(scope.top))
  } by {
    refusal_is_final(seen[lane], counts, sequence, scope)
  }

  :screened(seen.map(sighting => sighting.refusal is none))
}

proof fn refusal_is_final(sighting: Sighting, counts: [Count], sequence: Sequence, scope: Scope) {
  require sighting.is_right(counts, sequence.timeline, scope), sighting.refusal is not none
  claim merger_refuses(counts, sequence.demand(), u32(scope.top))

  demand = merged_demand(sequence.demand(), u32(scope.top))
  prove every merged: List<Count> {
    every at in 0..demand.codes.size {
      if rule.is_refused_at(merged, demand, at) { not serves(merged, demand) }
    }
  } by {
    rule.refusal_lasts(rule.state_at(merged, demand, 0), demand.codes, at + 1, demand.codes.size)
  }
}

// Empties the queues.
fn take_jobs(edit probes: [Probe]) -> List<Job> {
  var screens = List<Job>(), replays = List<Job>()
  for sequence, edit probe in probes {
    for _, counts in probe.to_replay {
      replays.push(Job { sequence, is_replay: true, candidates: [counts] })
    }

    probe.to_replay.clear()
  }

  room = if replays.is_empty() { jobs_at_once } else { jobs_at_once / 2 }
  batch_size = batch_sizes.first_where(
    size => probes.sum(probe => probe.to_screen.size.ceil_div(size)) <= room
  ) else screen.widest_batch
  for sequence, edit probe in probes {
    for candidates in probe.to_screen.values().chunks(batch_size) {
      screens.push(Job { sequence, is_replay: false, candidates })
    }

    probe.to_screen.clear()
  }

  screens + replays
}

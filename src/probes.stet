// Tries candidates against one trace, by the screen or in real pools, and remembers how they did.
import parallel
import ./demand { Demand }
import ./lane_pools { most_pools }
import ./replay { Refusal }
import ./rule { serves }
import ./screen { Scope, Sighting, batch_sizes }
import ./shortages { first_short_pool, spare_blocks_are_idle }
import ./sizes { Count }
import ./trace { Trace }

// Past this many, results are forgotten. Most are about counts that the search has left behind.
const most_results = 3000

// Batches are as narrow as they can be without making more jobs than this, which suits a few cores.
const jobs_at_once = 4

// Each map's key has just those counts that make a difference to the trace.
pub type Probe {
  own_peaks: List<Count>,
  scope: Scope = Scope { event_count: 0, top: 0 },  // enough to see the refusals so far
  screened: Map<List<Count>, Bool> = Map(),
  replayed: Map<List<Count>, Bool> = Map(),
  pub readonly to_screen: Map<List<Count>, List<Count>> = Map(),
  to_replay: Map<List<Count>, List<Count>> = Map(),
  demand: ProofOnly<Demand>,
}
  claim rule.suits(@own_peaks, @demand)
    and every pool, peak in @own_peaks { peak == @demand.own_peak(pool) }

  // No remembered verdict is wrong.
  claim every key, has_passed in @replayed {
    has_passed == serves(counts_of(key, @own_peaks), @demand)
  }

pub fn Probe.new(trace: Trace) -> Probe {
  claim result.demand == trace.demand()

  Probe { own_peaks: trace.timeline.own_peaks(), demand: proof_only(trace.demand()) }
}

pub spec fn are_for(probes: [Probe], traces: [Trace]) -> Bool {
  probes.size == traces.size and every at, probe in probes { probe.demand == traces[at].demand() }
}

// The smaller pools, which a key leaves out, are given their own peaks.
spec fn counts_of(key: [Count], own_peaks: [Count]) -> [Count] {
  own_peaks[..max(own_peaks.size - key.size, 0)] + key
}

// The pools below this one never run out in this trace.
fn Probe.lowest(self, counts: [Count]) -> Size {
  first_short_pool(@own_peaks, counts) else counts.size
}

fn Probe.replay_key(self, counts: [Count]) -> List<Count> {
  require counts.size == @own_peaks.size
  claim serves(counts_of(result, @own_peaks), @demand) == serves(counts, @demand)

  lowest = @lowest(counts)
  proof spare_blocks_are_idle(counts, counts_of(counts[lowest..], @own_peaks), @demand, lowest)
  counts[lowest..]
}

fn Probe.screen_key(self, counts: [Count]) -> List<Count> {
  var key = copy counts[min(@lowest(counts), @scope.top)..=@scope.top]
  key[key.size - 1] = Count(counts[@scope.top..].sum(count => Int(count)))
  key
}

// These two return none if nothing like the counts has been tried.
pub fn Probe.passed_screen(self, counts: [Count]) -> Bool? { @screened.get(@screen_key(counts)) }

pub fn Probe.passed_replay(self, counts: [Count]) -> Bool? {
  claim if result is some(has_passed) { has_passed == serves(counts, @demand) }

  @replayed.get(@replay_key(counts))
}

pub fn Probe.queue_screen(edit self, take counts: List<Count>) {
  key = @screen_key(counts)
  @to_screen[key] = counts
}

pub fn Probe.queue_replay(edit self, counts: [Count]) {
  if @passed_replay(counts) is none { @to_replay[@replay_key(counts)] = counts }
}

pub fn Probe.forget_if_full(edit self) {
  if @screened.size > most_results { @screened.clear() }
  if @replayed.size > most_results { @replayed.clear() }
}

fn Probe.widen_scope(edit self, refusal: Refusal) {
  top = min(max(@scope.top, refusal.empty_from), most_pools - 1)
  wider = Scope { event_count: max(@scope.event_count, refusal.at + 1), top }
  if wider.top != @scope.top { @screened.clear() }
  if wider != @scope { @screened.retain((_, has_passed) => not has_passed) }
  @scope = wider
}

// A replay has just one candidate.
type Job { trace: Size, is_replay: Bool, candidates: List<List<Count>> }
type Outcome = screened(List<Sighting>) | replayed(Refusal?)

// Does all the queued work, on every core. There's a probe for each trace.
pub fn run_queues(edit probes: [Probe], traces: [Trace]) {
  proved require are_for(probes, traces)
  claim are_for(probes, traces)

  jobs = take_jobs(edit probes)
  outcomes = parallel.map(jobs, job => job.run(traces[job.trace], probes[job.trace].scope))

  // The screens are noted first, since a replay may change the scope that they were run with.
  for at, job in jobs {
    edit probe = probes[job.trace]
    match outcomes[at] {
      :screened(sightings) => for lane, counts in job.candidates {
        probe.screened[probe.screen_key(counts)] = sightings[lane].refusal is none
      }
      :replayed(refusal) => {
        probe.replayed[probe.replay_key(job.candidates[0])] = refusal is none
        if refusal is some(found) { probe.widen_scope(found) }
      }
    }
  }
}

fn Job.run(self, trace: Trace, scope: Scope) -> Outcome {
  claim if result is :replayed(refusal) {
    @candidates.size > 0 and (refusal is none) == serves(@candidates[0], trace.demand())
  }

  if @is_replay {
    return :replayed(replay.first_refusal(@candidates[0], trace))
  }

  :screened(screen.run(@candidates, trace.timeline, scope))
}

// Empties the queues. The screens come before the replays.
fn take_jobs(edit probes: [Probe]) -> List<Job> {
  var screens = List<Job>(), replays = List<Job>()
  for trace, edit probe in probes {
    for _, counts in probe.to_replay {
      replays.push(Job { trace, is_replay: true, candidates: [counts] })
    }

    probe.to_replay.clear()
  }

  room = if replays.is_empty() { jobs_at_once } else { jobs_at_once / 2 }
  batch_size = batch_sizes.first_where(
    size => probes.sum(probe => probe.to_screen.size.ceil_div(size)) <= room
  ) else screen.widest_batch
  for trace, edit probe in probes {
    for candidates in probe.to_screen.values().chunks(batch_size) {
      screens.push(Job { trace, is_replay: false, candidates })
    }

    probe.to_screen.clear()
  }

  screens + replays
}

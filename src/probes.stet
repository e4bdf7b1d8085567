// Remembers what one trace has made of earlier candidates, and screens new ones against it.
import parallel
import ./replay { Refusal }
import ./screen { Scope, batch_sizes }
import ./shortages { first_short_pool }
import ./sizes { Count }
import ./trace { Trace }

// Past this many, the verdicts are forgotten. Most are about counts that the search has left
// behind.
const most_verdicts = 3000

// Batches are as narrow as they can be without making more jobs than this, which suits a few cores.
const jobs_at_once = 4

pub type Probe {
  own_peaks: List<Count>,
  // enough to see the refusals in real pools so far
  scope: Scope = Scope { event_count: 0, top: 0 },
  verdicts: Map<List<Count>, Bool> = Map(),
  pub readonly queue: Map<List<Count>, List<Count>> = Map(),
  last_served: List<Count> = [],
}

pub fn Probe.new(own_peaks: [Count]) -> Probe { Probe { own_peaks } }

// The pools below this one never run out in this trace, so their counts make no difference to it.
fn Probe.lowest(self, counts: [Count]) -> Size {
  first_short_pool(@own_peaks, counts) else counts.size
}

// Candidates with the same key look the same to the screen.
fn Probe.key(self, counts: [Count]) -> List<Count> {
  var key = copy counts[min(@lowest(counts), @scope.top)..=@scope.top]
  for count in counts[@scope.top + 1..] { key[key.size - 1] += count }
  key
}

// Returns none if nothing like these counts has been screened.
pub fn Probe.refuses(self, counts: [Count]) -> Bool? { @verdicts.get(@key(counts)) }

pub fn Probe.enqueue(edit self, counts: [Count]) { @queue[@key(counts)] = counts }

// Whether a replay in real pools would repeat the last one that served this trace.
pub fn Probe.was_served(self, counts: [Count]) -> Bool { counts[@lowest(counts)..] == @last_served }

pub fn Probe.forget_if_full(edit self) {
  if @verdicts.size > most_verdicts { @verdicts.clear() }
}

// Takes note of a replay in real pools.
pub fn Probe.learn(edit self, counts: [Count], refusal: Refusal?) {
  found = refusal else {
    @last_served = counts[@lowest(counts)..]
    return
  }

  top = max(@scope.top, found.empty_from)
  wider = Scope { event_count: max(@scope.event_count, found.at + 1), top }
  if wider.top != @scope.top { @verdicts.clear() }
  if wider != @scope { @verdicts.retain((_, is_refused) => is_refused) }
  @scope = wider
}

// Gives every queued candidate a verdict. There's a probe for each trace.
pub fn screen_queues(edit probes: [Probe], traces: [Trace]) {
  batch_size = batch_sizes.first_where(
    size => probes.sum(probe => probe.queue.size.ceil_div(size)) <= jobs_at_once
  ) else batch_sizes[batch_sizes.size - 1]
  var jobs = List<(Size, List<List<Count>>)>()
  for trace, edit probe in probes {
    for batch in probe.queue.values().chunks(batch_size) { jobs.push((trace, copy batch)) }
    probe.queue.clear()
  }

  seen = parallel.map(
    jobs,
    ((trace, batch)) => screen.run(batch, traces[trace].timeline, probes[trace].scope),
  )
  for job, (trace, batch) in jobs {
    edit probe = probes[trace]
    for lane, counts in batch {
      probe.verdicts[probe.key(counts)] = seen[job][lane].refusal is not none
    }
  }
}

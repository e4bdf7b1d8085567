// Finds the first of some candidates that serves every trace, with as few replays as it can.
//
// Nearly all candidates fail, and mostly in the trace that refused the last cut to the same pool.
// The floor and the screen only ever rule a candidate out. It takes real pools to accept one.
import parallel
import ./floor { Floor }
import ./probes { Probe }
import ./replay { Refusal }
import ./sizes { Count }
import ./workload { Workload }

// A lane or a core that would be idle screens for nothing. So candidates that may come up next are
// added, until there are this many.
const enough_to_screen = 200

// Candidates that all take blocks from the same pool, in order of preference.
pub data Group { donor: Size, candidates: List<List<Count>> }

pub type Judge {
  floor: Floor,
  probes: List<Probe>,         // for each trace
  suspects: List<List<Size>>,  // for each pool, the traces to screen a cut to it against
}

pub fn Judge.new(workload: Workload) -> Judge {
  Judge {
    floor: Floor.new(workload),
    probes: workload.traces.map(trace => Probe.new(trace.timeline.own_peaks())),
    suspects: List.filled(workload.sizes.pool_count(), []),
  }
}

// `upcoming` gives the first, second and later groups that are likely to be asked about next. Like
// the donor, it affects only how quickly answers are found.
pub fn Judge.first_serving(
  edit self,
  group: Group,
  workload: Workload,
  upcoming: fn(Size) -> Group?,
) -> Size? {
  claim if result is some(at) { at < group.candidates.size }
  tested claim if result is some(at) {
    every trace in workload.traces { replay.serves(group.candidates[at], trace) }
  }

  for edit probe in @probes { probe.forget_if_full() }
  for at, counts in group.candidates {
    var verdict = @verdict(counts, group.donor)
    while verdict is :unscreened(_) {
      @screen(group, workload, upcoming)
      verdict = @verdict(counts, group.donor)
    }

    if verdict is :refused_by(trace) { @suspect(trace, group.donor) }
    if verdict is :promising and @replay(counts, group.donor, workload) { return at }
  }

  none
}

// The search goes on to the next smaller pool, where the same trace is likely to be the limit.
fn Judge.suspect(edit self, trace: Size, donor: Size) {
  edit suspects = @suspects[donor]
  if not suspects.has(trace) { suspects.insert(0, trace) }
  if donor > 0 { @suspects[donor - 1].push_unique(trace) }
}

type Verdict = below_floor | refused_by(Size) | unscreened(Size) | promising

fn Judge.verdict(self, counts: [Count], donor: Size) -> Verdict {
  if not @floor.allows(counts) { return :below_floor }
  var verdict: Verdict = :promising
  for trace in @suspects[donor] {
    match @probes[trace].refuses(counts) {
      some(true) => return :refused_by(trace)
      some(false) => {}
      none => if verdict is :promising { verdict = :unscreened(trace) }
    }
  }

  verdict
}

fn Judge.screen(edit self, group: Group, workload: Workload, upcoming: fn(Size) -> Group?) {
  @enqueue(group)
  var ahead: Size = 0
  while @probes.sum(probe => probe.queue.size) < enough_to_screen
      and upcoming(ahead) is some(later) {
    @enqueue(later)
    ahead += 1
  }

  probes.screen_queues(edit @probes, workload.traces)
}

fn Judge.enqueue(edit self, group: Group) {
  for counts in group.candidates {
    if @verdict(counts, group.donor) is :unscreened(trace) { @probes[trace].enqueue(counts) }
  }
}

// Returns whether the counts serve every trace in real pools, and learns from any that they don't.
fn Judge.replay(edit self, counts: [Count], donor: Size, workload: Workload) -> Bool {
  refusals = parallel.filled_by(@probes.size, trace => {
    if @probes[trace].was_served(counts) {
      none
    } else {
      replay.first_refusal(counts, workload.traces[trace])
    }
  })

  for trace, refusal in refusals {
    @probes[trace].learn(counts, refusal)
    if refusal is not none { @suspect(trace, donor) }
  }

  refusals.all(refusal => refusal is none)
}

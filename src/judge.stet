// Finds the first of some candidates that serves every trace, with as few replays as it can.
//
// Nearly all candidates fail, and mostly in the trace that refused the last cut to the same pool.
// The floor and the screen only ever rule a candidate out. It takes real pools to accept one.
import parallel
import ./floor { Floor }
import ./replay
import ./screen { Scope, batch_size }
import ./sizes { Count }
import ./workload { Workload }

pub type Judge {
  floor: Floor,
  suspects: List<List<Size>>,  // for each pool, the traces that have refused a cut to it
  scopes: List<Scope>,         // for each trace, enough to see the refusals that it has had
}

pub fn Judge.new(workload: Workload) -> Judge {
  Judge {
    floor: Floor.new(workload),
    suspects: List.filled(workload.sizes.pool_count(), []),
    scopes: List.filled(workload.traces.size, Scope { event_count: 0, top: 0 }),
  }
}

// The donor is the pool that the candidates cut. It affects only how quickly the answer is found.
pub fn Judge.first_serving(
  edit self,
  candidates: [List<Count>],
  donor: Size,
  workload: Workload,
) -> Size? {
  claim if result is some(at) { at < candidates.size }
  tested claim if result is some(at) {
    every trace in workload.traces { replay.serves(candidates[at], trace) }
  }

  var open = List.filled_by(candidates.size, at => Size(at)), screened = 0
  open.retain(at => @floor.allows(candidates[at]))
  loop {
    for suspect in @suspects[donor][screened..] {
      batches = open.chunks(batch_size).map(batch => batch.map(at => candidates[at]))
      masks = parallel.map(
        batches,
        batch => screen.refused_lanes(batch, workload.traces[suspect].timeline, @scopes[suspect]),
      )
      var lane = -1
      open.retain(_ => {
        lane += 1
        (masks[lane / batch_size] >> (lane % batch_size)) & 1 == 0
      })
    }

    screened = @suspects[donor].size
    if open.is_empty() { return none }
    first = open.remove(0)
    refusals =
      parallel.map(workload.traces, trace => replay.first_refusal(candidates[first], trace))
    refuser = refusals.find_where(refusal => refusal is not none) else return first
    @suspects[donor].push_unique(refuser)
    for index, edit scope in @scopes {
      refusal = refusals[index] else continue
      pool = workload.traces[index].timeline.event(refusal.at).proper_pool
      scope.event_count = max(scope.event_count, refusal.at + 1)
      scope.top = min(max(scope.top, pool), screen.most_pools - 1)
    }
  }
}

import ./model
import ./samples { model_workload, workload_of }
import ./search

test "each pool of a plan has a limiting moment, and it's the model's first refusal" (
  steps: [List<model.Step>; 2],
) {
  traces = steps.map(trace_steps => model.lines_of(trace_steps))
  workload = model_workload(traces)
  counts = search.plan(workload).counts
  all_moments = limiting_moments(counts, workload.traces)
  for pool, count in counts {
    if count == 0 { continue }
    var fewer = copy counts
    fewer[pool] = count - 1
    moments = all_moments[pool]
    expect moments.any(moment => moment is not none)
    for at, lines in traces {
      expect moments[at]?.refused_at == model.first_refusal(fewer, lines)
      moment = moments[at] else continue
      for proper, live in moment.live_requests {
        expect live == model.live_requests(lines[..moment.refused_at], proper)
      }
    }
  }
}

test "a small pool can be limited by a large request that comes later" {
  text = "alloc a 8; alloc b 8; free b; alloc c 8; free a; alloc d 8; alloc e 64"
  expect limiting_moment([2, 1], 0, workload_of("8,64", [text]).traces[0])
    == LimitingMoment { refused_at: 6, found_empty_at: 3, live_requests: [2, 0] }
}

test "a pool is also found empty by a smaller request on its way up" {
  trace = workload_of("8,16,64", ["alloc a 8; alloc b 64"]).traces[0]
  expect limiting_moment([0, 1, 1], 1, trace)
    == LimitingMoment { refused_at: 1, found_empty_at: 0, live_requests: [1, 0, 0] }
}

import ./model
import ./samples { model_workload, workload_of }

test "by the model, a plan serves every trace, costs no more than the peaks, and has no spare block" (
  steps: [List<model.Step>; 3],
) {
  traces = steps.map(trace_steps => model.lines_of(trace_steps))
  workload = model_workload(traces)
  peaks = model.own_peaks(traces)
  expect workload.own_peaks() == peaks

  counts = plan(workload).counts
  expect model.serves_all(counts, traces)
  expect model.total_bytes(counts) <= model.total_bytes(peaks)
  for pool, count in counts {
    if count == 0 { continue }
    var fewer = copy counts
    fewer[pool] = count - 1
    expect not model.serves_all(fewer, traces)
  }
}

test "small requests use the large blocks that another trace needs anyway" {
  workload = workload_of("8,64", ["alloc a 64; alloc b 64", "alloc a 8; alloc b 8; alloc c 8"])
  expect plan(workload).counts == [1, 2]
}

test "nothing is trimmed when the peaks coincide" {
  expect plan(workload_of("8,64", ["alloc a 8; alloc b 64; alloc c 8"])).counts == [2, 1]
}

test "one pool needs its peak, and no requests need no blocks" {
  expect plan(workload_of("8", ["alloc a 8; alloc b 8; free a; alloc c 8"])).counts == [2]
  expect plan(workload_of("8,64", [""])).counts == [0, 0]
}

import ./samples { workload_of }

test "a pool's peak is its highest in any trace, and traces don't add up" {
  workload = workload_of("8,16,32", [
    "alloc a 8; alloc b 8; free a; alloc c 8; alloc d 16",
    "alloc a 16; alloc b 16; alloc c 16; free a; free b; alloc d 1",
  ])
  expect workload.own_peaks() == [2, 3, 0]
}

import random
import ./samples { phased_text, workload_of }

test "a pool's peak is its highest in any sequence, and sequences don't add up" {
  workload = workload_of("8,16,32", [
    "alloc a 8; alloc b 8; free a; alloc c 8; alloc d 16",
    "alloc a 16; alloc b 16; alloc c 16; free a; free b; alloc d 1",
  ])
  expect workload.own_peaks() == [2, 3, 0]
}

test "the peaks without one size are the own peaks of the shorter list" (seed: u64) {
  var rng = random.new(seed), size_list: List<Text> = ["8", "16", "24", "32", "40"]
  texts = List.filled_by(1 + rng.below(3), _ => phased_text(edit rng, largest: 40, phase_lines: 30))
  workload = workload_of(size_list.join(","), texts)
  left_out = rng.below(size_list.size - 1)
  _ = size_list.remove(left_out)
  var peaks = workload_of(size_list.join(","), texts).own_peaks()
  peaks.insert(left_out, 0)
  expect workload.own_peaks_without(left_out) == peaks
}

import random
import ./model
import ./plain
import ./sizes { Sizes }
import ./samples {
  Sample, Wave, allocs, crawling_sizes, crawling_waves, frees, model_workload, phased_sample,
  waves_of, waves_text, workload_of,
}

fn expect_same(found: Plan, expected: plain.Plan) {
  expect expected == plain.Plan { counts: found.counts, candidates_tried: found.candidates_tried }
}

fn expect_plain_plan(sample: Sample) {
  expect_same(plan(sample.workload), plain.plan(sample.workload.sizes, sample.plain_sequences))
}

fn expect_plain_shrink(start: [Count], minimums: [Count], sample: Sample) {
  found = shrink(start, minimums, sample.workload)
  for pool, count in found.counts { expect count >= minimums[pool] }
  expect_same(found, plain.shrink(start, minimums, sample.workload.sizes, sample.plain_sequences))
}

test "the search takes the same path as the plain one" (seed: u64) {
  set_time_limit(120s)
  var rng = random.new(seed)
  pool_count = 1 + rng.below(7)
  sample = phased_sample(edit rng, pool_count)
  expect_plain_plan(sample)
}

test "with minimums, the search keeps to them, and takes the plain one's path" (seed: u64) {
  set_time_limit(120s)
  var rng = random.new(seed)
  pool_count = 1 + rng.below(7)
  sample = phased_sample(edit rng, pool_count)
  start = sample.workload.own_peaks().map(peak => peak + Count(rng.below(3)))
  minimums = start.map(count => Count(rng.below(count + 1)))
  expect_plain_shrink(start, minimums, sample)
}

// Each wave gets a few more requests, so that the draws differ.
fn crawling_sample(edit rng: random.Rng, scale: Int) -> Sample {
  var waves = crawling_waves(scale)
  for edit wave in waves { wave.requests += rng.below(scale) }
  text = waves_text(waves)
  Sample {
    workload: workload_of(crawling_sizes, [text], stretch_size: 1 + rng.below(200)),
    plain_sequences: [plain.parse("t1", text, Sizes.parse(crawling_sizes))],
  }
}

test "a search that runs out of trades still takes the plain one's path" (seed: u64) {
  set_time_limit(120s)
  var rng = random.new(seed)
  sample = crawling_sample(edit rng, scale: 4)
  expect_plain_plan(sample)

  peaks = sample.workload.own_peaks()
  minimums = peaks.map(peak => Count(rng.below(peak / 4 + 1)))
  expect_plain_shrink(peaks, minimums, sample)
}

// No search promises this. It notices a change that makes the rough one worse.
test "the limit on trades costs at most 1% of the bytes" {
  set_time_limit(120s)
  var rng = random.new(1), crawls = 0
  for _ in 0..20 {
    workload = crawling_sample(edit rng, scale: 4 + rng.below(12)).workload
    peaks = workload.own_peaks()
    (zeros, first) = (peaks.map(_ => Count(0)), Step.first(peaks.size, :fine))

    // It counts as a crawl if it would have made a trade beyond its limit.
    one_more =
      descend(peaks, zeros, Step { ..first, trade_budget: first.trade_budget + 1 }, workload)
    crawls += Int(one_more.is_out_of_trades)
    unlimited = descend(peaks, zeros, Step { ..first, trade_budget: 1_000_000 }, workload).plan
    expect 100 * planned_bytes(workload) <= 101 * workload.sizes.total_bytes(unlimited.counts)
  }

  expect crawls >= 10
}

test "by the model, a plan serves all, costs no more than the peaks, and has no spare block" (
  steps: [List<model.Step>; 3],
) {
  sequences = model.sequences_of(steps)
  workload = model_workload(sequences)
  peaks = model.own_peaks(sequences)
  expect workload.own_peaks() == peaks

  counts = plan(workload).counts
  expect model.serves_all(counts, sequences)
  expect model.total_bytes(counts) <= model.total_bytes(peaks)
  expect model.spare_pools(counts, counts.map(_ => Count(0)), sequences) == []
}

test "a margin in the largest pool is always safe" (
  steps: List<model.Step>,
  margin: model.SmallCount,
) {
  sequences = model.sequences_of([steps])
  var counts = copy plan(model_workload(sequences)).counts
  counts[counts.size - 1] += margin
  expect model.serves_all(counts, sequences)
}

test "small requests use the large blocks that another sequence needs anyway" {
  workload = workload_of("8,64", ["alloc a 64; alloc b 64", "alloc a 8; alloc b 8; alloc c 8"])
  expect plan(workload).counts == [1, 2]
}

test "nothing is trimmed when the peaks coincide" {
  expect plan(workload_of("8,64", ["alloc a 8; alloc b 64; alloc c 8"])).counts == [2, 1]
}

test "one pool needs its peak, and a pool with no requests needs no blocks" {
  expect plan(workload_of("8", ["alloc a 8; alloc b 8; free a; alloc c 8"])).counts == [2]
  expect plan(workload_of("8,64", ["alloc a 8"])).counts == [1, 0]
}

test "a pool grows past its own peak when that lets a smaller one go" {
  // The last of a burst of small requests is still live when the large ones come.
  text = "alloc a 8; alloc b 8; alloc c 8; free a; free b; alloc x 16; alloc y 16; alloc z 16"
  workload = workload_of("8,16", [text])
  expect workload.own_peaks() == [3, 3]
  expect plan(workload).counts == [0, 4]
}

fn planned_bytes(workload: Workload) -> i128 { workload.sizes.total_bytes(plan(workload).counts) }

test "a size that's better left without blocks costs nothing" {
  text = waves_text(waves_of([
    (16, 70, 10, 600, 35),
    (32, 45, 10, 800, 45),
    (512, 10, 40, 700, 40),
    (1024, 45, 40, 800, 40),
    (16, 0, 5, 900, 5),
  ]))
  size_list = each("16,32,1024", "16,32,512,1024")
  expect planned_bytes(workload_of(size_list, [text], stretch_size: 500)) <= 944_512
}

test "a pool is emptied, even where two others have to grow for that" {
  scale: Count = each(1, 1000)
  text = allocs("a", scale, 128)
    + allocs("b", 2 * scale, 96)
    + allocs("c", 3 * scale, 24)
    + frees("a", scale)
    + frees("c", 3 * scale)
    + allocs("d", scale, 96)
    + frees("b", 2 * scale)
    + allocs("e", 2 * scale, 128)
  workload = workload_of("24,96,128", [text], stretch_size: 500)
  expect plan(workload).counts == [3 * scale, 0, 3 * scale]
}

// A size is likeliest to be a burden if the next is close to it. Even so, each run needs many
// draws.
test "a plan never needs more bytes than the own peaks of a list that's one size shorter" (
  seed: u64,
) {
  set_time_limit(120s)
  var rng = random.new(seed)
  block_sizes = [8, 16, 112, 128]
  for _ in 0..40 {
    text = waves_text(List.filled_by(10, _ => Wave {
      bytes: block_sizes[rng.below(block_sizes.size)],
      start: rng.below(50),
      length: 1 + rng.below(40),
      requests: 1 + rng.below(6),
      held: 1 + rng.below(30),
    }))

    bytes = planned_bytes(workload_of(block_sizes.map(size => "{size}").join(","), [text]))
    for left_out in block_sizes[..block_sizes.size - 1] {
      shorter_list = block_sizes.filter(size => size != left_out).map(size => "{size}").join(",")
      shorter = workload_of(shorter_list, [text])
      expect bytes <= shorter.sizes.total_bytes(shorter.own_peaks())
    }
  }
}

test "a trade between the most extreme sizes doesn't overflow" {
  workload = workload_of("1,9223372036854775807", ["alloc a 1; alloc b 2; alloc c 2"])
  expect plan(workload).counts == [1, 2]
}

fn random_lines(edit rng: random.Rng) -> List<model.Line> {
  var steps = List<model.Step>()
  for _ in 0..30 {
    steps.push(if rng.below(2) == 0 { :alloc(rng.below(9)) } else { :free(u8(rng.below(256))) })
  }

  model.lines_of(steps)
}

// The search makes no promise to be optimal. This notices a change that makes it worse.
test "the search usually finds the fewest bytes possible" {
  var rng = random.new(1), optimal = 0
  for _ in 0..100 {
    sequences = [random_lines(edit rng), random_lines(edit rng)]
    found = model.total_bytes(plan(model_workload(sequences)).counts)
    if model.fewest_bytes(sequences, [], found) == found { optimal += 1 }
  }

  expect optimal >= 98
}

// Builds the workloads that the tests share.
import random
import ./model
import ./parser { Parser }
import ./plain
import ./sequence { Sequence }
import ./sizes { Count, Sizes }
import ./workload { Workload }

// Each text comes with its name.
pub fn sequence_of(
  texts: [(Text, List<u8>)],
  sizes: Sizes,
  stretch_size: Size? = none,
) -> Sequence {
  var parser = Parser.new(sizes)
  for (name, text) in texts { parser.add_trace(name, text) }
  parser.finish(stretch_size)
}

pub fn sequence_of_one(
  name: Str,
  text: [u8],
  sizes: Sizes,
  stretch_size: Size? = none,
) -> Sequence {
  sequence_of([("{name}", copy text)], sizes, stretch_size)
}

// Each text is a sequence of one trace, and they're named t1, t2 and so on. A semicolon stands for
// a line break, and the last line gets one too. The stretches are short, so that a few lines have
// several.
pub fn workload_of(size_list: Str, texts: List<Text>, stretch_size: Size = 3) -> Workload {
  sizes = Sizes.parse(size_list)
  var sequences = List<Sequence>()
  for at, text in texts {
    sequences.push(
      sequence_of_one("t{at + 1}", "{text};".replace(";", "\n").bytes, sizes, stretch_size)
    )
  }

  Workload.new(sizes, sequences)
}

fn line_text(line: model.Line) -> Text {
  match line {
    :alloc(id, bytes) => "alloc {id} {bytes}"
    :free(id) => "free {id}"
  }
}

// Writes the model's sequences as text, and has the program read them.
pub fn model_workload(sequences: [List<model.Line>]) -> Workload {
  size_list = model.block_sizes.map(size => "{size}").join(",")
  workload_of(size_list, sequences.map(lines => lines.map(line_text).join("\n")))
}

// A trace whose phases differ in how many requests are live, and in the sizes that they favor.
pub fn phased_text(edit rng: random.Rng, largest: Int, phase_lines: Int) -> Text {
  var text = "", live = List<Int>(), spare = List<Int>(), next_id = 0
  for _ in 0..=rng.below(4) {
    level = 1 + rng.below(phase_lines / 3)
    favored = 1 + rng.below(largest)
    for _ in 0..phase_lines {
      if rng.below(level + live.size) >= level {
        id = live.swap_remove(rng.below(live.size))
        spare.push(id)
        text.add("6:00 free 0x{id.hex(4)}\n")
        continue
      }

      next_id += 1
      id = spare.pop() else next_id
      if rng.below(30) > 0 { live.push(id) }
      bytes = 1 + rng.below(if rng.below(4) == 0 { largest } else { favored })
      text.add("6:00 alloc 0x{id.hex(4)} {bytes}\n")
    }
  }

  text
}

// The same sequences, as the program reads them and as the plain version does.
pub data Sample { workload: Workload, plain_sequences: List<List<plain.Event>> }

pub fn phased_sample(edit rng: random.Rng, pool_count: Size, phase_lines: Int = 60) -> Sample {
  size_list = List.filled_by(pool_count, pool => "{8 * (pool + 1)}").join(",")
  var texts = List<Text>(), plain_sequences = List<List<plain.Event>>()
  for at in 0..=rng.below(3) {
    texts.push(phased_text(edit rng, 8 * pool_count, phase_lines))
    plain_sequences.push(plain.parse("t{at + 1}", texts[at], Sizes.parse(size_list)))
  }

  Sample { workload: workload_of(size_list, texts, 1 + rng.below(20)), plain_sequences }
}

// Counts near the own peaks, where the blocks of a run of pools may have moved to the next one up.
pub fn tight_counts(edit rng: random.Rng, workload: Workload) -> List<Count> {
  var counts = workload.own_peaks().map(peak => Count(max(Int(peak) + 2 - rng.below(7), 0)))
  first = rng.below(counts.size)
  for pool in first..rng.below(counts.size) { counts[pool + 1] += replace(edit counts[pool], 0) }

  counts
}

// The ids are the name followed by 1, 2 and so on.
pub fn allocs(name: Str, count: Size, bytes: Int) -> Text {
  List.filled_by(count, at => "alloc {name}{at + 1} {bytes}\n").join("")
}

pub fn frees(name: Str, count: Size) -> Text {
  List.filled_by(count, at => "free {name}{at + 1}\n").join("")
}

// In pools of 8, 16 and 32 bytes, the counts [held, burst, burst] serve this. But more blocks in
// the first let the b's into the second, which pushes the c's up to the blocks that the d's need.
pub fn displacing_text(held: Size, burst: Size) -> Text {
  allocs("h", held, 8)
    + allocs("a", burst, 8)
    + allocs("b", burst, 16)
    + frees("a", burst)
    + allocs("c", burst, 16)
    + frees("b", burst)
    + allocs("d", burst, 32)
}

// The requests come evenly over `length`, and each is freed after `held`. Times are in seconds.
pub data Wave { bytes: Int, start: Int, length: Int, requests: Size, held: Int }

pub fn waves_of(rows: [(Int, Int, Int, Int, Int)]) -> List<Wave> {
  rows.map(((bytes, start, length, requests, held)) => Wave {
    bytes,
    start,
    length,
    requests,
    held,
  })
}

const largest_first_table: [u8] = embed "../test/largest_first.waves"

// Waves that make a fine search crawl, in pools of these sizes. test/waves.py plans them too.
pub const crawling_sizes = "32,64,128,256,512"

pub fn crawling_waves(scale: Size) -> List<Wave> {
  rows = largest_first_table.trim().split('\n').filter(line => not line.starts_with("#"))
  rows.map(row => {
    [bytes, start, length, requests, held] =
      row.words().filter_map(word => word.to_int()) else panic("a wave has five numbers")
    Wave { bytes, start, length, requests: requests * scale, held }
  })
}

pub fn waves_text(waves: [Wave]) -> Text {
  var lines = List<(Int, Text)>()
  for wave in waves {
    for at in 0..wave.requests {
      (ms, id) = (1000 * wave.start + 1000 * wave.length * at / wave.requests, lines.size / 2 + 1)
      lines.push((ms, "alloc {id} {wave.bytes}\n"))
      lines.push((ms + 1000 * wave.held, "free {id}\n"))
    }
  }

  lines.sort_by_int(line => line.0)
  lines.map(((ms, event)) => "{ms} {event}").join("")
}

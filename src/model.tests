// A slow, plain model of the spec. It calls none of the program's code.

pub const block_sizes = [2, 3, 5, 8]

pub type RequestBytes = Int where 0 <= it <= 8
pub type SmallCount = u32 where it <= 3

// What a test generates. A free's number picks one of the requests that are live.
pub type Step = alloc(RequestBytes) | free(u8)
pub type Line = alloc(id: Int, bytes: Int) | free(id: Int)

pub fn lines_of(steps: [Step]) -> List<Line> {
  var lines = List<Line>(), live = List<Int>()
  for id, step in steps {
    match step {
      :alloc(bytes) => {
        live.push(id)
        lines.push(:alloc(id, bytes))
      }
      :free(pick) => if not live.is_empty() {
        lines.push(:free(live.remove(Int(pick) % live.size)))
      }
    }
  }

  lines
}

// A sequence with no requests is left out, since it's a mistake.
pub fn sequences_of(steps: [List<Step>]) -> List<List<Line>> {
  steps.map(sequence_steps => lines_of(sequence_steps)).filter(lines => not lines.is_empty())
}

// Lays out every block from the smallest up, and gives each request the first free one that fits.
pub fn first_refusal(counts: [u32], lines: [Line]) -> Size? {
  var blocks = List<(Int, Int?)>()
  for pool, size in block_sizes { blocks.grow_by(counts[pool], (size, none)) }
  for at, line in lines {
    match line {
      :alloc(id, bytes) => {
        found =
          blocks.find_where(((size, holder)) => size >= bytes and holder is none) else return at
        blocks[found].1 = id
      }
      :free(id) => for edit block in blocks {
        if block.1 == id { block.1 = none }
      }
    }
  }

  none
}

pub fn serves_all(counts: [u32], sequences: [List<Line>]) -> Bool {
  sequences.all(lines => first_refusal(counts, lines) is none)
}

// Returns the pools that are above their minimum, and could do with one block fewer.
pub fn spare_pools(counts: [u32], minimums: [u32], sequences: [List<Line>]) -> List<Size> {
  var pools = List<Size>()
  for pool, count in counts {
    if count == minimums[pool] { continue }
    var fewer = copy counts
    fewer[pool] = count - 1
    if serves_all(fewer, sequences) { pools.push(pool) }
  }

  pools
}

pub fn total_bytes(counts: [u32]) -> Int {
  var total = 0
  for pool, size in block_sizes { total += size * counts[pool] }
  total
}

// Counts the requests that these lines leave live, and that fit the pool but no smaller one.
pub fn live_requests(lines: [Line], pool: Size) -> Int {
  lines.count(
    line => line is :alloc(id, bytes)
      and block_sizes.count(size => size < bytes) == pool
      and not lines.has(:free(id))
  )
}

pub fn own_peaks(sequences: [List<Line>]) -> List<u32> {
  List.filled_by(block_sizes.size, pool => {
    var peak = 0
    for lines in sequences {
      for end in 0..=lines.size { peak = max(peak, live_requests(lines[..end], pool)) }
    }

    u32(peak)
  })
}

// Tries every way to finish `chosen` in fewer bytes than `best`, and returns the fewest that serve.
pub fn fewest_bytes(sequences: [List<Line>], chosen: List<u32>, best: Int) -> Int {
  var counts = copy chosen
  counts.grow_to(block_sizes.size, 0)
  if total_bytes(counts) >= best { return best }
  if serves_all(counts, sequences) { return total_bytes(counts) }
  block_size = block_sizes.get(chosen.size) else return best

  var fewest = best
  for count in 0..=best / block_size {
    fewest = fewest_bytes(sequences, chosen + [u32(count)], fewest)
  }

  fewest
}

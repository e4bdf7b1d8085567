// The pools' block sizes. A pool is known by its position here, so a later pool has larger blocks.

pub type BlockSize = Int where it >= 1

// How many blocks a pool has. A configuration is a list of these, with one for each pool.
pub type Count = u32

pub fn without_blocks(counts: [Count], pool: Size, cut: Count) -> List<Count> {
  var candidate = copy counts
  candidate[pool] -= cut
  candidate
}

pub spec fn is_at_least(counts: [Count], minimums: [Count]) -> Bool {
  counts.size == minimums.size and every pool, count in counts { count >= minimums[pool] }
}

pub type Sizes { pub readonly bytes: List<BlockSize> } where bytes.size > 0 and is_rising(bytes)

pub table Problem | message: Str {
  not_a_size      | "expected whole numbers of bytes above 0, as in 32,128,512"
  repeated        | "a size is listed twice"
}

fn is_rising(bytes: [BlockSize]) -> Bool {
  every at in 1..bytes.size { bytes[at - 1] < bytes[at] }
}

// Reads a list such as "32,128,512", in any order.
pub fn Sizes.parse(text: Str) -> Sizes {
  var bytes = List<BlockSize>()
  for word in text.split(',') {
    number = word.trim().parse_digits(10) else fail Problem.not_a_size
    bytes.push(BlockSize.of(number) else fail Problem.not_a_size)
  }

  bytes.sort()
  if not is_rising(bytes) { fail Problem.repeated }
  Sizes { bytes }
}

pub fn Sizes.pool_count(self) -> Size { @bytes.size }

// Returns the pool with the smallest blocks that can hold the request, if there is one.
pub fn Sizes.proper_pool(self, request_bytes: Int) -> Size? {
  claim (result is none) == every size in @bytes { size < request_bytes }
  claim if result is some(pool) {
    pool < @bytes.size
      and @bytes[pool] >= request_bytes
      and every size in @bytes { size < request_bytes or size >= @bytes[pool] }
  }

  @bytes.find_where(size => size >= request_bytes)
}

pub fn Sizes.pool_bytes(self, pool: Size, count: Count) -> i128 { i128(@bytes[pool]) * count }

pub fn Sizes.total_bytes(self, counts: [Count]) -> i128 {
  require counts.size == @bytes.size
  claim result == @exact_bytes(counts)

  var total: i128 = 0
  for pool, count in counts { total += @pool_bytes(pool, count) }
  total
}

pub spec fn Sizes.exact_bytes(self, counts: [Count]) -> Int {
  claim result >= 0

  last = counts.last() else return 0
  @exact_bytes(counts[..counts.size - 1]) + (@bytes.get(counts.size - 1) else 0) * last
}

pub proof fn bytes_after_change(sizes: Sizes, counts: [Count], pool: Size, count: Count) {
  require pool < counts.size <= sizes.bytes.size
  claim sizes.exact_bytes(counts.with_item_at(pool, count))
    == sizes.exact_bytes(counts) + sizes.bytes[pool] * (count - counts[pool])

  if pool < counts.size - 1 {
    bytes_after_change(sizes, counts[..counts.size - 1], pool, count)
  }
}

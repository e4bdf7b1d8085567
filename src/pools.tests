test "a request takes its proper pool's blocks, then the next larger ones, and is then refused" {
  var pools = Pools.new([1, 1, 0, 1, 1], 4)
  for slot in 0..3 { expect pools.acquire(u32(slot), 1) }
  expect not pools.acquire(3, 1)
  expect pools.sources == [some(1), some(3), some(4), none]
}

test "a borrowed block goes back to the pool that lent it" {
  var pools = Pools.new([0, 1], 2)
  expect pools.acquire(0, 0)
  expect not pools.acquire(1, 1)
  pools.release(0)
  expect pools.acquire(1, 1)
}

test "a borrower keeps its large block when a small one comes free" {
  var pools = Pools.new([1, 1], 3)
  expect pools.acquire(0, 0)
  expect pools.acquire(1, 0)
  pools.release(0)
  expect not pools.acquire(2, 1)
}

test "each block is given out once" {
  var pools = Pools.new([3], 3)
  for slot in 0..3 { expect pools.acquire(u32(slot), 0) }
  expect pools.blocks.sorted() == [0, 1, 2]
}

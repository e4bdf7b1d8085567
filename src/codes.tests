import random

test "the pieces have just the codes that were asked for, at either width" (seed: u64) {
  var rng = random.new(seed), stored: Codes = :narrow([]), all = List<Code>()
  for slot_count in [3, 32_768, each(32_768, 32_769, 1 << 31)] {
    var more = List.filled_by(rng.below(800), _ => Code(rng.below(2 * slot_count)))
    more.push(Code(2 * slot_count - 1))
    stored.extend(more, slot_count)
    all.extend(more)
  }

  start = rng.below(all.size)
  end = start + rng.below(all.size - start + 1)
  least = all[rng.below(all.size)]
  var visited = List<Code>()
  stored.each_piece(start, end, least, (at, piece) => {
    visited.extend(piece)
    if piece.is_empty() { return }
    index = stored.index_of(at, least, piece.size - 1)
    expect all[index] >= least and all[at..=index].filter(code => code >= least) == piece
  })

  expect visited == all[start..end].filter(code => code >= least)
  expect stored.count() == all.size and stored.at(start) == all[start]
}

import random

test "the pieces have just the codes that were asked for, at either width" (seed: u64) {
  var rng = random.new(seed), stored = Codes.new(), all = List<Code>()
  for slot_count in [3, 32_768, each(32_768, 32_769, 1 << 31)] {
    var more = List.filled_by(rng.below(800), _ => Code(rng.below(2 * slot_count)))
    more.push(Code(2 * slot_count - 1))
    stored.extend(more, slot_count)
    all.extend(more)
  }

  expect_pieces(stored, all, edit rng)
}

test "copies that share codes are extended and translated apart, at either width" (seed: u64) {
  var rng = random.new(seed), original = Codes.new()
  (few, many) = each((3, 5), (3, 32_769), (32_769, 32_770))
  early = List.filled_by(1 + rng.below(2500), _ => Code(rng.below(2 * few)))
  original.extend(early, few)
  original.share(few)

  var stored = copy original
  late = List.filled_by(rng.below(1500), _ => Code(rng.below(2 * many)))
  new_codes = List.filled_by(2 * many, code => Code(2 * many - 1 - code))
  stored.extend(late, many)
  stored.translate(new_codes)
  expect_pieces(stored, (early + late).map(code => new_codes[code]), edit rng)
  expect_pieces(original, early, edit rng)
}

fn expect_pieces(stored: Codes, all: [Code], edit rng: random.Rng) {
  start = rng.below(all.size)
  end = start + rng.below(all.size - start + 1)
  least = all[rng.below(all.size)]
  var visited = List<Code>()
  stored.each_piece(start, end, least, (at, piece) => {
    visited.extend(piece)
    if piece.is_empty() { return }
    index = stored.index_of(at, least, piece.size - 1)
    expect all[index] >= least and all[at..=index].filter(code => code >= least) == piece
  })

  expect visited == all[start..end].filter(code => code >= least)
  expect stored.count() == all.size and stored.at(start) == all[start]
}

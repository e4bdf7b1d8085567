// Stores a sequence's events compactly, and picks out those that a replay needs.
part proofs/codes

import cpu/simd

// Stands for a request for as long as it holds a block. A freed slot is used again, by a request
// with the same proper pool.
pub type Slot = u32

// An event: twice its slot, plus 1 if it's a release.
pub type Code = u32

pub inline fn request_code(slot: Slot) -> Code { slot * 2 }
pub inline fn slot_of(code: Code) -> Slot { code >> 1 }
pub inline fn is_release(code: Code) -> Bool { code & 1 == 1 }

// The most codes that `each_piece` passes on at once, so that they stay in the nearest cache.
pub const piece_size = 1024

const row_size = 8
type Row = [Code; row_size]

type Stored = narrow(List<u16>) | wide(List<u32>)

spec fn Stored.all(self) -> [Code] {
  opaque
  match self {
    :narrow(codes) => codes.map(code => Code(code))
    :wide(codes) => codes
  }
}

fn Stored.count(self) -> Size {
  claim result == @all().size

  match self {
    :narrow(codes) => codes.size
    :wide(codes) => codes.size
  }
}

fn Stored.at(self, index: Size) -> Code {
  claim index < @all().size and result == @all()[index]

  match self {
    :narrow(codes) => codes[index]
    :wide(codes) => codes[index]
  }
}

fn Stored.reserve(edit self, more: Size) {
  claim @all() == (old self).all()

  match edit self {
    :narrow(codes) => codes.reserve_exact(more)
    :wide(codes) => codes.reserve_exact(more)
  }
}

simd fn Stored.extend(edit self, more: [Code], slot_count: Size) {
  claim @all() == (old self).all() + more

  if self is :narrow(codes) and 2 * slot_count > 1 << 16 {
    self = :wide(codes.map(code => u32(code)))
  }

  match edit self {
    :narrow(codes) => for code in more { codes.push(u16(code)) }
    :wide(codes) => codes.extend(more)
  }
}

fn Stored.translate(edit self, new_codes: [Code]) {
  claim @all().size == (old self).all().size
  claim every at, code in (old self).all() {
    code < new_codes.size and @all()[at] == new_codes[code]
  }

  match edit self {
    :narrow(codes) => for edit code in codes { code = u16(new_codes[code]) }
    :wide(codes) => translate_each(edit codes, new_codes)
  }
}

// The shared codes come first. They're stored once for all copies, but each copy may number its
// slots differently, so `shared_as` says what they stand for here.
pub type Codes { shared: Frozen<Stored>, shared_as: List<Code>, own: Stored }
  claim every code in @shared.all() { code < @shared_as.size }

pub fn Codes.new() -> Codes {
  claim result.all().is_empty()

  Codes { shared: Frozen.of(Stored.narrow([])), shared_as: [], own: :narrow([]) }
}

pub spec fn Codes.all(self) -> [Code] {
  opaque
  @shared.all().map(code => @shared_as.get(code) else 0) + @own.all()
}

pub fn Codes.count(self) -> Size {
  claim result == @all().size

  @shared.count() + @own.count()
}

pub fn Codes.at(self, index: Size) -> Code {
  claim index < @all().size and result == @all()[index]

  if index < @shared.count() { return @shared_as[@shared.at(index)] }
  @own.at(index - @shared.count())
}

pub fn Codes.reserve(edit self, more: Size) {
  claim @all() == (old self).all()

  @own.reserve(more)
}

// `slot_count` is how many slots there are so far.
pub fn Codes.extend(edit self, more: [Code], slot_count: Size) {
  claim @all() == (old self).all() + more

  @own.extend(more, slot_count)
}

// Lets copies share the codes so far. This can only be done once.
pub fn Codes.share(edit self, slot_count: Size) {
  require @shared.count() == 0
  proved require every code in @all() { code < 2 * slot_count }
  claim @all() == (old self).all()

  @shared_as = List.filled_by(2 * slot_count, code => Code(code))
  @shared = Frozen.of(replace(edit @own, :narrow([])))
}

pub fn Codes.translate(edit self, new_codes: [Code]) {
  claim @all().size == (old self).all().size
  claim every at, code in (old self).all() {
    code < new_codes.size and @all()[at] == new_codes[code]
  }

  translate_each(edit @shared_as, new_codes)
  @own.translate(new_codes)
}

fn translate_each(edit codes: [Code], new_codes: [Code]) {
  claim codes.size == old codes.size
  claim every at, code in old codes { code < new_codes.size and codes[at] == new_codes[code] }

  for edit code in codes { code = new_codes[code] }
}

// How many of the codes from `start` up to `end` aren't below `least`.
pub spec fn picked(codes: [Code], start: Int, end: Int, least: Int) -> Int {
  decreases end - start
  claim 0 <= result <= max(end - start, 0)

  if end <= start { return 0 }
  picked(codes, start, end - 1, least) + Int(0 < end <= codes.size and codes[end - 1] >= least)
}

// The piece has just those codes, in order.
pub spec fn is_piece(piece: [Code], codes: [Code], start: Int, end: Int, least: Int) -> Bool {
  0 <= start <= end <= codes.size
    and piece.size == picked(codes, start, end, least)
    and every index in start..end {
      position = picked(codes, start, index, least)
      if codes[index] >= least { position < piece.size and piece[position] == codes[index] }
    }
}

// Visits the codes from `start` up to `end`, in order, but leaves out those below `least`. Each
// piece comes with the index that it was picked from.
pub inline fn Codes.each_piece<E>(
  self,
  start: Size,
  end: Size,
  least: Code,
  visit: fn(Int, [Code]) fails E,
) {
  var piece = [Code(0); piece_size]
  for at in start..end by piece_size {
    count = @select(at, min(at + piece_size, end), least, edit piece)
    visit(at, piece[..count])
  }
}

// Returns the index of a piece's code, given its position in the piece.
pub fn Codes.index_of(self, piece_start: Size, least: Code, position: Size) -> Size {
  claim piece_start <= result < @all().size and @all()[result] >= least
  claim picked(@all(), piece_start, result, least) == position

  var seen = 0
  for index in piece_start..@count() {
    invariant seen == picked(@all(), piece_start, index, least) and seen <= position

    seen += Int(@at(index) >= least)
    if seen > position { return index }
  }

  panic("a piece's codes were picked from these")
}

// Returns how many codes it has put in `kept`.
simd fn Codes.select(self, start: Size, end: Size, least: Code, edit kept: [Code]) -> Size {
  claim kept.size == old kept.size
  claim result <= kept.size and is_piece(kept[..result], @all(), start, end, least)

  all: ProofOnly<List<Code>> = proof_only(@all())
  if start < @shared.count() { return @select_shared(start, end, least, edit kept) }
  (from, to) = (start - @shared.count(), end - @shared.count())
  match @own {
    :narrow(codes) => {
      for ahead in to..min(to + piece_size, codes.size) by 32 { codes.prefetch(ahead) }
      select_from(codes[from..to], code => Code(code), least, edit kept, all, start)
    }
    :wide(codes) => select_from(codes[from..to], code => code, least, edit kept, all, start)
  }
}

// The same, for a piece that starts among the shared codes.
simd fn Codes.select_shared(self, start: Size, end: Size, least: Code, edit kept: [Code]) -> Size {
  proved require start < @shared.all().size
  claim kept.size == old kept.size
  claim result <= kept.size and is_piece(kept[..result], @all(), start, end, least)

  all: ProofOnly<List<Code>> = proof_only(@all())
  if end > @shared.count() {
    codes = List.filled_by(end - start, at => @at(start + at))
    return select_from(codes, code => code, least, edit kept, all, start)
  }

  // No code is above `last`. The `min` takes a guard's place, so that a row is gathered at once.
  simd.enable_gathers()
  shared_as = @shared_as[..]
  last = Code(shared_as.size - 1)
  match @shared {
    :narrow(codes) => {
      for ahead in end..min(end + piece_size, codes.size) by 32 { codes.prefetch(ahead) }
      select_from(
        codes[start..end],
        code => shared_as[min(Code(code), last)],
        least,
        edit kept,
        all,
        start,
      )
    }
    :wide(codes) => select_from(
      codes[start..end],
      code => shared_as[min(Code(code), last)],
      least,
      edit kept,
      all,
      start,
    )
  }
}

// For each mask, the positions of its set bits.
const set_lanes: List<[u8; row_size]> = List.filled_by(1 << row_size, mask => {
  var lanes = [u8(0); row_size], count = 0
  for lane in 0..row_size {
    lanes[count] = u8(lane)
    count += (mask >> lane) & 1
  }

  lanes
})

// `stored` is the part of `all` that begins at `start`.
inline fn select_from<T: Plain>(
  stored: [T],
  widen: fn(T) -> Code,
  least: Code,
  edit kept: [Code],
  all: ProofOnly<List<Code>>,
  start: Size,
) -> Size {
  proved require start + stored.size <= all.size
  proved require every at in 0..stored.size { widen(stored[at]) == all[start + at] }
  claim kept.size == old kept.size
  claim result <= kept.size and is_piece(kept[..result], all, start, start + stored.size, least)

  var count: Size = 0, at: Size = 0
  while at + row_size <= stored.size {
    var row: Row = [0; row_size]
    for lane in 0..row_size { row[lane] = widen(stored[at + lane]) }
    (packed, packed_count) = pack(row, least)
    spec before = kept[..count]
    edit place = kept[count..count + row_size]
    for lane in 0..row_size { place[lane] = packed[lane] }
    count += packed_count
    proof pieces_join(
      before,
      packed[..packed_count],
      kept[..count],
      row,
      all,
      start,
      start + at,
      least,
    )
    at += row_size
  }

  for index in at..stored.size {
    kept[count] = widen(stored[index])
    count += Int(widen(stored[index]) >= least)
  }

  count
}

// Moves a row's codes that aren't below `least` to its front, and counts them.
inline fn pack(row: Row, least: Code) -> (Row, Size) {
  claim result.1 <= row_size and is_piece(result.0[..result.1], row, 0, row_size, least)

  var packed: Row = [0; row_size], mask: u32 = 0
  for lane in 0..row_size {
    mask |= if row[lane] >= least { u32(1) << lane } else { 0 }
  }

  proof set_lanes_pick(row, least, mask)
  lanes = set_lanes[mask]
  for lane in 0..row_size { packed[lane] = row[lanes[lane] % row_size] }
  (packed, mask.count_ones())
}

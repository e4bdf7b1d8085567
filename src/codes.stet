// Stores a trace's events compactly, and picks out those that a replay needs.

// Stands for a request for as long as it holds a block. A freed slot is used again, by a request
// with the same proper pool.
pub type Slot = u32

// An event: twice its slot, plus 1 if it's a release.
pub type Code = u32

pub inline fn request_code(slot: Slot) -> Code { slot * 2 }
pub inline fn slot_of(code: Code) -> Slot { code >> 1 }
pub inline fn is_release(code: Code) -> Bool { code & 1 == 1 }

// The most codes that `each_piece` passes on at once, so that they stay in the nearest cache.
pub const piece_size = 1024

const row_size = 8
type Row = [Code; row_size]

pub type Codes = narrow(List<u16>) | wide(List<u32>)

pub fn Codes.count(self) -> Size {
  match self {
    :narrow(codes) => codes.size
    :wide(codes) => codes.size
  }
}

pub fn Codes.at(self, index: Size) -> Code {
  match self {
    :narrow(codes) => codes[index]
    :wide(codes) => codes[index]
  }
}

pub fn Codes.reserve(edit self, more: Size) {
  match edit self {
    :narrow(codes) => codes.reserve_exact(more)
    :wide(codes) => codes.reserve_exact(more)
  }
}

// `slot_count` is how many slots there are so far.
pub simd fn Codes.extend(edit self, more: [Code], slot_count: Size) {
  if self is :narrow(codes) and 2 * slot_count > 1 << 16 {
    self = :wide(codes.map(code => u32(code)))
  }

  match edit self {
    :narrow(codes) => for code in more { codes.push(u16(code)) }
    :wide(codes) => codes.extend(more)
  }
}

pub fn Codes.translate(edit self, new_codes: [Code]) {
  match edit self {
    :narrow(codes) => for edit code in codes { code = u16(new_codes[code]) }
    :wide(codes) => for edit code in codes { code = new_codes[code] }
  }
}

// Visits the codes from `start` up to `end`, in order, but leaves out those below `least`. Each
// piece comes with the index that it was picked from.
pub inline fn Codes.each_piece<E>(
  self,
  start: Size,
  end: Size,
  least: Code,
  visit: fn(Size, [Code]) fails E,
) {
  var piece = [Code(0); piece_size]
  for at in start..end by piece_size {
    count = @select(at, min(at + piece_size, end), least, edit piece)
    visit(at, piece[..count])
  }
}

// Returns the index of a piece's code, given its position in the piece.
pub fn Codes.index_of(self, piece_start: Size, least: Code, position: Size) -> Size {
  var seen = 0
  for index in piece_start..@count() {
    seen += Int(@at(index) >= least)
    if seen > position { return index }
  }

  panic("a piece's codes were picked from these")
}

// Returns how many codes it has put in `kept`.
simd fn Codes.select(self, start: Size, end: Size, least: Code, edit kept: [Code]) -> Size {
  match self {
    :narrow(codes) => {
      for ahead in end..min(end + piece_size, codes.size) by 32 { codes.prefetch(ahead) }
      select_from(codes[start..end], code => Code(code), least, edit kept)
    }
    :wide(codes) => select_from(codes[start..end], code => code, least, edit kept)
  }
}

// For each mask, the positions of its set bits.
const set_lanes: List<[u8; row_size]> = List.filled_by(1 << row_size, mask => {
  var lanes = [u8(0); row_size], count = 0
  for lane in 0..row_size {
    lanes[count] = u8(lane)
    count += (mask >> lane) & 1
  }

  lanes
})

inline fn select_from<T: Plain>(
  stored: [T],
  widen: fn(T) -> Code,
  least: Code,
  edit kept: [Code],
) -> Size {
  var count: Size = 0, at: Size = 0
  while at + row_size <= stored.size {
    var row: Row = [0; row_size], packed: Row = [0; row_size], mask: u32 = 0
    for lane in 0..row_size { row[lane] = widen(stored[at + lane]) }
    for lane in 0..row_size {
      mask |= if row[lane] >= least { u32(1) << lane } else { 0 }
    }

    lanes = set_lanes[mask]
    for lane in 0..row_size { packed[lane] = row[lanes[lane] % row_size] }
    edit place = kept[count..count + row_size]
    for lane in 0..row_size { place[lane] = packed[lane] }
    count += mask.count_ones()
    at += row_size
  }

  for code in stored[at..] {
    kept[count] = widen(code)
    count += Int(widen(code) >= least)
  }

  count
}

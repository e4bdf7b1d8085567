part of codes

fn ones_below(mask: u32, lane: Int) -> Int {
  require 0 <= lane <= row_size

  (mask & ((u32(1) << lane) - 1)).count_ones()
}

fn lists_set_bits(table: [[u8; row_size]]) -> Bool {
  table.size == 1 << row_size and every mask in 0..table.size {
    every lane in 0..row_size {
      (u32(mask) >> lane) & 1 == 0 or table[mask].get(ones_below(u32(mask), lane)) == u8(lane)
    }
  }
}

const set_lanes_are_right = lists_set_bits(set_lanes)

proof fn set_lane_is_listed(mask: u32, lane: Int) {
  require 0 <= lane < row_size, mask < 1 << row_size
  claim if has_bit(mask, lane) { set_lanes[mask].get(ones_below(mask, lane)) == u8(lane) }

  prove set_lanes_are_right
  prove lists_set_bits(set_lanes)
}

proof fn set_lanes_pick(row: Row, least: Code, mask: u32) {
  require mask < 1 << row_size
  require every lane in 0..row_size { has_bit(mask, lane) == (row[lane] >= least) }
  claim mask.count_ones() == picked(row, 0, row_size, least)
  claim every lane in 0..row_size {
    position = picked(row, 0, lane, least)
    if row[lane] >= least {
      position < mask.count_ones() and set_lanes[mask][position] == lane
    }
  }

  prove every lane in 0..row_size + 1 { picked(row, 0, lane, least) == ones_below(mask, lane) }

  prove every lane in 0..row_size {
    position = picked(row, 0, lane, least)
    if row[lane] >= least {
      position < mask.count_ones() and set_lanes[mask][position] == lane
    }
  } by {
    set_lane_is_listed(mask, lane)
  }
}

proof fn pieces_join(
  first: [Code],
  second: [Code],
  both: [Code],
  row: [Code],
  all: [Code],
  start: Int,
  middle: Int,
  least: Int,
) {
  require is_piece(first, all, start, middle, least), is_piece(second, row, 0, row.size, least)
  require middle + row.size <= all.size,
    every lane in 0..row.size { row[lane] == all[middle + lane] }
  require both == first + second
  claim is_piece(both, all, start, middle + row.size, least)

  prove every index in middle..middle + row.size + 1 {
    picked(all, start, index, least) == first.size + picked(row, 0, index - middle, least)
  }
}

pub proof fn whole_piece(piece: [Code], codes: [Code], start: Int, end: Int) {
  require is_piece(piece, codes, start, end, 0)
  claim piece.size == end - start and every at, code in piece { code == codes[start + at] }
}

// The index that a piece's code was picked from.
pub spec fn picked_from(codes: [Code], start: Int, end: Int, least: Int, position: Int) -> Int {
  require 0 <= start, end <= codes.size, 0 <= position < picked(codes, start, end, least)
  decreases end - start
  claim start <= result < end
    and codes[result] >= least
    and picked(codes, start, result, least) == position

  if position == picked(codes, start, end - 1, least) { return end - 1 }
  picked_from(codes, start, end - 1, least, position)
}

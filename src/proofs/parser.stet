part of parser

pub spec fn ends_a_line(text: [u8]) -> Bool { text.is_empty() or text[text.size - 1] == '\n' }

proof fn texts_join(reading: Reading, first: [u8], second: [u8], sizes: Sizes) {
  require ends_a_line(first)
  decreases first.size
  claim identical(
    reading.after_text(first + second, sizes),
    reading.after_text(first, sizes).after_text(second, sizes),
  )

  if first.is_empty() { return }

  (both, end) = (first + second, first.find_or_end('\n'))
  prove both.find_or_end('\n') == end
  texts_join(reading.after_line(read_line(first[..end], sizes)), first[end + 1..], second, sizes)
}

proof fn pages_join(earlier: Earlier, first: [u8], second: [u8], sizes: Sizes) {
  require ends_a_line(first), not first.is_empty()
  claim identical(
    read_lines(earlier, first + second, sizes),
    read_lines(earlier, first, sizes).after_text(second, sizes),
  )

  start = if first.starts_with(byte_order_mark) { byte_order_mark.size } else { 0 }
  texts_join(Reading { ledger: earlier }, first[start..], second, sizes)
}

proof fn line_numbers_only_count(one: Reading, other: Reading, text: [u8], sizes: Sizes) {
  require one.problem == other.problem, identical(one.ledger, other.ledger)
  decreases text.size
  claim one.after_text(text, sizes).problem == other.after_text(text, sizes).problem
  claim identical(one.after_text(text, sizes).ledger, other.after_text(text, sizes).ledger)

  if text.is_empty() { return }
  line = read_first_line(text, sizes)
  line_numbers_only_count(
    one.after_line(line),
    other.after_line(line),
    text[line_start(text, 1)..],
    sizes,
  )
}

// No later line changes the first mistake.
pub proof fn mistake_lasts(earlier: Earlier, lines: [u8], sizes: Sizes) {
  spec reading = read_lines(earlier, lines, sizes)

  require ends_a_line(lines), not lines.is_empty()

  claim every text: List<u8> {
    if lines.is_prefix_of(text) and reading.problem is not none {
      identical(read_lines(earlier, text, sizes), reading)
    }
  } by {
    pages_join(earlier, lines, text[lines.size..], sizes)
  }
}

proof fn lines_come_first(reading: Reading, text: [u8], count: Int, sizes: Sizes) {
  require count >= 0, every line in 0..count { line_start(text, line) < text.size }
  decreases count
  claim identical(
    reading.after_text(text, sizes),
    reading.after_lines(text, count, sizes).after_text(text[line_start(text, count)..], sizes),
  )

  if count == 0 { return }
  lines_come_first(reading, text, count - 1, sizes)
}

spec fn Parser.is_at(self, reading: Reading) -> Bool {
  @line_number == reading.line_number
    and @codes.all() == @holders.history.codes
    and is_keyed(reading, @holders.history.ledger, @long_ids)
}

// The ledger is the reading's, with each id replaced by its key.
spec fn is_keyed(reading: Reading, keyed: Ledger<Key>, long_ids: LongIds) -> Bool {
  held = reading.ledger.held
  reading.problem is none
    and long_ids.next_number > 0
    and keyed.events == reading.ledger.events
    and (every id: List<u8> {
      every key: Key {
        if key.spells(id) { held.get(id) == keyed.held.get(key) }
      }
    })
    and (every id: List<u8> {
      if held.has(id) { is_short_id(id) or long_ids.keys.has(id) }
    })
    and (every key: Key {
      if keyed.held.has(key) { key.low != 0 or key.high < long_ids.next_number }
    })
    and every id, key in long_ids.keys {
      not is_short_id(id)
        and key.low == 0
        and 0 < key.high < long_ids.next_number
        and held.get(id) == keyed.held.get(key)
        and every other, other_key in long_ids.keys { other_key != key or other == id }
    }
}

spec fn is_accepted(run: Tokens, at: Size, keyed: Ledger<Key>) -> Bool {
  require at < run_size

  after_tokens(keyed, run, at).accepts(run.key(at), run.pool(at))
}

// If the table of ids stops at this token, or gets to the run's end, so does the reading.
spec fn ends_at(
  run: Tokens,
  stop: Size,
  keyed: Ledger<Key>,
  long_ids: LongIds,
  line_number: Int,
  count: Int,
  after: Reading,
) -> Bool {
  require stop <= count <= run_size

  if any at in 0..stop { not is_accepted(run, at, keyed) } { return true }
  if stop < count and is_accepted(run, stop, keyed) { return true }
  after.line_number == line_number + stop
    and if stop == count {
      is_keyed(after, after_tokens(keyed, run, stop), long_ids)
    } else {
      after.problem == if run.released[stop] == 1 { Problem.not_held } else { Problem.already_held }
    }
}

spec fn leads_to(
  run: Tokens,
  keyed: Ledger<Key>,
  long_ids: LongIds,
  line_number: Int,
  after: Reading,
) -> Bool {
  every stop in 0..run.count + 1 {
    ends_at(run, stop, keyed, long_ids, line_number, run.count, after)
  }
}

proof fn short_id_is_read(
  keyed: Ledger<Key>,
  long_ids: LongIds,
  reading: Reading,
  key: Key,
  id: List<u8>,
  pool: Size?,
) {
  require is_keyed(reading, keyed, long_ids), key.spells(id)
  claim keyed.accepts(key, pool) == reading.ledger.accepts(id, pool)
  claim if keyed.accepts(key, pool) {
    is_keyed(reading.after_line(:event(id, pool)), keyed.after(key, pool), long_ids)
  }

  prove every other: List<u8> {
    every other_key: Key {
      if other_key.spells(other) { (key == other_key) == (id == other) }
    }
  } by {
    ids_have_their_own_keys(key, id, other_key, other)
  }
}

proof fn tokens_are_read(
  keyed: Ledger<Key>,
  long_ids: LongIds,
  reading: Reading,
  run: Tokens,
  text: [u8],
  sizes: Sizes,
  stop: Size,
  count: Size,
) {
  require is_keyed(reading, keyed, long_ids),
    run.are_lines_of(text, sizes),
    stop <= count <= run.count
  decreases count
  claim ends_at(
    run,
    stop,
    keyed,
    long_ids,
    reading.line_number,
    count,
    reading.after_lines(text, count, sizes),
  )

  if count == 0 { return }
  last = count - 1
  tokens_are_read(keyed, long_ids, reading, run, text, sizes, min(stop, last), last)
  if stop >= last
      and (every at in 0..last { is_accepted(run, at, keyed) })
      and line_at(text, last, sizes) is :event(id, pool) {
    short_id_is_read(
      after_tokens(keyed, run, last),
      long_ids,
      reading.after_lines(text, last, sizes),
      run.key(last),
      id,
      pool,
    )
  }
}

proof fn run_is_read(
  keyed: Ledger<Key>,
  long_ids: LongIds,
  reading: Reading,
  run: Tokens,
  text: [u8],
  sizes: Sizes,
) {
  spec after = reading.after_lines(text, run.count, sizes)

  require is_keyed(reading, keyed, long_ids), run.are_lines_of(text, sizes)

  claim are_valid(run) and leads_to(run, keyed, long_ids, reading.line_number, after)
  claim identical(
    reading.after_text(text, sizes),
    after.after_text(text[line_start(text, run.count)..], sizes),
  )

  prove every at in 0..run.count { run.key(at).low != 0 and line_start(text, at) < text.size } by {
    if line_at(text, at, sizes) is :event(id, _) {
      ids_have_their_own_keys(run.key(at), id, run.key(at), id)
    }
  }

  lines_come_first(reading, text, run.count, sizes)
  prove every stop in 0..run.count + 1 {
    ends_at(run, stop, keyed, long_ids, reading.line_number, run.count, after)
  } by {
    tokens_are_read(keyed, long_ids, reading, run, text, sizes, stop, run.count)
  }
}

proof fn line_is_read(
  keyed: Ledger<Key>,
  before: LongIds,
  long_ids: LongIds,
  reading: Reading,
  run: Tokens,
  id: List<u8>,
) {
  spec key = run.key(0)
  spec pool = run.pool(0)
  spec after = reading.after_line(:event(id, pool))

  require is_keyed(reading, keyed, before), run.count == 1, run.is_valid(0), id.size <= 1 << 48
  require is_looked_up(key, id, pool, before, long_ids)

  claim are_valid(run) and leads_to(run, keyed, long_ids, reading.line_number, after)

  if is_short_id(id) { short_id_is_read(keyed, long_ids, reading, key, id, pool) }

  prove every other: List<u8> {
    every other_key: Key {
      if other_key.spells(other) { other_key.low != 0 }
    }
  }
}

part of format

proof fn line_break_follows(reading: Reading, text: [u8], at: Int, sizes: Sizes) {
  require reading.after_text(text, sizes).problem is none, 0 <= at < text.size
  decreases text.size
  claim text[at].is_space() or text[at..].has('\n')

  next = line_start(text, 1)
  if at < next { return }
  line_break_follows(
    reading.after_line(read_first_line(text, sizes)),
    text[next..],
    at - next,
    sizes,
  )
}

proof fn lines_have_no_zero(reading: Reading, text: [u8], sizes: Sizes) {
  require reading.after_text(text, sizes).problem is none
  decreases text.size
  claim not text.has(0)

  if text.is_empty() { return }
  next = line_start(text, 1)
  lines_have_no_zero(reading.after_line(read_first_line(text, sizes)), text[next..], sizes)
}

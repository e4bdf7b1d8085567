// Reads trace files, and goes back to them for the few lines that the report quotes.
import cli
import cores
import io
import ./format { read_lines, read_trace }
import ./pages { page_size }
import ./parser { InvalidLine, Parser, ends_a_line, mistake_lasts }
import ./sequence { Sequence }
import ./sizes { Sizes }

pub data InvalidTrace { name: Text, mistake: InvalidLine }

// A long file's text isn't kept. Anything else's is, since a pipe can't be read twice.
pub type Source { file: cli.File, kind: Kind, kept: Frozen<List<u8>>? = none }

// `other` is a pipe, or something that can't be read.
type Kind = long_file | short_file | other

fn Source.new(file: cli.File) -> Source {
  kind: Kind = match io.stat(file.path()) catch _ { none } {
    some(stat) if stat.kind is :file => if stat.size > page_size { :long_file } else { :short_file }
    else => :other
  }

  Source { file, kind }
}

// This is the text that's kept, or else what the file holds, if it hasn't changed.
spec fn Source.has_text(self, text: [u8]) -> Bool {
  match @kept {
    some(whole) => whole.value == text
    none => every contents: List<u8> {
      if io.holds(@file.path().display(), contents) { contents == text }
    }
  }
}

// The start of a sequence, with a source for each trace that has been read.
type Progress { parser: Parser, sources: List<Source> = [] }
  claim @parser.is_between_traces() and @parser.texts.size == @sources.size

type EarlyResult = parsed(Sequence, List<Source>) | invalid(InvalidTrace) | skipped(List<Source>)

type Streamed = parsed | invalid(InvalidLine) | spoiled

// Returns the sequences, with a source for each of their traces. The startup is read once, and
// begins them all. If several files have something wrong, it fails for the first.
pub fn read_sequences(
  startup: cli.File?,
  file_lists: [List<cli.File>],
  sizes: Sizes,
) -> (List<Sequence>, List<List<Source>>) {
  // No file is left out.
  claim if succeeds {
    result.0.size == file_lists.size
      and result.1.size == file_lists.size
      and every at, files in file_lists {
        count = Int(startup is not none) + files.size
        result.0[at].traces.size == count and result.1[at].size == count
      }
  }

  var start = Progress { parser: Parser.new(sizes) }
  if startup is some(file) {
    start = start.after([Source.new(file)])
    start.parser.mark_startup()
  }

  early = cores.map(file_lists, files => read_early(start, files))

  var sequences = List<Sequence>(), all_sources = List<List<Source>>()
  for at, done in take early {
    invariant sequences.size == at and all_sources.size == at and every index in 0..at {
      count = Int(startup is not none) + file_lists[index].size
      sequences[index].traces.size == count and all_sources[index].size == count
    }

    (parsed, sources) = match take done {
      :parsed(found, its_sources) => (found, its_sources)
      :invalid(invalid) => fail invalid
      :skipped(unread) => start.after(unread).finish()
    }

    sequences.push(parsed)
    all_sources.push(sources)
  }

  (sequences, all_sources)
}

// A sequence is read out of turn only if it has a long file, and no pipe. One that's skipped here
// is read in its turn, which either works or says what's wrong.
fn read_early(start: Progress, files: [cli.File]) -> EarlyResult {
  claim if result is :parsed(parsed, sources) {
    sources.size == start.sources.size + files.size and parsed.traces.size == sources.size
  }

  claim if result is :skipped(unread) { unread.size == files.size }

  unread = files.map(file => Source.new(file))
  kinds = unread.map(source => source.kind)
  if kinds.has(:other) or not kinds.has(:long_file) { return :skipped(unread) }
  (parsed, sources) = start.after(unread).finish() catch e {
    return match e {
      InvalidTrace(invalid) => :invalid(invalid)
      io.Error(_) => :skipped(unread)
    }
  }

  :parsed(parsed, sources)
}

fn Progress.after(self, unread: [Source]) -> Progress {
  spec done = @sources.size

  // The parser goes on with each file's text, once and in order.
  claim never uses files except [files.read]
  claim if succeeds {
    result.sources.size == done + unread.size
      and result.parser.texts[..done] == @parser.texts
      and result.parser.sizes() == @parser.sizes()
  }

  claim if succeeds {
    every at, given in unread {
      source = result.sources[done + at]
      identical(source.file, given.file) and source.has_text(result.parser.texts[done + at])
    }
  }

  var parser = copy @parser, sources = copy unread, at: Size = 0
  while at < sources.size {
    invariant parser.is_between_traces() and parser.sizes() == @parser.sizes()
    invariant at <= sources.size and sources.size == unread.size
    invariant parser.texts.size == done + at and parser.texts[..done] == @parser.texts
    invariant every index, source in sources { identical(source.file, unread[index].file) }
    invariant every index in 0..at { sources[index].has_text(parser.texts[done + index]) }

    if sources[at].add_to(edit parser) {
      at += 1
    } else {
      // A parser can't go back. Starting again is rare, and saves copying it before each file.
      (parser, at) = (copy @parser, 0)
    }
  }

  Progress { parser, sources: (copy @sources) + sources }
}

fn Progress.finish(take self) -> (Sequence, List<Source>) {
  claim result.0.is_read_from(@parser.texts, @parser.sizes()) and identical(result.1, @sources)

  Progress { parser, sources } = take self
  (parser.finish(), sources)
}

// Returns false if it has spoiled the parser. The text is then kept, so that can only happen once.
fn Source.add_to(edit self, edit parser: Parser) -> Bool {
  spec texts = (old parser).texts
  proved require parser.is_between_traces()
  claim never uses files except [files.read]
  claim if succeeds and result {
    parser.texts.last() is some(text)
      and parser.has_read(texts + [text], [], (old parser).sizes())
      and @has_text(text)
  }

  claim if @kept is some(whole) {
    identical(@kept, old @kept)
      or any io.read(path, _) returned text { path == @file.path() and whole.value == text }
  }

  name = "{@file}"
  if @kind is :long_file and @kept is none {
    match stream(edit parser, @file) catch _ { :spoiled } {
      :parsed => return true
      :invalid(mistake) => fail InvalidTrace { name, mistake }
      :spoiled => {
        @kept = Frozen.of(io.read(@file.path()))
        return false
      }
    }
  }

  text = @kept else Frozen.of(io.read(@file.path()))
  parser.add_trace(name, text.value) catch mistake { fail InvalidTrace { name, mistake } }
  @kept = text
  true
}

// The parser is spoiled unless the file stays the same while it's read.
fn stream(edit parser: Parser, file: cli.File) -> Streamed {
  spec sizes = (old parser).sizes()
  proved require parser.is_between_traces()
  claim never uses files except [files.read]
  claim if succeeds and result is :parsed {
    parser.texts.last() is some(text) and parser.has_read((old parser).texts + [text], [], sizes)
  }

  claim every contents: List<u8> {
    if succeeds and io.holds(file.path().display(), contents) {
      match result {
        :parsed => parser.has_read((old parser).texts + [contents], [], sizes)
        :invalid(mistake) => mistake.stops(read_trace((old parser).earlier(), contents, sizes))
        :spoiled => true
      }
    }
  }

  opened = io.open(file.path())
  stat = opened.stat()
  done = {
    parse_pages(edit parser, opened)
    parser.end_trace("{file}")
    Streamed.parsed
  } catch InvalidLine(mistake) {
    :invalid(mistake)
  }

  if opened.stat() == stat { done } else { :spoiled }
}

fn parse_pages(edit parser: Parser, file: io.File) {
  spec texts = (old parser).texts
  spec earlier = (old parser).earlier()
  spec sizes = (old parser).sizes()
  proved require parser.is_between_traces()
  claim if succeeds { parser.has_read(texts, parser.text, sizes) }

  // However it's cut into pages, the whole file is read, as long as it stays the same meanwhile.
  claim never uses files except [files.read]
  claim every contents: List<u8> {
    if succeeds and io.holds(file.name, contents) { parser.has_read(texts, contents, sizes) }
  }

  claim every contents: List<u8> {
    if fails InvalidLine(mistake) and io.holds(file.name, contents) {
      mistake.stops(read_lines(earlier, contents, sizes))
    }
  }

  var buffer = List.filled(page_size, u8(0)), start = 0
  loop {
    invariant parser.has_read(texts, parser.text, sizes)
      and ends_a_line(parser.text)
      and start == parser.text.size
    invariant every contents: List<u8> {
      if io.holds(file.name, contents) { parser.text.is_prefix_of(contents) }
    }

    size = file.read_at(start, edit buffer)
    if size < buffer.size {
      parser.add_page(buffer[..size])
      return
    }

    if buffer.find_last('\n') is some(last_break) {
      proof mistake_lasts(earlier, parser.text + buffer[..=last_break], sizes)
      parser.add_page(buffer[..=last_break])
      if start == 0 { parser.expect_bytes(file.size()) }
      start += last_break + 1
    } else {
      buffer.grow_by(buffer.size, 0)
    }
  }
}

// Returns an event's place and its line. It fails if that line's page is no longer in the file.
pub fn Source.quote(self, parsed: Sequence, event_index: Size) -> Text {
  page = parsed.page_of(event_index)
  text = match @kept {
    some(whole) => some(copy whole.value[page.start..page.end])
    none => io.open(@file.path()).read_exact(page.start, page.end - page.start)
  }

  page_text = text else fail io.error(@file.path(), :changed)
  parsed.quote(event_index, page_text) else fail io.error(@file.path(), :changed)
}

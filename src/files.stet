// Reads trace files, and goes back to them for the few lines that the report quotes.
import cli
import cores
import io
import ./format { Earlier, read_lines, read_trace }
import ./sizes { Sizes }
import ./trace { InvalidLine, Parser, Trace, ends_a_line, mistake_lasts, page_size }

pub data InvalidTrace { name: Text, mistake: InvalidLine }

// A long file's text isn't kept. Anything else's is, since a pipe can't be read twice.
pub type Source = kept(List<u8>) | on_disk

type Streamed = parsed(Trace) | invalid(InvalidLine) | skipped

// If several files have something wrong with them, it fails for the first.
pub fn read_traces(files: [cli.File], sizes: Sizes) -> (List<Trace>, List<Source>) {
  // No file is left out.
  claim if succeeds { result.0.size == files.size and result.1.size == files.size }

  // A file that fails here is read whole in its turn, which either works or says what's wrong.
  streamed = cores.map(files, file => stream(file, sizes) catch _ { :skipped })

  var traces = List<Trace>(), sources = List<Source>()
  for at, done in take streamed {
    (parsed, source) = match take done {
      :parsed(found) => (found, Source.on_disk)
      :invalid(mistake) => fail InvalidTrace { name: "{files[at]}", mistake }
      :skipped => read_whole(files[at], sizes)
    }

    traces.push(parsed)
    sources.push(source)
  }

  (traces, sources)
}

fn read_whole(file: cli.File, sizes: Sizes) -> (Trace, Source) {
  claim if succeeds {
    any io.read(_, _) returned text { result.0.is_read_from([text], sizes) }
  }

  name = "{file}"
  text = io.read(file.path())
  var parser = Parser.new(sizes)
  parser.add_trace(name, text) catch mistake { fail InvalidTrace { name, mistake } }
  (parser.finish(), :kept(text))
}

// A file is skipped unless it's long, and stays the same while it's read.
fn stream(file: cli.File, sizes: Sizes) -> Streamed {
  claim never uses files except [files.read]
  claim every contents: List<u8> {
    if succeeds and io.holds(file.path().display(), contents) {
      match result {
        :parsed(found) => found.is_read_from([contents], sizes)
        :invalid(mistake) => mistake.stops(read_trace(Earlier {}, contents, sizes))
        :skipped => true
      }
    }
  }

  stat = io.stat(file.path()) else return :skipped
  if stat.kind is not :file or stat.size <= page_size { return :skipped }
  opened = io.open(file.path())
  done = {
    var parser = parse_pages(opened, sizes)
    parser.end_trace("{file}")
    Streamed.parsed(parser.finish())
  } catch InvalidLine(mistake) {
    :invalid(mistake)
  }

  if opened.stat() == stat { done } else { :skipped }
}

fn parse_pages(file: io.File, sizes: Sizes) -> Parser {
  // However it's cut into pages, the whole file is read, as long as it stays the same meanwhile.
  claim never uses files except [files.read]
  claim every contents: List<u8> {
    if succeeds and io.holds(file.name, contents) { result.has_read([], contents, sizes) }
  }

  claim every contents: List<u8> {
    if fails InvalidLine(mistake) and io.holds(file.name, contents) {
      mistake.stops(read_lines(Earlier {}, contents, sizes))
    }
  }

  var parser = Parser.new(sizes), buffer = List.filled(page_size, u8(0)), start = 0
  loop {
    invariant parser.has_read([], parser.text, sizes)
      and ends_a_line(parser.text)
      and start == parser.text.size
    invariant every contents: List<u8> {
      if io.holds(file.name, contents) { parser.text.is_prefix_of(contents) }
    }

    size = file.read_at(start, edit buffer)
    if size < buffer.size {
      parser.add_page(buffer[..size])
      return parser
    }

    if buffer.find_last('\n') is some(last_break) {
      proof mistake_lasts(Earlier {}, parser.text + buffer[..=last_break], sizes)
      parser.add_page(buffer[..=last_break])
      if start == 0 { parser.expect_bytes(file.size()) }
      start += last_break + 1
    } else {
      buffer.grow_by(buffer.size, 0)
    }
  }
}

// Returns an event's place and its line. It fails if that line's page is no longer in the file.
pub fn Source.quote(self, file: cli.File, parsed: Trace, event_index: Size) -> Text {
  page = parsed.page_of(event_index)
  text = match self {
    :kept(whole) => some(copy whole[page.start..page.end])
    :on_disk => io.open(file.path()).read_exact(page.start, page.end - page.start)
  }

  page_text = text else fail io.error(file.path(), :changed)
  parsed.quote(event_index, page_text) else fail io.error(file.path(), :changed)
}

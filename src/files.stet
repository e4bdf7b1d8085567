// Reads trace files, and goes back to them for the few lines that the report quotes.
import cli
import cores
import io
import system { Stat }
import ./sizes { Sizes }
import ./trace { InvalidLine, Parser, Trace, page_size }

pub data InvalidTrace { name: Text, mistake: InvalidLine }

// A long file's text isn't kept. Anything else's is, since a pipe can't be read twice.
pub type Source = kept(List<u8>) | on_disk(Stat)

type Streamed = parsed(Trace, Stat) | invalid(InvalidLine) | skipped

// If several files have something wrong with them, it fails for the first.
pub fn read_traces(files: [cli.File], sizes: Sizes) -> (List<Trace>, List<Source>) {
  var traces = List<Trace>(), sources = List<Source>()
  for at, streamed in take stream_all(files, sizes) {
    name = "{files[at]}"
    match take streamed {
      :parsed(parsed, stat) => {
        traces.push(parsed)
        sources.push(:on_disk(stat))
      }
      :invalid(mistake) => fail InvalidTrace { name, mistake }
      :skipped => {
        text = io.read(files[at].path())
        traces.push(Trace.parse(name, text, sizes) catch mistake {
          fail InvalidTrace { name, mistake }
        })

        sources.push(:kept(text))
      }
    }
  }

  (traces, sources)
}

fn stream_all(files: [cli.File], sizes: Sizes) -> List<Streamed> {
  cores.map(files, file => try_to_stream(file, sizes))
}

// A file that can't be read, or that changes meanwhile, is skipped. Reading it whole then either
// works or says what's wrong.
fn try_to_stream(file: cli.File, sizes: Sizes) -> Streamed {
  stream(file, sizes) catch e {
    match e {
      InvalidLine(mistake) => :invalid(mistake)
      io.Error(_) => :skipped
    }
  }
}

fn stream(file: cli.File, sizes: Sizes) -> Streamed {
  stat = io.stat(file.path()) else return :skipped
  if stat.kind is not :file or stat.size <= page_size { return :skipped }
  opened = io.open(file.path())
  parser = parse_pages(opened, sizes)
  if opened.stat() != stat { return :skipped }
  :parsed(parser.finish("{file}"), stat)
}

fn parse_pages(file: io.File, sizes: Sizes) -> Parser {
  var parser = Parser.new(sizes), buffer = List.filled(page_size, u8(0)), start = 0
  loop {
    size = file.read_at(start, edit buffer)
    if size < buffer.size {
      parser.add_page(buffer[..size])
      return parser
    }

    if buffer.find_last('\n') is some(last_break) {
      parser.add_page(buffer[..=last_break])
      if start == 0 { parser.expect_bytes(file.size()) }
      start += last_break + 1
    } else {
      buffer.grow_by(buffer.size, 0)
    }
  }
}

// Returns an event's place and its line. As for `io.read`, a file that has grown is taken to have
// been appended to, and one that has changed in any other way fails.
pub fn Source.quote(self, file: cli.File, parsed: Trace, event_index: Size) -> Text {
  page = parsed.page_of(event_index)
  text = match self {
    :kept(whole) => some(copy whole[page.start..page.end])
    :on_disk(before) => {
      opened = io.open(file.path())
      now = opened.stat()
      is_intact = now == before or (now.is_same_file(before) and now.size > before.size)
      if is_intact { opened.read_exact(page.start, page.end - page.start) } else { none }
    }
  }

  page_text = text else fail io.error(file.path(), :changed)
  parsed.quote(event_index, page_text) else fail io.error(file.path(), :changed)
}

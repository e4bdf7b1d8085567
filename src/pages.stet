// Finds the line that an event came from, so that the report can quote it.
//
// Few events are ever quoted, so none keeps its text or its line number. Its page is read again.
import crc
import ./lines { has_event }

pub const page_size = 65_536

// Some whole lines of a trace that were read together.
pub data Page { start: Size, end: Size, first_line_number: Int, first_event: Size, checksum: u64 }

// `start` is where the text is in its file.
pub fn Page.new(text: [u8], start: Size, first_line_number: Int, first_event: Size) -> Page {
  Page {
    start,
    end: start + text.size,
    first_line_number,
    first_event,
    checksum: crc.crc64(0, text),
  }
}

// Returns an event's place and its line, as in "flood.trace:12: 06:00:01 alloc a7 24". Returns
// none if the text isn't the page's after all.
pub fn Page.quote(self, trace_name: Str, event_index: Size, text: [u8]) -> Text? {
  if crc.crc64(0, text) != @checksum { return none }

  var line_number = @first_line_number, next_event = @first_event
  for line in text.split('\n') {
    next_event += Int(has_event(line))
    if next_event > event_index {
      return "{trace_name}:{line_number}: {line.words().map(word => word.utf8_lossy()).join(" ")}"
    }

    line_number += 1
  }

  none
}

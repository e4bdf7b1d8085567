// A sequence that has been read: its events, and the traces and pages that they came from.
import ./codes { is_release }
import ./demand { Demand }
import ./format { read_sequence }
import ./ledger { are_codes_of }
import ./pages { Page }
import ./sizes { Sizes }
import ./timeline { Timeline }

// One file, and where its events are in its sequence.
pub data Trace { name: Text, first_event: Size, end_event: Size, is_startup: Bool = false }

// One or more traces whose events are replayed together, starting with every block free.
pub type Sequence {
  pub readonly traces: List<Trace>,
  pub readonly timeline: Timeline,
  pages: List<Page>,
}
  // Nothing is ever planned from a sequence with no requests.
  claim any code in @timeline.demand().codes { not is_release(code) }

pub fn Sequence.new(
  take traces: List<Trace>,
  take timeline: Timeline,
  take pages: List<Page>,
) -> Sequence {
  proved require any code in timeline.demand().codes { not is_release(code) }

  Sequence { traces, timeline, pages }
}

pub spec fn Sequence.demand(self) -> Demand { @timeline.demand() }

// The texts have no mistake, and the events are those of their lines.
pub spec fn Sequence.is_read_from(self, texts: [List<u8>], sizes: Sizes) -> Bool {
  (reading, demand) = (read_sequence(texts, sizes), @demand())
  reading.problem is none
    and @traces.size == texts.size
    and demand.pool_count == sizes.pool_count()
    and are_codes_of(demand.codes, demand.proper_pools, reading.ledger.events)
}

// Returns the index of the trace that has this event.
pub fn Sequence.trace_at(self, event_index: Size) -> Size {
  @traces.partition_point(trace => trace.end_event <= event_index)
}

// Returns whether a `+` joins this trace to the one before. Nothing is joined to the startup.
pub fn Sequence.is_joined(self, trace_index: Size) -> Bool {
  trace_index > 0 and not @traces[trace_index - 1].is_startup
}

// Returns the names of the traces that come before this one and are joined to it by `+`.
pub fn Sequence.names_joined_before(self, trace_index: Size) -> List<Text> {
  @traces[..trace_index].filter_map(trace => if trace.is_startup { none } else { some(trace.name) })
}

pub fn Sequence.page_of(self, event_index: Size) -> Page {
  @pages[@pages.partition_point(page => page.first_event <= event_index) - 1]
}

// `page_text` is the text of the event's page, read again.
pub fn Sequence.quote(self, event_index: Size, page_text: [u8]) -> Text? {
  @page_of(event_index).quote(@traces[@trace_at(event_index)].name, event_index, page_text)
}

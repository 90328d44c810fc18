// What a copy asks of its two storages. It works on spans, so that it moves many values at once.

part of storage

// Some rows of one chunk that are next to each other.
internal data Span { chunk: u32, start: Size, end: Size }

internal fn Span.location(self, row: Size) -> Location { Location { chunk: @chunk, row: u32(row) } }

internal fn Storage.handles_in(self, span: Span) -> [Handle] {
  @chunks[span.chunk].handles[span.start..span.end]
}

// Returns the objects of each chunk, in the order that a scan would meet them.
internal fn Storage.spans(self) -> List<Span> {
  var spans = List<Span>()
  for mix in @scan_order {
    var next = @chains[mix.id].first
    while next is some(chunk) {
      spans.push(Span { chunk, start: 0, end: @chunks[chunk].handles.size })
      next = @chunks[chunk].next
    }
  }

  spans
}

// This includes the mixes that are now empty in the source. They keep their places in its scans, so
// without them the two orders would differ as soon as one had an object again.
internal fn Storage.list_mixes_of(edit self, source: Storage) {
  for mix in source.scan_order { @list_mix(mix) }
}

// Copies the values of as many of a span's rows as fit in one chunk, and returns where they went.
// The caller has to insert an object in each of those rows.
internal fn Storage.copy_values(edit self, edit pool: Pool, source: Storage, from: Span) -> Span {
  source.check_pool(pool, from.chunk)
  to = @make_room(edit pool, source.chunks[from.chunk].mix)
  count = min(from.end - from.start, @chunks[to.chunk].capacity - to.row)
  @chunks[to.chunk].copy_rows(source.chunks[from.chunk], from.start, count)
  Span { chunk: to.chunk, start: to.row, end: to.row + count }
}

internal fn Storage.relink(edit self, pool: Pool, spans: [Span], copies: Copies) {
  for span in spans {
    @chunks[span.chunk].relink(pool, span.start, span.end, copies)
  }
}

// What a copy asks of its two storages. It works on spans, so that it moves many values at once.

part of storage

// Some rows of one chunk that are next to each other.
internal data Span { chunk: u32, start: RowCount, end: RowCount }

type RowCount = Size where it <= max_rows

internal fn Span.size(self) -> Int { @end - @start }

internal fn Span.location(self, row: Size) -> Location { Location { chunk: @chunk, row: u32(row) } }

internal fn Storage.handles_in(self, span: Span) -> [Handle] {
  @chunks[span.chunk].handles[span.start..span.end]
}

// Returns the objects of each chunk, in the order that a scan would meet them.
internal fn Storage.spans(self) -> List<Span> {
  proved require @is_packed()
  claim @has_spans(result)
  claim every at: Location { covers(result, at) == (@object_at(at) is not none) }

  var spans = List<Span>()
  for position in 0..@chains.size {
    invariant every number: u32 {
      (any span in spans { span.chunk == number }) == @is_listed_before(position, number)
    }

    proof @first_comes_first(position)
    spec mix = @chains.key_at(position)
    var next = @chains.value_at(position).first
    while next is some(chunk) {
      invariant @are_whole_chunks(spans) and if next is some(ahead) { @is_chunk_of(ahead, mix) }
      invariant every number: u32 {
        is_done = @is_chunk_of(number, mix)
          and if next is some(ahead) { @rank_of(number) < @rank_of(ahead) }
        (any span in spans { span.chunk == number })
          == (is_done or @is_listed_before(position, number))
      }

      spans.push(Span { chunk, start: 0, end: @chunks[chunk].handles.size })
      next = @chunks[chunk].next
    }
  }

  spans
}

// This includes the mixes that are now empty in the source. They keep their places in its scans, so
// without them the two orders would differ as soon as one had an object again.
internal fn Storage.list_mixes_of(edit self, source: Storage) {
  proved require @is_packed() and source.has_one_pool() and @owner is not none
  proved require source.owner is none or source.owner == @owner
  claim @is_packed()

  for mix, _ in source.chains { @list_mix(mix) }
}

// Copies the values of as many of a span's rows as fit in one chunk, and returns where they went.
// The caller has to put objects there, by insert_all.
internal fn Storage.copy_values(edit self, edit pool: Pool, source: Storage, from: Span) -> Span {
  proved require @is_packed() and @owner == pool.number
  proved require source.is_packed() and source.accepts(pool) and source.has_span(from)
  claim @has_room_for(result) and result.size() <= from.size() and result.start <= @object_count()
  claim @mix_of_chunk(result.chunk) == source.mix_of_chunk(from.chunk)
  claim @has_same_objects(old self) and @keeps_mixes_of(old self)
  claim pool.differs_only_in_chunks(old pool)
  claim if (old self).is_laid_out_by(old pool) { @is_laid_out_by(pool) }
  claim every at: Location {
    every component: Component {
      cell = @cell(at, component)
      if result.has(at) {
        cell == source.chunks[from.chunk].cell(from.start + at.row - result.start, component)
      } else if @object_at(at) is not none {
        cell == (old self).cell(at, component)
      } else {
        cell is none or cell == zeros(component.stride) or not (old self).spare_rows_are_zeros()
      }
    }
  }

  source.check_layout(pool, from.chunk)
  to = @make_room(edit pool, source.chunks[from.chunk].mix)
  count = min(from.size(), @chunks[to.chunk].capacity - to.row)
  @chunks[to.chunk].copy_rows(to.row, source.chunks[from.chunk], from.start, count)
  Span { chunk: to.chunk, start: to.row, end: to.row + count }
}

// Stores a new object in each row of a span, with whatever values the row has.
internal inline fn Storage.insert_all(
  edit self,
  edit directory: Directory,
  edit pool: Pool,
  span: Span,
) {
  proved require @agrees_with(directory) and @has_room_for(span) and span.start <= @object_count()
  claim @agrees_with(directory) and @is_packed() and differ_only_in_handles(@chunks, old @chunks)
  claim @has_span(span) and pool.extends(old pool)
  claim every at: Location { span.has(at) or @object_at(at) == (old self).object_at(at) }
  claim directory.has_only_gained(pool, old directory, old pool)

  for row in span.start..span.end {
    // Each row keeps the claims above, but the chunk isn't packed until it has an object.
    invariant @agrees_with(directory) and differ_only_in_handles(@chunks, old @chunks)
    invariant @is_packed_except(span.chunk) and @chunks[span.chunk].handles.size == row
    invariant row <= @object_count() and pool.extends(old pool)
    invariant every at: Location { span.has(at) or @object_at(at) == (old self).object_at(at) }
    invariant directory.has_only_gained(pool, old directory, old pool)

    location = span.location(row)
    @insert(location, directory.insert(edit pool, location))
  }
}

internal fn Storage.relink(edit self, pool: Pool, spans: [Span], copies: Copies) {
  proved require @is_packed() and @has_spans(spans)
  claim differ_only_in_bytes(@chunks, old @chunks) and @is_packed() and @has_same_objects(old self)
  claim @has_relinked(old self, pool, spans, copies)

  for at, span in spans {
    invariant differ_only_in_bytes(@chunks, old @chunks)
    invariant @has_relinked(old self, pool, spans[..at], copies)

    @chunks[span.chunk].relink(pool, span.start, span.end, copies)
  }
}

// Gives an object the values of one in the source that has the same mix, and redirects their links.
internal fn Storage.overwrite(
  edit self,
  pool: Pool,
  to: Location,
  source: Storage,
  from: Location,
  copies: Copies,
) {
  proved require @is_packed() and @accepts(pool) and @object_at(to) is not none
  proved require source.is_packed() and source.accepts(pool) and source.object_at(from) is not none
  proved require @mix_at(to) == source.mix_at(from)
  claim differ_only_in_bytes(@chunks, old @chunks) and @is_packed() and @has_same_objects(old self)
  claim every component: Component {
    is_relinked_cell(
      @cell(to, component),
      source.cell(from, component),
      pool.link_offsets(component),
      copies,
    )
  }

  claim every at: Location {
    every component: Component {
      at == to or @cell(at, component) == (old self).cell(at, component)
    }
  }

  source.check_layout(pool, from.chunk)
  @check_layout(pool, to.chunk)
  edit chunk = @chunks[to.chunk]
  chunk.copy_rows(to.row, source.chunks[from.chunk], from.row, 1)
  chunk.relink(pool, to.row, Int(to.row) + 1, copies)
}

internal spec fn Span.has(self, at: Location) -> Bool {
  at.chunk == @chunk and @start <= at.row < @end
}

internal spec fn covers(spans: [Span], at: Location) -> Bool {
  any span in spans { span.has(at) }
}

// Whether a span has at least one row, and an object in each.
internal spec fn Storage.has_span(self, span: Span) -> Bool {
  span.chunk < @chunks.size and span.start < span.end <= @chunks[span.chunk].handles.size
}

// Whether that goes for each of these, and no two share a row.
internal spec fn Storage.has_spans(self, spans: [Span]) -> Bool {
  every j, b in spans {
    @has_span(b) and every i in 0..j {
      spans[i].chunk != b.chunk or spans[i].end <= b.start or b.end <= spans[i].start
    }
  }
}

// Whether a span's rows are ready, and are the next for their mix.
internal spec fn Storage.has_room_for(self, span: Span) -> Bool {
  @is_packed_except(span.chunk)
    and @chunks[span.chunk].handles.size == span.start
    and span.start < span.end <= @chunks[span.chunk].ready_rows
}

// Whether the values in these spans have been relinked once, and no others have changed.
internal spec fn Storage.has_relinked(
  self,
  before: Storage,
  pool: Pool,
  spans: [Span],
  copies: Copies,
) -> Bool {
  every at: Location {
    every component: Component {
      (now, earlier) = (@cell(at, component), before.cell(at, component))
      if covers(spans, at) {
        is_relinked_cell(now, earlier, pool.link_offsets(component), copies)
      } else {
        now == earlier
      }
    }
  }
}

part of rows

// `after` and `sent` are a plain version of `discard` and `transfer`, which copies whole cells.

// A chunk's bytes once the hole has been filled in some arrays.
spec fn Fill.after(self, strips: [Strip], chunk: Int) -> [u8] {
  decreases strips.size
  claim if 0 <= chunk < @chunks.size and chunk != @hole.chunk and chunk != @last.chunk {
    result == @chunks[chunk].bytes
  }

  if not (0 <= chunk < @chunks.size) { return [] }
  strip = strips.last() else return @chunks[chunk].bytes
  earlier = strips[..strips.size - 1]
  bytes = @after(earlier, chunk)
  filler = cell_of(@after(earlier, @last.chunk), strip, @last.row)
  filled = if chunk == @hole.chunk and @hole != @last {
    with_cell(bytes, strip, @hole.row, filler)
  } else {
    bytes
  }

  if chunk == @last.chunk {
    with_cell(filled, strip, @last.row, zeros(strip.stride))
  } else {
    filled
  }
}

// The bytes of the chunk that the hole's values are sent to.
spec fn Fill.sent(self, transfers: [Transfer], to: Location) -> [u8] {
  decreases transfers.size

  array = transfers.last() else return @after([], to.chunk)
  earlier = transfers[..transfers.size - 1]
  value = cell_of(@after(sources(earlier), @hole.chunk), array.from, @hole.row)
  with_cell(@sent(earlier, to), array.to(), to.row, value)
}

spec fn sources(transfers: [Transfer]) -> [Strip] { transfers.map(array => array.from) }

// Each array is filled without touching the others, so their order doesn't matter.
proof fn Fill.fills_each_array(self, strips: [Strip], chunk: u32) {
  spec layout = @chunks[@hole.chunk].layout.value

  require @is_sound(), chunk == @hole.chunk or chunk == @last.chunk
  require layout.has_strips(strips)
  decreases strips.size

  claim @after(strips, chunk).size == layout.byte_count()
  claim every strip: Strip {
    every row: Size {
      if layout.has_cell(strip, row) {
        cell_of(@after(strips, chunk), strip, row)
          == if strips.has(strip) and chunk == @last.chunk and row == @last.row {
            zeros(strip.stride)
          } else if strips.has(strip) and chunk == @hole.chunk and row == @hole.row {
            cell_of(@chunks[@last.chunk].bytes, strip, @last.row)
          } else {
            cell_of(@chunks[chunk].bytes, strip, row)
          }
      }
    }
  }

  if strips.last() is some(newest) {
    earlier = strips[..strips.size - 1]
    layout.strips_are_apart(newest, newest)
    @fills_each_array(earlier, chunk)
    @fills_each_array(earlier, @last.chunk)
    bytes = @after(earlier, chunk)
    filler = cell_of(@after(earlier, @last.chunk), newest, @last.row)
    one_cell_changes(layout, bytes, newest, @hole.row, filler)
    filled = if chunk == @hole.chunk and @hole != @last {
      with_cell(bytes, newest, @hole.row, filler)
    } else {
      bytes
    }

    one_cell_changes(layout, filled, newest, @last.row, zeros(newest.stride))
  }
}

proof fn Fill.sends_each_array(self, transfers: [Transfer], to: Location) {
  spec target = @chunks[to.chunk].layout.value
  spec from = @chunks[@hole.chunk].layout.value

  require @is_sound(), @has_row(to), @chunks[to.chunk].is_sound()
  require from.has_strips(sources(transfers)), target.has_strips(transfers.map(array => array.to()))
  decreases transfers.size

  claim @sent(transfers, to).size == target.byte_count()
  claim every array in transfers {
    cell_of(@sent(transfers, to), array.to(), to.row)
      == cell_of(@chunks[@hole.chunk].bytes, array.from, @hole.row)
  }

  claim every strip: Strip {
    every row: Size {
      if target.has_cell(strip, row) and row != to.row {
        cell_of(@sent(transfers, to), strip, row) == cell_of(@chunks[to.chunk].bytes, strip, row)
      }
    }
  }

  if transfers.last() is some(newest) {
    earlier = transfers[..transfers.size - 1]
    prove from.has_strip(newest.from) and not sources(earlier).has(newest.from)
    prove target.has_strip(newest.to())
    prove every array in earlier { target.has_strip(array.to()) and array.to() != newest.to() }
    from.strips_are_apart(newest.from, newest.from)
    target.strips_are_apart(newest.to(), newest.to())
    @sends_each_array(earlier, to)
    value = cell_of(@chunks[@hole.chunk].bytes, newest.from, @hole.row)
    prove cell_of(@after(sources(earlier), @hole.chunk), newest.from, @hole.row) == value by {
      @fills_each_array(sources(earlier), @hole.chunk)
    }

    cell_is_inside(from, @chunks[@hole.chunk].bytes, newest.from, @hole.row)
    one_cell_changes(target, @sent(earlier, to), newest.to(), to.row, value)
  }
}

proof fn Fill.drops_a_row(self, now: [Chunk]) {
  spec layout = @chunks[@hole.chunk].layout.value

  require @is_sound(), differ_only_in_bytes(now, @chunks)
  require every number, chunk in now { chunk.bytes == @after(layout.strips, number) }

  claim @is_done(now)

  layout.strips_match_components()
  @fills_each_array(layout.strips, @hole.chunk)
  @fills_each_array(layout.strips, @last.chunk)
}

proof fn Fill.moves_a_row(self, route: Route, to: Location, midway: [Chunk], now: [Chunk]) {
  spec rest = Fill { ..self, chunks: midway }

  require @is_sound(), @can_send(route, to)
  require differ_only_in_bytes(midway, @chunks), differ_only_in_bytes(now, midway)
  require every number, chunk in midway {
    chunk.bytes
      == if number == to.chunk {
        @sent(route.kept, to)
      } else {
        @after(sources(route.kept), number)
      }
  }

  require every number, chunk in now { chunk.bytes == rest.after(route.dropped, number) }

  claim @has_sent(now, to)

  from = @chunks[@hole.chunk].layout.value
  target = @chunks[to.chunk].layout.value
  unfold route.suits(from, target)
  from.plan_is_right(target)
  prove every at: Location {
    every component: Component {
      if at.chunk == @hole.chunk or at.chunk == @last.chunk {
        cell_at(now, at, component) == @cell_after(at, component)
      }
    }
  } by {
    from.strips_match_components()
    @fills_each_array(sources(route.kept), at.chunk)
    @fills_each_array(sources(route.kept), @last.chunk)
    rest.fills_each_array(route.dropped, at.chunk)
  }

  target.strips_match_components()
  @sends_each_array(route.kept, to)
  prove now[to.chunk].bytes == @sent(route.kept, to)
}

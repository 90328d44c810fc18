// Moves the bytes of an object that leaves a mix, and of that mix's last object, which fills the
// hole. The row that the last object gives up is left as zeros, ready for the next one.

part proofs/rows

import ./cells { cell_is_inside, cell_of, one_cell_changes, with_cell, zeros }
import ./chunk { Chunk, cell_at, differ_only_in_bytes }
import ./directory { Location }
import ./layout { Component, Layout, Strip, Transfer }
import ./routes { Route }
import ./values { shift, shift_both }

// Sends an object's remaining values to `to`, and fills its hole.
internal inline fn move(
  edit chunks: [Chunk],
  route: Route,
  to: Location,
  hole: Location,
  last: Location,
) {
  spec fill = Fill { chunks: old chunks, hole, last }

  claim differ_only_in_bytes(chunks, old chunks)
  claim if fill.is_sound() and fill.can_send(route, to) { fill.has_sent(chunks, to) }

  transfer(edit chunks, route.kept, to, hole, last)
  spec midway = chunks
  if not route.dropped.is_empty() { discard(edit chunks, route.dropped, hole, last) }
  proof if fill.is_sound() and fill.can_send(route, to) {
    fill.moves_a_row(route, to, midway, chunks)
  }
}

// Drops an object's values, and fills its hole.
internal inline fn remove(edit chunks: [Chunk], layout: Layout, hole: Location, last: Location) {
  spec fill = Fill { chunks: old chunks, hole, last }

  claim differ_only_in_bytes(chunks, old chunks)
  claim if fill.is_sound() and layout == fill.chunks[hole.chunk].layout.value {
    fill.is_done(chunks)
  }

  discard(edit chunks, layout.strips, hole, last)
  proof if fill.is_sound() and layout == fill.chunks[hole.chunk].layout.value {
    fill.drops_a_row(chunks)
  }
}

// Fills the hole in each array that both mixes have, and sends what was there to `to`.
inline fn transfer(
  edit chunks: [Chunk],
  transfers: [Transfer],
  to: Location,
  hole: Location,
  last: Location,
) {
  spec fill = Fill { chunks: old chunks, hole, last }

  claim differ_only_in_bytes(chunks, old chunks)
  claim every number, chunk in chunks {
    chunk.bytes
      == if number == to.chunk {
        fill.sent(transfers, to)
      } else {
        fill.after(sources(transfers), number)
      }
  }

  if hole.chunk != last.chunk {
    chunks.edit_three(to.chunk, hole.chunk, last.chunk, (target, source, tail) => {
      edit to_bytes = target.bytes[..]
      edit bytes = source.bytes[..]
      edit last_bytes = tail.bytes[..]
      for at, array in transfers {
        invariant to_bytes == fill.sent(transfers[..at], to)
        invariant bytes == fill.after(sources(transfers[..at]), hole.chunk)
        invariant last_bytes == fill.after(sources(transfers[..at]), last.chunk)

        shift_both(
          edit cell(edit to_bytes, array.to(), to.row),
          edit cell(edit bytes, array.from, hole.row),
          edit cell(edit last_bytes, array.from, last.row),
        )
      }
    })
  } else {
    chunks.edit_two(to.chunk, hole.chunk, (target, source) => {
      edit to_bytes = target.bytes[..]
      edit bytes = source.bytes[..]
      for at, array in transfers {
        invariant to_bytes == fill.sent(transfers[..at], to)
        invariant bytes == fill.after(sources(transfers[..at]), hole.chunk)

        edit value = cell(edit to_bytes, array.to(), to.row)
        if hole.row == last.row {
          shift(edit value, edit cell(edit bytes, array.from, hole.row))
        } else {
          two_cells(edit bytes, array.from, hole.row, last.row, (in_hole, in_last) => {
            shift_both(edit value, edit in_hole, edit in_last)
          })
        }
      }
    })
  }
}

// Fills the hole in some arrays, and drops what was there.
inline fn discard(edit chunks: [Chunk], strips: [Strip], hole: Location, last: Location) {
  spec fill = Fill { chunks: old chunks, hole, last }

  claim differ_only_in_bytes(chunks, old chunks)
  claim every number, chunk in chunks { chunk.bytes == fill.after(strips, number) }

  if hole.chunk != last.chunk {
    chunks.edit_two(hole.chunk, last.chunk, (source, tail) => {
      edit bytes = source.bytes[..]
      edit last_bytes = tail.bytes[..]
      for at, strip in strips {
        invariant bytes == fill.after(strips[..at], hole.chunk)
        invariant last_bytes == fill.after(strips[..at], last.chunk)

        shift(edit cell(edit bytes, strip, hole.row), edit cell(edit last_bytes, strip, last.row))
      }
    })
  } else {
    edit bytes = chunks[hole.chunk].bytes[..]
    for at, strip in strips {
      invariant bytes == fill.after(strips[..at], hole.chunk)

      if hole.row == last.row {
        cell(edit bytes, strip, hole.row).fill(0)
      } else {
        two_cells(
          edit bytes,
          strip,
          hole.row,
          last.row,
          (in_hole, in_last) => shift(edit in_hole, edit in_last),
        )
      }
    }
  }
}

// One value in a chunk, with its padding.
inline fn cell(bytes: [u8], strip: Strip, row: u32) -> edit [u8] {
  start = strip.start_of(row)
  bytes[start..start + strip.stride]
}

// Lends two values of one array. The first row has to be the earlier.
inline fn two_cells(
  edit bytes: [u8],
  strip: Strip,
  first: u32,
  second: u32,
  visit: fn(edit [u8], edit [u8]),
) {
  bytes.edit_split(strip.start_of(second), (front, back) => {
    visit(edit cell(edit front, strip, first), edit back[..strip.stride])
  })
}

// The chunks as they are before `last` fills a hole.
internal spec data Fill { chunks: List<Chunk>, hole: Location, last: Location }

spec fn Fill.has_row(self, at: Location) -> Bool {
  at.chunk < @chunks.size
    and @chunks[at.chunk].is_in_use()
    and at.row < @chunks[at.chunk].ready_rows
}

internal spec fn Fill.is_sound(self) -> Bool {
  @has_row(@hole)
    and @has_row(@last)
    and @chunks[@hole.chunk].is_sound()
    and @chunks[@last.chunk].is_sound()
    and @chunks[@hole.chunk].layout.value == @chunks[@last.chunk].layout.value
}

// Whether the route was planned for these two layouts.
internal spec fn Fill.can_send(self, route: Route, to: Location) -> Bool {
  if not (@has_row(to) and @has_row(@hole)) { return false }
  from = @chunks[@hole.chunk].layout.value
  target = @chunks[to.chunk].layout.value
  @chunks[to.chunk].is_sound()
    and to.chunk != @hole.chunk
    and to.chunk != @last.chunk
    and route.suits(from, target)
}

// The last row's values are now in the hole, and zeros are in their place. No others have changed.
internal spec fn Fill.cell_after(self, at: Location, component: Component) -> [u8]? {
  cell = try cell_at(@chunks, if at == @hole { @last } else { at }, component)
  if at == @last { zeros(component.stride) } else { cell }
}

internal spec fn Fill.is_done(self, now: [Chunk]) -> Bool {
  every at: Location {
    every component: Component { cell_at(now, at, component) == @cell_after(at, component) }
  }
}

// The same, except that `to` has the hole's old value for each component that both have.
internal spec fn Fill.has_sent(self, now: [Chunk], to: Location) -> Bool {
  every at: Location {
    every component: Component {
      cell = cell_at(now, at, component)
      if at != to {
        cell == @cell_after(at, component)
      } else {
        cell is none
          or cell_at(@chunks, @hole, component) is none
          or cell == cell_at(@chunks, @hole, component)
      }
    }
  }
}

// Moves the bytes of an object that leaves a mix, and of that mix's last object, which fills the
// hole. The row that the last object gives up is left as zeros, ready for the next one.

import ./cells { cell_of, with_cell, zeros }
import ./chunk { Chunk, differ_only_in_bytes }
import ./directory { Location }
import ./layout { Strip, Transfer }
import ./values { shift, shift_both }

// Fills the hole in each array that both mixes have, and sends what was there to `to`.
internal inline fn transfer(
  edit chunks: [Chunk],
  transfers: [Transfer],
  to: Location,
  hole: Location,
  last: Location,
) {
  spec fill = Fill { chunks: old chunks, hole, last }

  claim differ_only_in_bytes(chunks, old chunks)
  claim every number, chunk in chunks {
    chunk.bytes
      == if number == to.chunk {
        fill.sent(transfers, to)
      } else {
        fill.after(sources(transfers), number)
      }
  }

  if hole.chunk != last.chunk {
    chunks.edit_three(to.chunk, hole.chunk, last.chunk, (target, source, tail) => {
      edit to_bytes = target.bytes[..]
      edit bytes = source.bytes[..]
      edit last_bytes = tail.bytes[..]
      for at, array in transfers {
        invariant to_bytes == fill.sent(transfers[..at], to)
        invariant bytes == fill.after(sources(transfers[..at]), hole.chunk)
        invariant last_bytes == fill.after(sources(transfers[..at]), last.chunk)

        shift_both(
          edit cell(edit to_bytes, array.to(), to.row),
          edit cell(edit bytes, array.from, hole.row),
          edit cell(edit last_bytes, array.from, last.row),
        )
      }
    })
  } else {
    chunks.edit_two(to.chunk, hole.chunk, (target, source) => {
      edit to_bytes = target.bytes[..]
      edit bytes = source.bytes[..]
      for at, array in transfers {
        invariant to_bytes == fill.sent(transfers[..at], to)
        invariant bytes == fill.after(sources(transfers[..at]), hole.chunk)

        edit value = cell(edit to_bytes, array.to(), to.row)
        if hole.row == last.row {
          shift(edit value, edit cell(edit bytes, array.from, hole.row))
        } else {
          two_cells(edit bytes, array.from, hole.row, last.row, (in_hole, in_last) => {
            shift_both(edit value, edit in_hole, edit in_last)
          })
        }
      }
    })
  }
}

// Fills the hole in some arrays, and drops what was there.
internal inline fn discard(edit chunks: [Chunk], strips: [Strip], hole: Location, last: Location) {
  spec fill = Fill { chunks: old chunks, hole, last }

  claim differ_only_in_bytes(chunks, old chunks)
  claim every number, chunk in chunks { chunk.bytes == fill.after(strips, number) }

  if hole.chunk != last.chunk {
    chunks.edit_two(hole.chunk, last.chunk, (source, tail) => {
      edit bytes = source.bytes[..]
      edit last_bytes = tail.bytes[..]
      for at, strip in strips {
        invariant bytes == fill.after(strips[..at], hole.chunk)
        invariant last_bytes == fill.after(strips[..at], last.chunk)

        shift(edit cell(edit bytes, strip, hole.row), edit cell(edit last_bytes, strip, last.row))
      }
    })
  } else {
    edit bytes = chunks[hole.chunk].bytes[..]
    for at, strip in strips {
      invariant bytes == fill.after(strips[..at], hole.chunk)

      if hole.row == last.row {
        cell(edit bytes, strip, hole.row).fill(0)
      } else {
        two_cells(
          edit bytes,
          strip,
          hole.row,
          last.row,
          (in_hole, in_last) => shift(edit in_hole, edit in_last),
        )
      }
    }
  }
}

// One value in a chunk, with its padding.
inline fn cell(bytes: [u8], strip: Strip, row: u32) -> edit [u8] {
  start = strip.start_of(row)
  bytes[start..start + strip.stride]
}

// Lends two values of one array. The first row has to be the earlier.
inline fn two_cells(
  edit bytes: [u8],
  strip: Strip,
  first: u32,
  second: u32,
  visit: fn(edit [u8], edit [u8]),
) {
  bytes.edit_split(strip.start_of(second), (front, back) => {
    visit(edit cell(edit front, strip, first), edit back[..strip.stride])
  })
}

// A plain version of the code above, which starts from these chunks and copies whole cells.
internal spec data Fill { chunks: List<Chunk>, hole: Location, last: Location }

// A chunk's bytes once the hole has been filled in some arrays.
internal spec fn Fill.after(self, strips: [Strip], chunk: Int) -> [u8] {
  decreases strips.size

  if not (0 <= chunk < @chunks.size) { return [] }
  strip = strips.last() else return @chunks[chunk].bytes
  earlier = strips[..strips.size - 1]
  bytes = @after(earlier, chunk)
  filler = cell_of(@after(earlier, @last.chunk), strip, @last.row)
  filled = if chunk == @hole.chunk and @hole != @last {
    with_cell(bytes, strip, @hole.row, filler)
  } else {
    bytes
  }

  if chunk == @last.chunk {
    with_cell(filled, strip, @last.row, zeros(strip.stride))
  } else {
    filled
  }
}

// The bytes of the chunk that the hole's values are sent to.
internal spec fn Fill.sent(self, transfers: [Transfer], to: Location) -> [u8] {
  decreases transfers.size

  array = transfers.last() else return @after([], to.chunk)
  earlier = transfers[..transfers.size - 1]
  value = cell_of(@after(sources(earlier), @hole.chunk), array.from, @hole.row)
  with_cell(@sent(earlier, to), array.to(), to.row, value)
}

internal spec fn sources(transfers: [Transfer]) -> [Strip] { transfers.map(array => array.from) }

// Words for proofs about bytes. A cell is one row's value in one array, with its padding.

import ./layout { Layout, Strip }

spec fn is_inside(bytes: [u8], strip: Strip, row: Int) -> Bool {
  0 <= row and strip.offset + row * strip.stride + strip.stride <= bytes.size
}

// It's empty if the cell isn't inside these bytes.
internal spec fn cell_of(bytes: [u8], strip: Strip, row: Int) -> [u8] {
  opaque

  claim result.size == 0 or result.size == strip.stride

  start = strip.offset + row * strip.stride
  if is_inside(bytes, strip, row) { bytes[start..start + strip.stride] } else { [] }
}

// The bytes once a cell has been overwritten.
internal spec fn with_cell(bytes: [u8], strip: Strip, row: Int, value: [u8]) -> [u8] {
  opaque

  claim result.size == bytes.size

  start = strip.offset + row * strip.stride
  if is_inside(bytes, strip, row) and value.size == strip.stride {
    bytes[..start] + value + bytes[start + strip.stride..]
  } else {
    bytes
  }
}

internal spec fn zeros(count: Size) -> [u8] { repeated_byte(0, count) }

// Whether only some rows of one array have changed.
internal spec fn is_same_outside(
  now: [u8],
  before: [u8],
  strip: Strip,
  from: Int,
  to: Int,
) -> Bool {
  now.size == before.size and every i in 0..now.size {
    strip.offset + from * strip.stride <= i < strip.offset + to * strip.stride
      or now[i] == before[i]
  }
}

// Every cell of a layout is inside the chunk.
internal proof fn cell_is_inside(layout: Layout, bytes: [u8], strip: Strip, row: Int) {
  spec start = strip.offset + row * strip.stride

  require layout.has_cell(strip, row), bytes.size == layout.byte_count()

  claim 0 <= start
    and start + strip.stride <= bytes.size
    and cell_of(bytes, strip, row) == bytes[start..start + strip.stride]
}

// No two cells of a layout share a byte.
internal proof fn other_cells_stay(
  layout: Layout,
  now: [u8],
  before: [u8],
  changed: Strip,
  from: Int,
  to: Int,
) {
  require layout.has_strip(changed), 0 <= from, to <= (layout.capacity else 0)
  require is_same_outside(now, before, changed, from, to)
  claim every strip: Strip {
    every row: Size {
      if layout.has_cell(strip, row) and not (strip == changed and from <= row < to) {
        cell_of(now, strip, row) == cell_of(before, strip, row)
      }
    }
  } by {
    layout.strips_are_apart(strip, changed)
  }
}

internal proof fn one_cell_changes(
  layout: Layout,
  bytes: [u8],
  changed: Strip,
  at: Size,
  value: [u8],
) {
  spec now = with_cell(bytes, changed, at, value)

  require layout.has_cell(changed, at),
    bytes.size == layout.byte_count(),
    value.size == changed.stride

  claim every strip: Strip {
    every row: Size {
      if layout.has_cell(strip, row) {
        cell_of(now, strip, row)
          == if strip == changed and row == at { value } else { cell_of(bytes, strip, row) }
      }
    }
  }

  // The other cells share no byte with this one.
  other_cells_stay(layout, now, bytes, changed, at, at + 1)
}

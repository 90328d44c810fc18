// Words for proofs about bytes. A cell is one row's value in one array, with its padding.

import ./layout { Layout, Strip }

spec fn is_inside(bytes: [u8], strip: Strip, row: Int) -> Bool {
  0 <= row and strip.offset + row * strip.stride + strip.stride <= bytes.size
}

// It's empty if the cell isn't inside these bytes.
internal spec fn cell_of(bytes: [u8], strip: Strip, row: Int) -> [u8] {
  opaque
  start = strip.offset + row * strip.stride
  if is_inside(bytes, strip, row) { bytes[start..start + strip.stride] } else { [] }
}

// The bytes once a cell has been overwritten.
internal spec fn with_cell(bytes: [u8], strip: Strip, row: Int, value: [u8]) -> [u8] {
  opaque

  claim result.size == bytes.size

  start = strip.offset + row * strip.stride
  if is_inside(bytes, strip, row) and value.size == strip.stride {
    bytes[..start] + value + bytes[start + strip.stride..]
  } else {
    bytes
  }
}

internal spec fn zeros(count: Size) -> [u8] { repeated_byte(0, count) }

// Moves the bytes of single values. Most are so short that choosing how to copy them costs more
// than the copy, so each function here chooses once for all that it does.

// Moves `from` to `to`, and leaves zeros behind.
internal inline fn shift(edit to: [u8], edit from: [u8]) {
  require to.size == from.size
  claim to == old from and from == repeated_byte(0, from.size)

  for_each_piece(from.size, (start, end, width) => {
    invariant every i in 0..from.size {
      if i < start { to[i] == (old from)[i] and from[i] == 0 } else { from[i] == (old from)[i] }
    }

    copy_ends(edit to[start..end], from[start..end], width)
    zero_ends(edit from[start..end], width)
  })
}

// Moves `middle` to `to` and `from` to `middle`, and leaves zeros behind.
internal inline fn shift_both(edit to: [u8], edit middle: [u8], edit from: [u8]) {
  require to.size == from.size, middle.size == from.size
  claim to == old middle and middle == old from and from == repeated_byte(0, from.size)

  for_each_piece(from.size, (start, end, width) => {
    invariant every i in 0..from.size {
      if i < start {
        to[i] == (old middle)[i] and middle[i] == (old from)[i] and from[i] == 0
      } else {
        middle[i] == (old middle)[i] and from[i] == (old from)[i]
      }
    }

    copy_ends(edit to[start..end], middle[start..end], width)
    copy_ends(edit middle[start..end], from[start..end], width)
    zero_ends(edit from[start..end], width)
  })
}

// Cuts a value into pieces, each of which is covered by its first and last `width` bytes. The
// widths are literals, so that a copy of one becomes a load and a store once it's inlined.
inline fn for_each_piece(size: Size, visit: fn(Int, Int, Size)) {
  if size <= 16 {
    if size >= 8 {
      visit(0, size, 8)
    } else if size >= 4 {
      visit(0, size, 4)
    } else if size >= 2 {
      visit(0, size, 2)
    } else if size == 1 {
      visit(0, 1, 1)
    }
  } else if size <= 32 {
    visit(0, size, 16)
  } else {
    var start: Size = 0
    while size - start > 64 {
      visit(start, start + 32, 16)
      start += 32
    }

    visit(start, size, 32)
  }
}

inline fn copy_ends(edit to: [u8], from: [u8], width: Size) {
  claim if to.size == from.size and from.size <= 2 * width { to == from }

  back = from.size - width
  to[..width].copy_from(from[..width])
  to[back..][..width].copy_from(from[back..][..width])
}

inline fn zero_ends(edit bytes: [u8], width: Size) {
  claim if bytes.size <= 2 * width {
    every byte in bytes { byte == 0 }
  }

  back = bytes.size - width
  bytes[..width].fill(0)
  bytes[back..][..width].fill(0)
}

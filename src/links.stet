// A link is 8 bytes of a value that hold a handle's bytes. Only copies and restores look at them.

import ./copies { Copies }
import ./directory { Handle }
import ./problem { Problem }

const link_size = 8

// Where a component's links start in each of its values.
internal type Links { internal readonly offsets: List<Int> }
  claim are_apart(@offsets)

// The offsets may be in any order.
internal fn Links.new(offsets: [Int], value_size: Size) -> Links fails Problem {
  claim succeeds == are_valid_links(offsets, value_size)
  claim if succeeds {
    every offset: Int { result.offsets.has(offset) == offsets.has(offset) }
  }

  sorted = offsets.sorted()
  var end = 0
  for at, offset in sorted {
    invariant every j in 0..at {
      0 <= sorted[j]
        and sorted[j] + 8 <= min(end, value_size)
        and every i in 0..j { sorted[i] + 8 <= sorted[j] }
    }

    if offset < end or offset > value_size - link_size { fail :bad_link(offset) }
    end = offset + link_size
  }

  Links { offsets: sorted }
}

// Makes each link that names a copied object name its copy.
internal inline fn Links.redirect(self, edit value: [u8], copies: Copies) {
  claim is_relinked(value, old value, @offsets, copies)

  for at, offset in @offsets {
    invariant is_relinked(value, old value, @offsets[..at], copies)

    prove if 0 <= offset and offset + 8 <= value.size {
      value[offset..offset + 8] == (old value)[offset..offset + 8]
    }

    edit link = value[offset..offset + link_size]
    if Handle.from_bytes(link) is some(object) and copies.get(object) is some(duplicate) {
      link.copy_from(duplicate.to_bytes())
    }
  }
}

// Whether each link is wholly inside a value, and shares no byte with another.
internal spec fn are_valid_links(offsets: [Int], value_size: Int) -> Bool {
  are_apart(offsets) and every offset in offsets { 0 <= offset and offset + 8 <= value_size }
}

spec fn are_apart(offsets: [Int]) -> Bool {
  every j, b in offsets {
    every i, a in offsets { i == j or a + 8 <= b or b + 8 <= a }
  }
}

// Whether a value has the bytes that it had, except that its links have been redirected.
internal spec fn is_relinked(now: [u8], before: [u8], offsets: [Int], copies: Copies) -> Bool {
  opaque
  now.size == before.size
    and (every at in offsets {
      0 <= at and at + 8 <= now.size and is_redirected(now[at..at + 8], before[at..at + 8], copies)
    })
    and every i in 0..now.size {
      now[i] == before[i] or any at in offsets { at <= i < at + 8 }
    }
}

// The same, for a value that an object may not have.
internal spec fn is_relinked_cell(
  now: [u8]?,
  before: [u8]?,
  offsets: [Int],
  copies: Copies,
) -> Bool {
  if before is some(original) {
    now is some(cell) and is_relinked(cell, original, offsets, copies)
  } else {
    now is none
  }
}

// Whether a link names the copy of the object that it named, or is the same if there's no such
// copy.
spec fn is_redirected(now: [u8], before: [u8], copies: Copies) -> Bool {
  opaque
  now.size == 8
    and before.size == 8
    and if Handle.from_bytes(before) is some(object) and copies.copy_of(object) is some(duplicate) {
      Handle.from_bytes(now) == duplicate
    } else {
      now == before
    }
}

// A link is 8 bytes of a value that hold a handle's bytes. Only copying looks at links.

import ./copies { Copies }
import ./directory { Handle }
import ./problem { Problem }

const link_size = 8

// Where a component's links start in each of its values.
internal type Links { internal readonly offsets: List<Int> }
  claim are_apart(@offsets)

// The offsets may be in any order.
internal fn Links.new(offsets: [Int], value_size: Size) -> Links fails Problem {
  claim succeeds == are_valid_links(offsets, value_size)
  claim if succeeds {
    every offset: Int { result.offsets.has(offset) == offsets.has(offset) }
  }

  sorted = offsets.sorted()
  var end = 0
  for offset in sorted {
    if offset < end or offset > value_size - link_size { fail :bad_link(offset) }
    end = offset + link_size
  }

  Links { offsets: sorted }
}

// Makes each link that names a copied object name its copy.
internal inline fn Links.redirect(self, edit value: [u8], copies: Copies) {
  for offset in @offsets {
    edit link = value[offset..offset + link_size]
    if Handle.from_bytes(link) is some(object) and copies.get(object) is some(duplicate) {
      link.copy_from(duplicate.to_bytes())
    }
  }
}

// Whether each link is wholly inside a value, and shares no byte with another.
internal spec fn are_valid_links(offsets: [Int], value_size: Int) -> Bool {
  are_apart(offsets) and every offset in offsets { 0 <= offset and offset + 8 <= value_size }
}

spec fn are_apart(offsets: [Int]) -> Bool {
  every j, b in offsets {
    every i, a in offsets { i == j or a + 8 <= b or b + 8 <= a }
  }
}

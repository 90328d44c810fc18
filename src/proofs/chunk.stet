part of chunk

spec fn are_zeroed(
  now: [u8],
  before: [u8],
  layout: Layout,
  strips: [Strip],
  start: Int,
  end: Int,
) -> Bool {
  every strip: Strip {
    every row: Size {
      if layout.has_cell(strip, row) {
        cell_of(now, strip, row)
          == if strips.has(strip) and start <= row < end {
            zeros(strip.stride)
          } else {
            cell_of(before, strip, row)
          }
      }
    }
  }
}

spec fn are_copied(
  now: [u8],
  before: [u8],
  source: [u8],
  layout: Layout,
  strips: [Strip],
  to: Int,
  from: Int,
  count: Int,
) -> Bool {
  every strip: Strip {
    every row: Size {
      if layout.has_cell(strip, row) {
        cell_of(now, strip, row)
          == if strips.has(strip) and to <= row < to + count {
            cell_of(source, strip, from + row - to)
          } else {
            cell_of(before, strip, row)
          }
      }
    }
  }
}

internal proof fn Chunk.cell_is_in_place(self, row: Size, component: Component) {
  require @is_sound()
  claim @is_in_place(row, component)

  layout = @layout.value
  layout.array_is_in_place(component)
}

// A write to some rows of one component changes no other value.
internal proof fn Chunk.other_values_stay(
  self,
  before: Chunk,
  changed: Component,
  from: Int,
  to: Int,
) {
  require before.is_sound(), identical(self, Chunk { ..before, bytes: @bytes })
  require @layout.value.holds(changed), 0 <= from, to <= @capacity
  require is_same_outside(@bytes, before.bytes, @layout.value.strip_of(changed), from, to)
  claim every row: Size {
    every component: Component {
      (component == changed and from <= row < to)
        or @cell(row, component) == before.cell(row, component)
    }
  } by {
    @layout.value.components_are_apart(component, changed)
  }

  layout = @layout.value
  layout.strips_match_components()
  if changed.stride > 0 {
    other_cells_stay(layout, @bytes, before.bytes, layout.strip_of(changed), from, to)
  }
}

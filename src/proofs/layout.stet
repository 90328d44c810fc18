part of layout

// A component's lookup finds its own array, and finds nothing if it has none.
internal proof fn Layout.lookup_is_right(self, component: Component) {
  claim every column in @columns {
    if column.component == component { @column(component) == column }
  }

  claim @has(component) == @holds(component)
}

internal proof fn Layout.lists_its_components(self) {
  spec components = @columns.map(column => column.component)

  claim have_distinct_ids(components) and @object_size() == bytes_per_object(components)
  claim every component: Component { @holds(component) == components.has(component) }
}

// Each component that has bytes has a strip of its own.
internal proof fn Layout.strips_match_components(self) {
  claim @has_strips(@strips) and every strip: Strip { @has_strip(strip) == @strips.has(strip) }
  claim every component: Component {
    if @holds(component) and component.stride > 0 {
      @has_bytes() and @has_strip(@strip_of(component))
    }
  }

  @picks_each_once(@columns, column => column.strip(), strip => strip)
}

proof fn Layout.columns_are_apart(self) {
  claim every j, column in @columns {
    if column.component.stride > 0 {
      @has_bytes() and every i in 0..j {
        @columns[i].component.stride == 0 or @columns[i].offset < column.offset
      }
    }
  }
}

internal proof fn Layout.components_are_apart(self, a: Component, b: Component) {
  claim if @holds(a) and @holds(b) and a != b and a.stride > 0 { @strip_of(a) != @strip_of(b) }
}

internal proof fn Layout.strips_are_apart(self, a: Strip, b: Strip) {
  spec rows = @capacity else 0

  require @has_strip(a), @has_strip(b)

  claim @has_bytes() and a.offset + rows * a.stride <= @byte_count()
  claim a == b or a.offset + rows * a.stride <= b.offset or b.offset + rows * b.stride <= a.offset
}

// A move's plan takes each array once, and sends it to the same component's array if there is one.
internal proof fn Layout.plan_is_right(self, target: Layout) {
  spec kept = @kept_in(target)
  spec dropped = @dropped_by(target)

  claim @has_strips(kept.map(array => array.from)) and @has_strips(dropped)
  claim target.has_strips(kept.map(array => array.to()))
  claim every component: Component {
    from = @strip_of(component)
    if @holds(component) and component.stride > 0 {
      kept.map(array => array.from).has(from) != dropped.has(from)
        and if target.holds(component) {
          kept.has(Transfer { from, to_offset: target.strip_of(component).offset })
        }
    }
  }

  @lists_its_components()
  @columns_are_apart()
  target.strips_match_components()

  prove every a: Component {
    every b: Component {
      if target.holds(a) and target.holds(b) and a != b and a.stride > 0 {
        target.strip_of(a) != target.strip_of(b)
      }
    }
  } by {
    // So no two of the kept arrays are sent to the same place.
    target.components_are_apart(a, b)
  }

  @picks_each_once(@columns, column => column.transfer_to(target), array => array.from)
  target.picks_each_once(@columns, column => column.transfer_to(target), array => array.to())
  @picks_each_once(@columns, column => column.left_out_of(target), strip => strip)
  prove dropped.map(strip => strip) == dropped
}

// If different columns lead to different strips, a list that's picked from them has no repeats.
proof fn Layout.picks_each_once<T: Exact>(
  self,
  columns: [Column],
  pick: fn(Column) -> T?,
  strip_of: fn(T) -> Strip,
) {
  spec strips = columns.filter_map(pick).map(strip_of)

  require every j, column in columns {
    if pick(column) is some(item) {
      @has_strip(strip_of(item)) and every i in 0..j {
        if pick(columns[i]) is some(earlier) { strip_of(earlier) != strip_of(item) }
      }
    }
  }

  claim every strip in strips {
    any column in columns { pick(column) is some(item) and strip_of(item) == strip }
  }

  claim every column in columns {
    if pick(column) is some(item) { strips.has(strip_of(item)) }
  }

  claim @has_strips(strips)

  if columns.size > 0 {
    @picks_each_once(columns[..columns.size - 1], pick, strip_of)
  }
}

internal proof fn Layout.array_is_in_place(self, component: Component) {
  spec offset = @strip_of(component).offset

  claim if @holds(component) {
    offset % component.alignment == 0
      and offset + (@capacity else 0) * component.stride <= @byte_count()
  }
}

proof fn Component.two_numbers_are_enough(self, other: Component) {
  claim if @identity() == other.identity() and @shape() == other.shape() { self == other }
}

proof fn Layout.signature_is_enough(self, other: Layout) {
  claim if @chunk_size == other.chunk_size and @signature == other.signature { self == other }

  if @chunk_size == other.chunk_size and @signature == other.signature {
    // The signature settles the components, they settle the offsets, and so the other fields.
    prove every i in 0..@columns.size { @columns[i].component == other.columns[i].component } by {
      @columns[i].component.two_numbers_are_enough(other.columns[i].component)
    }

    prove @columns.map(column => column.component) == other.columns.map(column => column.component)
    prove @capacity == other.capacity
    prove every i in 0..@columns.size { @columns[i] == other.columns[i] }
  }
}

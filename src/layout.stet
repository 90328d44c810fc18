// Works out how a chunk is carved into one array for each component of a mix.

part proofs/layout

import ./problem { Problem }

// A component's id is a u32.
const ids_per_pool = 1 << 32

pub type ChunkSize = Size where it >= 1
pub type Alignment = Int where it.is_power_of_two()

// What tells a pool from the others in its program.
pub type PoolNumber = Int where 0 <= it <= 1023

// A kind of data that an object can carry, such as its position. One of size 0 is a tag.
pub type Component {
  // Its pool's number. With the id, that takes one word.
  internal pool: u32,
  internal id: u32,
  pub readonly size: Size,
  pub readonly alignment: Alignment,
  // The distance from one value to the next in an array, which is the size plus any padding.
  pub readonly stride: Size,
}
  claim @stride % @alignment == 0 and @size <= @stride < @size + @alignment

pub Component is Equal

internal fn Component.new(
  pool: PoolNumber,
  id: u32,
  size: Int,
  alignment: Int,
  chunk_size: ChunkSize,
) -> Component fails Problem {
  claim succeeds
    == (0 <= size <= chunk_size
      and alignment.is_power_of_two()
      and size.round_up(alignment) <= chunk_size)
  claim if succeeds {
    result.pool == pool
      and result.id == id
      and result.size == size
      and result.alignment == alignment
  }

  if size < 0 { fail :negative_size(size) }
  if not alignment.is_power_of_two() { fail :bad_alignment(alignment) }

  // The size is tested first, so that rounding it up can't overflow.
  if size > chunk_size or size.round_up(alignment) > chunk_size {
    fail :too_large_for_chunk(chunk_size)
  }

  Component { pool: u32(pool), id, size, alignment, stride: size.round_up(alignment) }
}

fn Component.identity(self) -> u64 { u64(@pool) * ids_per_pool + @id }

// Its size and alignment in one number. An alignment's exponent is under 64.
fn Component.shape(self) -> u64 { u64(@size * 64 + u64(@alignment).trailing_zeros()) }

// One component's array, which starts `offset` bytes into each chunk of its mix.
internal data Column { component: Component, offset: Size }

internal fn Column.start_of(self, index: Size) -> Int { @offset + index * @component.stride }

// Where the first `count` values start and end.
internal fn Column.span_of(self, count: Size) -> (Int, Int) { (@offset, @start_of(count)) }

// A column that has bytes, cut down to what's needed to move them.
internal data Strip { offset: Size, stride: Size }

internal fn Strip.start_of(self, row: Size) -> Int { @offset + row * @stride }

fn Column.strip(self) -> Strip? {
  if @component.stride == 0 { none } else { Strip { offset: @offset, stride: @component.stride } }
}

// An array that two mixes both have, and where it starts in the second one's chunks.
internal data Transfer { from: Strip, to_offset: Size }

internal fn Transfer.to(self) -> Strip { Strip { ..@from, offset: @to_offset } }

// A pool keeps every layout for good, so these lists have no spare room.
internal type Layout {
  internal readonly columns: List<Column>,
  // The number of objects in a full chunk. It's none if they have no bytes, and so need no chunk.
  internal readonly capacity: Size?,
  internal readonly chunk_size: ChunkSize,
  // Each component's position in `columns`, by its id. The gaps hold zeros.
  positions: List<u32>,
  internal readonly strips: List<Strip>,
  // Each column's identity and shape. They settle all the rest, and are much quicker to compare.
  signature: List<u64>,
}
  claim @capacity == if @object_size() > 0 { some(@chunk_size / @object_size()) } else { none }
  claim @capacity != 0 and @object_size() <= @chunk_size
  claim @is_carved() and @is_indexed() and is_signature_of(@signature, @columns)
  claim have_no_gaps(@columns, @capacity else 0)

internal fn Layout.new(components: [Component], chunk_size: ChunkSize) -> Layout fails Problem {
  proved require have_distinct_ids(components)
  claim fails == (bytes_per_object(components) > chunk_size)
  claim if succeeds {
    is_permutation(result.columns.map(column => column.component), components)
  }

  claim if succeeds {
    result.chunk_size == chunk_size and result.object_size() == bytes_per_object(components)
  }

  claim if succeeds {
    every component: Component { result.holds(component) == components.has(component) }
  }

  // One more object wouldn't fit, however the arrays were arranged.
  claim if succeeds {
    if result.capacity is some(capacity) {
      capacity >= 1 and (capacity + 1) * bytes_per_object(components) > chunk_size
    } else {
      bytes_per_object(components) == 0
    }
  }

  claim if succeeds and result.capacity is some(capacity) {
    are_aligned(result.columns) and fit_apart(result.columns, capacity, chunk_size)
  }

  size = object_size(components, chunk_size)
  capacity: Size? = if size == 0 { none } else { chunk_size / size }
  strictest_first = components.sorted_by(component => -component.alignment)
  columns = end_to_end(strictest_first, capacity else 0)
  var strips = columns.filter_map(column => column.strip())
  strips.shrink_to_fit()
  Layout {
    columns,
    capacity,
    chunk_size,
    positions: positions_by_id(columns),
    strips,
    signature: signature_of(columns),
  }
}

// A quick `==`. A scene asks this on every create, destroy and move.
internal inline fn Layout.matches(self, other: Layout) -> Bool {
  claim result == (self == other)

  proof @signature_is_enough(other)
  @chunk_size == other.chunk_size and @signature == other.signature
}

internal fn Layout.has_bytes(self) -> Bool { @capacity is not none }

internal fn Layout.has(self, component: Component) -> Bool { @offset(component) is not none }

// The whole component has to match, since another pool's may have the same id, and even the same
// pool number but another stride.
internal fn Layout.offset(self, component: Component) -> Size? {
  claim (result is not none) == @holds(component)

  column = try @columns.get(try @positions.get(component.id))
  if column.component == component { column.offset } else { none }
}

internal fn Layout.column(self, component: Component) -> Column? {
  Column { component, offset: try @offset(component) }
}

// Divides the arrays into those that an object takes with it to another layout, and the rest.
internal fn Layout.plan_move(self, target: Layout) -> (List<Transfer>, List<Strip>) {
  claim result.0 == @kept_in(target) and result.1 == @dropped_by(target)

  var kept = List<Transfer>(), dropped = List<Strip>()
  kept.reserve_exact(@strips.size)
  for column in @columns {
    from = column.strip() else continue
    if target.offset(column.component) is some(to_offset) {
      kept.push(Transfer { from, to_offset })
    } else {
      dropped.push(from)
    }
  }

  (kept, dropped)
}

fn object_size(components: [Component], chunk_size: ChunkSize) -> Size fails Problem {
  claim fails == (bytes_per_object(components) > chunk_size)
  claim if succeeds { result == bytes_per_object(components) }

  var size = 0
  for component in components {
    size += component.stride
    if size > chunk_size { fail :too_large_for_chunk(chunk_size) }
  }

  size
}

// With the strictest alignment first, each array ends at a multiple of the next one's alignment.
// So there's no padding between them, and no other order could hold more objects.
fn end_to_end(components: [Component], capacity: Size) -> List<Column> {
  proved require every i in 1..components.size {
    components[i - 1].alignment >= components[i].alignment
  }

  claim result.map(column => column.component) == components
  claim are_aligned(result) and fit_apart(result, capacity, capacity * bytes_per_object(components))
  claim have_no_gaps(result, capacity)

  var columns = List<Column>(), offset = 0
  columns.reserve_exact(components.size)
  for at, component in components {
    invariant offset == capacity * bytes_per_object(components[..at])
    invariant if at < components.size { offset % components[at].alignment == 0 }
    invariant are_aligned(columns) and fit_apart(columns, capacity, offset)
    invariant have_no_gaps(columns, capacity) and offset == end_of(columns, capacity)

    columns.push(Column { component, offset })
    offset += capacity * component.stride
  }

  columns
}

fn positions_by_id(columns: [Column]) -> List<u32> {
  proved require have_distinct_ids(columns.map(column => column.component))
  claim is_index_of(result, columns)

  var positions = List<u32>()
  positions.reserve_exact(columns.map(column => Int(column.component.id) + 1).max() else 0)
  for at, column in columns {
    positions.grow_to(Int(column.component.id) + 1, 0)
    positions[column.component.id] = u32(at)
  }

  positions
}

fn signature_of(columns: [Column]) -> List<u64> {
  claim is_signature_of(result, columns)

  var numbers = List<u64>()
  numbers.reserve_exact(2 * columns.size)
  for at, column in columns {
    invariant numbers.size == 2 * at and every i in 0..at { lists_column(numbers, i, columns[i]) }

    component = column.component
    numbers.extend([component.identity(), component.shape()])
  }

  numbers
}

internal spec fn bytes_per_object(components: [Component]) -> Int {
  components.sum(component => component.stride)
}

spec fn are_aligned(columns: [Column]) -> Bool {
  every column in columns { column.offset % column.component.alignment == 0 }
}

// Whether arrays of `count` values all end within `size` bytes, each before any later one starts.
spec fn fit_apart(columns: [Column], count: Int, size: Int) -> Bool {
  every i, column in columns {
    end = column.offset + count * column.component.stride
    end <= size and every j in i + 1..columns.size { end <= columns[j].offset }
  }
}

// Whether each array of `count` values starts just where those before it end.
spec fn have_no_gaps(columns: [Column], count: Int) -> Bool {
  opaque
  every i, column in columns { column.offset == end_of(columns[..i], count) }
}

spec fn end_of(columns: [Column], count: Int) -> Int {
  count * bytes_per_object(columns.map(column => column.component))
}

internal spec fn have_distinct_ids(components: [Component]) -> Bool {
  every j in 0..components.size {
    every i in 0..j { components[i].id != components[j].id }
  }
}

// Whether `positions` has each column's position under its component's id, with zeros in between.
spec fn is_index_of(positions: [u32], columns: [Column]) -> Bool {
  (every at, column in columns {
    positions.get(column.component.id) is some(found) and found == at
  })
    and every id, at in positions {
      (at == 0 and id < positions.size - 1)
        or (at < columns.size and columns[at].component.id == id)
    }
}

spec fn is_signature_of(numbers: [u64], columns: [Column]) -> Bool {
  opaque
  numbers.size == 2 * columns.size
    and every i, column in columns { lists_column(numbers, i, column) }
}

spec fn lists_column(numbers: [u64], at: Size, column: Column) -> Bool {
  numbers.get(2 * at) == column.component.identity()
    and numbers.get(2 * at + 1) == column.component.shape()
}

spec fn Layout.is_indexed(self) -> Bool {
  opaque
  have_distinct_ids(@columns.map(column => column.component)) and is_index_of(@positions, @columns)
}

spec fn Layout.is_carved(self) -> Bool {
  opaque
  are_aligned(@columns)
    and fit_apart(@columns, @capacity else 0, @byte_count())
    and @strips == @columns.filter_map(column => column.strip())
}

internal spec fn Layout.byte_count(self) -> Int {
  if @has_bytes() { @chunk_size } else { 0 }
}

internal spec fn Layout.object_size(self) -> Int {
  opaque

  claim result >= 0

  bytes_per_object(@columns.map(column => column.component))
}

// What `has` returns, without the index.
internal spec fn Layout.holds(self, component: Component) -> Bool {
  opaque
  any column in @columns { column.component == component }
}

internal spec fn Layout.kept_in(self, target: Layout) -> [Transfer] {
  opaque
  @columns.filter_map(column => column.transfer_to(target))
}

internal spec fn Layout.dropped_by(self, target: Layout) -> [Strip] {
  opaque
  @columns.filter_map(column => column.left_out_of(target))
}

spec fn Column.left_out_of(self, target: Layout) -> Strip? {
  if target.has(@component) { none } else { @strip() }
}

spec fn Column.transfer_to(self, target: Layout) -> Transfer? {
  Transfer { from: try @strip(), to_offset: try target.offset(@component) }
}

// The size of an object that gains a component, or loses it if it has it.
internal spec fn Layout.toggled_size(self, component: Component) -> Int {
  @object_size() + if @holds(component) { -component.stride } else { component.stride }
}

internal spec fn Layout.differs_by(self, other: Layout, toggled: Component) -> Bool {
  opaque
  every component: Component {
    other.holds(component) == (@holds(component) != (component == toggled))
  }
}

internal spec fn Layout.strip_of(self, component: Component) -> Strip {
  Strip { offset: @offset(component) else 0, stride: component.stride }
}

internal spec fn Layout.has_strip(self, strip: Strip) -> Bool {
  opaque
  @strips.has(strip)
}

internal spec fn Layout.has_cell(self, strip: Strip, row: Int) -> Bool {
  @has_strip(strip) and 0 <= row < (@capacity else 0)
}

// Whether these are some of its arrays, with no repeats.
internal spec fn Layout.has_strips(self, strips: [Strip]) -> Bool {
  every j, strip in strips {
    @has_strip(strip) and every i in 0..j { strips[i] != strip }
  }
}

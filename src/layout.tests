// Each shape is a size and an alignment.
fn layout_of(shapes: [(Int, Int)], chunk_size: ChunkSize) -> Layout {
  var components = List<Component>()
  for id, (size, alignment) in shapes {
    components.push(Component.new(0, u32(id), size, alignment, chunk_size))
  }

  Layout.new(components, chunk_size)
}

test "a size is padded to a multiple of its alignment" {
  expect Component.new(0, 0, 12, 4, 64).stride == 12
  expect Component.new(0, 0, 12, 16, 64).stride == 16
  expect Component.new(0, 0, 0, 16, 64).stride == 0
}

test "a component that can't be laid out is refused" {
  expect Component.new(0, 0, -1, 1, 64) fails :negative_size(-1)
  expect Component.new(0, 0, 4, each(0, 3, -4, Int.min_value()), 64) fails :bad_alignment(_)
  expect Component.new(0, 0, each(65, Int.max_value()), 8, 64) fails :too_large_for_chunk(64)
  expect Component.new(0, 0, 1, each(128, 1 << 62), 64) fails :too_large_for_chunk(64)
}

test "no room is lost between arrays" {
  // In the order given, padding would leave room for only two objects.
  layout = layout_of([(1, 1), (16, 16), (2, 2)], 57)
  expect layout.capacity == 3
  expect layout.columns.map(column => column.component.id) == [1, 2, 0]
  expect layout.columns.map(column => column.offset) == [0, 48, 54]
}

test "an object may fill a chunk, but not exceed it" {
  expect layout_of([(32, 8), (32, 4)], 64).capacity == 1
  expect layout_of([(32, 8), (32, 4), (1, 1)], 64) fails :too_large_for_chunk(64)
}

test "objects with no bytes have no capacity" {
  expect layout_of([], 64).capacity is none
  expect layout_of([(0, 1), (0, 8)], 64).capacity is none
}

// The plain version places one value at a time, and pads a byte at a time.
fn bytes_needed(shapes: [(Int, Int)], count: Int) -> Int {
  var end = 0
  for (size, alignment) in shapes {
    for _ in 0..count {
      while end % alignment != 0 { end += 1 }
      end += size
      while end % alignment != 0 { end += 1 }
    }
  }

  end
}

type Shape { size: Int, shift: Int } where 1 <= size <= 40 and 0 <= shift <= 5

const orders = [[0, 1, 2], [0, 2, 1], [1, 0, 2], [1, 2, 0], [2, 0, 1], [2, 1, 0]]

test "no order of the arrays holds more objects" (drawn: [Shape; 3], extra: u8) {
  shapes = drawn.map(shape => (shape.size, 1 << shape.shift))
  chunk_size = 192 + Int(extra)
  capacity = try layout_of(shapes, chunk_size).capacity
  arrangements = orders.map(order => order.map(i => shapes[i]))
  expect arrangements.any(arranged => bytes_needed(arranged, capacity) <= chunk_size)
  expect arrangements.all(arranged => bytes_needed(arranged, capacity + 1) > chunk_size)
}

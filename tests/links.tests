import entities { Pool }

test "a link has to be inside the component's size, but needn't be aligned" {
  var pool = Pool.new(chunk_size: 64)
  expect pool.register(12, 16, links: [each(4, 1)]).size == 12

  outside = each(5, -1, Int.max_value(), Int.min_value())
  expect pool.register(12, 16, links: [outside]) fails :bad_link(offset) and offset == outside
  expect pool.register(0, 1, links: [0]) fails :bad_link(0)
}

test "links may come in any order, but can't overlap or repeat" {
  var pool = Pool.new(chunk_size: 64)
  expect pool.register(16, 8, links: [8, 0]).size == 16
  expect pool.register(16, 8, links: [0, 7]) fails :bad_link(7)
  expect pool.register(16, 8, links: [0, 0]) fails :bad_link(0)
  expect pool.register(32, 8, links: [7, 24, 0]) fails :bad_link(7)
}

test "a bad size or alignment is refused before a bad link" {
  var pool = Pool.new(chunk_size: 64)
  expect pool.register(16, 3, links: [-1]) fails :bad_alignment(3)
  expect pool.register(-1, 1, links: [-1]) fails :negative_size(-1)
  expect pool.register(65, 1, links: [-1]) fails :too_large_for_chunk(64)
}

test "a refused link registers nothing" {
  var pool = Pool.new(), twin = Pool.new()
  expect pool.register(8, 8, links: [1]) fails :bad_link(1)
  expect pool.register(4, 4) == twin.register(4, 4)
}

type Offset = Int where -2 <= it <= 40

test "links are accepted just when each has 8 bytes of the value to itself" (
  offsets: [Offset; 3],
  size: Offset,
) {
  links = offsets[..each(0..=3)].map(offset => Int(offset))
  bytes = Set.of(links.flat_map(link => List.filled_by(8, i => link + i)))
  var pool = Pool.new()
  if bytes.size == 8 * links.size and bytes.all(at => 0 <= at < size + 2) {
    expect pool.register(size + 2, 8, links).size == size + 2
  } else {
    expect pool.register(size + 2, 8, links) fails :bad_link(_)
  }
}

import ./directory { Directory }

// Stores some objects, and returns the handle and the location of each.
fn Storage.fill(
  edit self,
  edit directory: Directory,
  edit pool: Pool,
  mix: Mix,
  count: Size,
) -> List<(Handle, Location)> {
  @set_owner(pool)
  List.filled_by(count, _ => {
    if directory.is_full() { @grow_directory(edit directory) }
    location = @make_room(edit pool, mix)
    handle = directory.insert(edit pool, location)
    @insert(location, handle)
    (handle, location)
  })
}

// Returns the object that fills the hole, unless the last one was removed.
fn Storage.vacate(edit self, edit directory: Directory, edit pool: Pool, at: Location) -> Handle? {
  hole = @hole_at(pool, at)
  @remove(edit directory, edit pool, @handle_at(at), hole, to: none)
  if hole.last == at { none } else { @handle_at(at) }
}

test "the last row fills a hole, in its own chunk or another" {
  var pool = Pool.new(chunk_size: 9), storage = Storage.new(), directory = Directory.new()
  wide = pool.register(2, 2)
  narrow = pool.register(1, 1)
  objects = storage.fill(edit directory, edit pool, pool.mix([wide, narrow]), 5)
  for i, (_, location) in objects {
    (try storage.value(location, wide)).fill(u8(10 + i))
    (try storage.value(location, narrow)).fill(u8(20 + i))
  }

  hole = each(0..4)
  expect storage.vacate(edit directory, edit pool, objects[hole].1) == objects[4].0
  for i, (_, location) in objects[..4] {
    origin = u8(if i == hole { 4 } else { i })
    expect (try storage.value(location, wide)) == [10 + origin, 10 + origin]
    expect (try storage.value(location, narrow)) == [20 + origin]
  }
}

test "a chunk is taken when the last is full, and returned when it's empty" {
  var pool = Pool.new(chunk_size: 8), storage = Storage.new(), directory = Directory.new()
  var counts = List<Int>()
  mix = pool.mix([pool.register(4, 4)])
  for _ in 0..3 {
    _ = storage.fill(edit directory, edit pool, mix, 1)
    counts.push(storage.chunk_count)
  }

  expect counts == [1, 1, 2]
  last = storage.hole_at(pool, Location { chunk: 0, row: 0 }).last
  expect storage.vacate(edit directory, edit pool, last) is none
  expect storage.chunk_count == 1 and pool.free_chunk_count() == 1
}

test "rows with no bytes use no chunk" {
  var pool = Pool.new(chunk_size: 8), storage = Storage.new(), directory = Directory.new()
  objects = storage.fill(edit directory, edit pool, pool.mix([pool.register(0, 1)]), 20)
  expect storage.chunk_count == 0
  for _ in 0..20 { _ = storage.vacate(edit directory, edit pool, objects[0].1) }
  expect pool.free_chunk_count() == 0
}

test "a chunk is trimmed each time that its crowd goes, and keeps its ready rows" {
  var pool = Pool.new(), storage = Storage.new(), directory = Directory.new()
  mix = pool.mix([pool.register(4, 4)])
  first = Location { chunk: 0, row: 0 }
  for _ in 0..2 {
    _ = storage.fill(edit directory, edit pool, mix, 1000 - directory.count)
    ready_rows = storage.chunks[0].ready_rows
    while directory.count > 246 { _ = storage.vacate(edit directory, edit pool, first) }
    expect storage.chunks[0].peak_handles == 1000

    _ = storage.vacate(edit directory, edit pool, first)
    expect storage.chunks[0].peak_handles == 245 and storage.chunks[0].ready_rows == ready_rows
  }
}

test "mixes that share a hint keep their own chains, even after a reset" {
  var pool = Pool.new(chunk_size: 8), storage = Storage.new(), directory = Directory.new()
  mixes = List.filled_by(hint_count + 1, _ => pool.mix([pool.register(1, 1)]))
  (low, high) = (mixes[0], mixes[hint_count])
  for order in [[low, high, low, high], [high, low, high, low]] {
    for i, mix in order {
      (_, location) = storage.fill(edit directory, edit pool, mix, 1)[0]
      expect location == Location { chunk: u32(i % 2), row: u32(i / 2) }
    }

    storage.clear(edit pool)
    directory.clear()
  }
}

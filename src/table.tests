import ./directory { Directory, Location }

fn new_handles(count: Size) -> List<Handle> {
  var directory = Directory.new()
  List.filled_by(count, i => directory.insert(i + 1, Location { table: 0, row: u32(i) }))
}

test "the last row fills a hole, in its own chunk or another" {
  var pool = Pool.new(chunk_size: 9)
  wide = pool.register(2, 2)
  narrow = pool.register(1, 1)
  mix = pool.mix([wide, narrow])
  var rows = Table.new(pool, mix)
  handles = new_handles(5)
  for handle in handles {
    row = rows.push(edit pool, handle)
    (try rows.value(row, wide)).fill(u8(10 + row))
    (try rows.value(row, narrow)).fill(u8(20 + row))
  }

  hole = u32(each(0..4))
  expect rows.swap_remove(edit pool, hole) == handles[4]
  for row in u32(0)..4 {
    origin = u8(if row == hole { 4 } else { row })
    expect (try rows.value(row, wide)) == [10 + origin, 10 + origin]
    expect (try rows.value(row, narrow)) == [20 + origin]
  }
}

test "a chunk is taken when the last is full, and returned when it's empty" {
  var pool = Pool.new(chunk_size: 8)
  mix = pool.mix([pool.register(4, 4)])
  var rows = Table.new(pool, mix), counts = List<Int>()
  for handle in new_handles(3) {
    rows.push(edit pool, handle)
    counts.push(rows.chunk_count())
  }

  expect counts == [1, 1, 2]
  expect rows.swap_remove(edit pool, 2) is none
  expect rows.chunk_count() == 1 and pool.free_chunk_count() == 1
}

test "rows with no bytes use no chunk" {
  var pool = Pool.new(chunk_size: 8)
  mix = pool.mix([pool.register(0, 1)])
  var rows = Table.new(pool, mix)
  for handle in new_handles(20) { rows.push(edit pool, handle) }
  expect rows.chunk_count() == 0
  for _ in 0..20 { _ = rows.swap_remove(edit pool, 0) }
  expect pool.free_chunk_count() == 0
}

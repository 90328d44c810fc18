import entities { Pool, Scene }

test "twenty thousand objects keep their bytes as others move and go" {
  var pool = Pool.new(), scene = Scene.new()
  mass = pool.register(4, 4)
  position = pool.register(12, 16)
  sensor = pool.register(8, 8)
  mix = pool.mix([mass, position])
  robots = List.filled_by(20_000, _ => scene.create(edit pool, mix))
  for i, robot in robots { scene.set(robot, mass, u32(i).le_bytes()) }
  for i, robot in robots {
    if i % 2 == 0 { scene.add(edit pool, robot, sensor, u64(i).le_bytes()) }
    if i % 4 == 1 { scene.destroy(edit pool, robot) }
  }

  var seen = 0
  scene.scan(mass, (masses, batch) => {
    for i, robot in batch.handles { expect robot == robots[masses.load_le32(4 * i)] }
    seen += batch.handles.size
  })

  // There are 5,000 at 819 to a chunk, and 10,000 at 585.
  expect seen == 15_000 and scene.chunk_count() == 7 + 18
}

test "an object can gain hundreds of components that were registered after it was made" {
  var pool = Pool.new(), scene = Scene.new()
  robot = scene.create(edit pool, pool.mix([]))
  joints = List.filled_by(300, i => pool.register(2, 1 << (i % 5)))
  for i, joint in joints { scene.add(edit pool, robot, joint, u16(i).le_bytes()) }
  for i, joint in joints { expect (try scene.get(robot, joint)).load_le16(0) == i }
  expect scene.chunk_count() == 1
}

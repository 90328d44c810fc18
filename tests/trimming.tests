import entities { Pool, Scene }

test "a mix that nearly empties keeps its last object, and fills again with zeros" {
  var pool = Pool.new(), scene = Scene.new()
  mass = pool.register(4, 4)
  mix = pool.mix([mass])
  robots = List.filled_by(1000, _ => scene.create(edit pool, mix))
  for i, robot in robots { scene.set(robot, mass, u32(i + 1).le_bytes()) }
  for robot in robots[..999] { scene.destroy(edit pool, robot) }
  for _ in 0..2000 {
    robot = scene.create(edit pool, mix)
    expect (try scene.get(robot, mass)) == [0, 0, 0, 0]
  }

  expect (try scene.get(robots[999], mass)).load_le32(0) == 1000 and scene.chunk_count() == 1
}

import entities { Pool, Scene }
import random

test "twenty thousand objects keep their bytes as others move and go" {
  var pool = Pool.new(), scene = Scene.new()
  mass = pool.register(4, 4)
  position = pool.register(12, 16)
  sensor = pool.register(8, 8)
  mix = pool.mix([mass, position])
  robots = List.filled_by(20_000, _ => scene.create(edit pool, mix))
  for i, robot in robots { scene.set(robot, mass, u32(i).le_bytes()) }
  for i, robot in robots {
    if i % 2 == 0 { scene.add(edit pool, robot, sensor, u64(i).le_bytes()) }
    if i % 4 == 1 { scene.destroy(edit pool, robot) }
  }

  var seen = 0
  scene.scan(mass, (masses, batch) => {
    for i, robot in batch.handles { expect robot == robots[masses.load_le32(4 * i)] }
    seen += batch.handles.size
  })

  // There are 5,000 at 819 to a chunk, and 10,000 at 585.
  expect seen == 15_000 and scene.chunk_count() == 7 + 18
}

test "an object can gain hundreds of components that were registered after it was made" {
  var pool = Pool.new(), scene = Scene.new()
  robot = scene.create(edit pool, pool.mix([]))
  joints = List.filled_by(300, i => pool.register(2, 1 << (i % 5)))
  for i, joint in joints { scene.add(edit pool, robot, joint, u16(i).le_bytes()) }
  for i, joint in joints { expect (try scene.get(robot, joint)).load_le16(0) == i }
  expect scene.chunk_count() == 1
}

// There are 10,240 routes between these mixes, so most are forgotten and planned again.
test "objects keep their bytes along more routes than their pool keeps" {
  var pool = Pool.new(), scene = Scene.new(), rng = random.new(1)
  parts = List.filled_by(10, i => pool.register(i, 1 << (i % 4)))
  robots = List.filled_by(3, _ => scene.create(edit pool, pool.mix([])))
  var expected = List.filled(robots.size, Map<Int, List<u8>>())
  for _ in 0..30_000 {
    (number, kind) = (rng.below(robots.size), rng.below(parts.size))
    robot = robots[number]
    edit values = expected[number]
    if values.swap_remove(kind) is none {
      values[kind] = List.filled_by(parts[kind].size, _ => u8(rng.below(256)))
      scene.add(edit pool, robot, parts[kind], values[kind])
    } else {
      scene.remove(edit pool, robot, parts[kind])
    }

    for i, component in parts { expect copy scene.get(robot, component) == values.get(i) }
  }
}

test "a mix that nearly empties keeps its last object, and fills again with zeros" {
  var pool = Pool.new(), scene = Scene.new()
  mass = pool.register(4, 4)
  mix = pool.mix([mass])
  robots = List.filled_by(1000, _ => scene.create(edit pool, mix))
  for i, robot in robots { scene.set(robot, mass, u32(i + 1).le_bytes()) }
  for robot in robots[..999] { scene.destroy(edit pool, robot) }
  for _ in 0..2000 {
    robot = scene.create(edit pool, mix)
    expect (try scene.get(robot, mass)) == [0, 0, 0, 0]
  }

  expect (try scene.get(robots[999], mass)).load_le32(0) == 1000 and scene.chunk_count() == 1
}

import entities { Pool, Scene }
import random

// There are 10,240 routes between these mixes, so most are forgotten and planned again.
test "objects keep their bytes along more routes than their pool keeps" {
  var pool = Pool.new(), scene = Scene.new(), rng = random.new(1)
  parts = List.filled_by(10, i => pool.register(i, 1 << (i % 4)))
  robots = List.filled_by(3, _ => scene.create(edit pool, pool.mix([])))
  var expected = List.filled(robots.size, Map<Int, List<u8>>())
  for _ in 0..30_000 {
    (number, kind) = (rng.below(robots.size), rng.below(parts.size))
    robot = robots[number]
    edit values = expected[number]
    if values.swap_remove(kind) is none {
      values[kind] = List.filled_by(parts[kind].size, _ => u8(rng.below(256)))
      scene.add(edit pool, robot, parts[kind], values[kind])
    } else {
      scene.remove(edit pool, robot, parts[kind])
    }

    for i, component in parts { expect copy scene.get(robot, component) == values.get(i) }
  }
}

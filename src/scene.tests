test "handles whose numbers are 2^32 apart aren't confused" {
  var pool = Pool.new(), scene = Scene.new(), other = Scene.new()
  mass = pool.register(1, 1)
  mix = pool.mix([mass])
  keeper = scene.create(edit pool, mix)
  destroyed = scene.create(edit pool, mix)
  scene.destroy(edit pool, destroyed)
  other.create(edit pool, mix)
  foreign = other.create(edit pool, mix)
  _ = pool.take_serials(1 << 32)

  var twins = 0
  for _ in 0..40 {
    robot = scene.create(edit pool, mix)
    expect scene.has(robot) and scene.has(keeper) and not other.has(robot)
    for stranger in [destroyed, foreign] {
      twins += Int(u32.wrap(robot.serial) == u32.wrap(stranger.serial))
      expect not scene.has(stranger) and scene.get(stranger, mass) is none
      expect scene.destroy(edit pool, stranger) fails :no_such_object
    }

    scene.destroy(edit pool, robot)
  }

  expect twins == 2
}

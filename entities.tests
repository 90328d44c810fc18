test "a component can be set, read and edited in place" {
  var pool = Pool.new(), scene = Scene.new()
  mass = pool.register(2, 2)
  sensor = pool.register(3, 4)
  mix = pool.mix([mass, sensor])
  robot = scene.create(edit pool, mix)
  scene.set(robot, sensor, [1, 2, 3])
  if edit scene.get(robot, mass) is some(bytes) { bytes.store_le16(0, 0x0504) }

  expect (try scene.get(robot, sensor)) == [1, 2, 3] and (try scene.get(robot, mass)) == [4, 5]
  expect scene.mix_of(robot) == mix
}

test "a new object inherits neither the handle nor the bytes of a destroyed one" {
  var pool = Pool.new(), scene = Scene.new()
  mass = pool.register(2, 2)
  mix = pool.mix([mass])
  first = scene.create(edit pool, mix)
  scene.set(first, mass, [9, 9])
  scene.destroy(edit pool, first)
  second = scene.create(edit pool, mix)

  expect not scene.has(first) and scene.get(first, mass) is none
  expect scene.set(first, mass, [1, 1]) fails :no_such_object
  expect scene.destroy(edit pool, first) fails :no_such_object
  expect (try scene.get(second, mass)) == [0, 0]
}

test "a handle finds nothing in another scene" {
  var pool = Pool.new(), kitchen = Scene.new(), garage = Scene.new()
  mix = pool.mix([])
  cup = kitchen.create(edit pool, mix)
  wrench = garage.create(edit pool, mix)
  expect kitchen.has(cup) and not garage.has(cup) and not kitchen.has(wrench)
}

test "set refuses an absent component, and the wrong number of bytes" {
  var pool = Pool.new(), scene = Scene.new()
  mass = pool.register(2, 2)
  sensor = pool.register(1, 1)
  robot = scene.create(edit pool, pool.mix([mass]))
  expect scene.set(robot, sensor, [1]) fails :component_absent
  expect scene.set(robot, mass, [1]) fails :wrong_size(2, 1)
  expect scene.set(robot, mass, [1, 2, 3]) fails :wrong_size(2, 3)
}

test "a move keeps the handle and the remaining bytes, of the mover and of the last occupant" {
  var pool = Pool.new(chunk_size: 12), scene = Scene.new()
  mass = pool.register(2, 2)
  sensor = pool.register(3, 4)
  robots = List.filled_by(8, _ => scene.create(edit pool, pool.mix([mass])))
  for i, robot in robots { scene.set(robot, mass, [u8(i), 7]) }

  mover = robots[each(0..8)]
  scene.add(edit pool, mover, sensor, [1, 2, 3])
  expect scene.mix_of(mover) == pool.mix([mass, sensor])
  for i, robot in robots { expect (try scene.get(robot, mass)) == [u8(i), 7] }

  scene.remove(edit pool, mover, mass)
  expect (try scene.get(mover, sensor)) == [1, 2, 3] and scene.get(mover, mass) is none

  scene.remove(edit pool, mover, sensor)
  expect scene.has(mover) and scene.chunk_count() == 2
}

test "a refused move leaves the object as it was" {
  var pool = Pool.new(chunk_size: 4), scene = Scene.new()
  mass = pool.register(2, 2)
  sensor = pool.register(3, 1)
  robot = scene.create(edit pool, pool.mix([mass]))
  scene.set(robot, mass, [4, 5])

  expect scene.add(edit pool, robot, sensor, [1, 2, 3]) fails :too_large_for_chunk(4)
  expect scene.add(edit pool, robot, sensor, [1]) fails :wrong_size(3, 1)
  expect scene.add(edit pool, robot, mass, [1, 2]) fails :component_present
  expect scene.remove(edit pool, robot, sensor) fails :component_absent
  expect (try scene.get(robot, mass)) == [4, 5] and scene.mix_of(robot) == pool.mix([mass])
}

test "a component can be set, read and edited in place" {
  var pool = Pool.new(), scene = Scene.new()
  mass = pool.register(2, 2)
  sensor = pool.register(3, 4)
  mix = pool.mix([mass, sensor])
  robot = scene.create(edit pool, mix)
  scene.set(robot, sensor, [1, 2, 3])
  if edit scene.get(robot, mass) is some(bytes) { bytes.store_le16(0, 0x0504) }

  expect (try scene.get(robot, sensor)) == [1, 2, 3] and (try scene.get(robot, mass)) == [4, 5]
  expect scene.mix_of(robot) == mix
}

test "a new object inherits neither the handle nor the bytes of a destroyed one" {
  var pool = Pool.new(), scene = Scene.new()
  mass = pool.register(2, 2)
  mix = pool.mix([mass])
  first = scene.create(edit pool, mix)
  scene.set(first, mass, [9, 9])
  scene.destroy(edit pool, first)
  second = scene.create(edit pool, mix)

  expect not scene.has(first) and scene.get(first, mass) is none
  expect scene.set(first, mass, [1, 1]) fails :no_such_object
  expect scene.destroy(edit pool, first) fails :no_such_object
  expect (try scene.get(second, mass)) == [0, 0]
}

test "a handle finds nothing in another scene" {
  var pool = Pool.new(), kitchen = Scene.new(), garage = Scene.new()
  mix = pool.mix([])
  cup = kitchen.create(edit pool, mix)
  wrench = garage.create(edit pool, mix)
  expect kitchen.has(cup) and not garage.has(cup) and not kitchen.has(wrench)
}

test "set refuses an absent component, and the wrong number of bytes" {
  var pool = Pool.new(), scene = Scene.new()
  mass = pool.register(2, 2)
  sensor = pool.register(1, 1)
  robot = scene.create(edit pool, pool.mix([mass]))
  expect scene.set(robot, sensor, [1]) fails :component_absent
  expect scene.set(robot, mass, [1]) fails :wrong_size(2, 1)
  expect scene.set(robot, mass, [1, 2, 3]) fails :wrong_size(2, 3)
}

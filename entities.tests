import sim
import tasks

test "a component can be set, read and edited in place" {
  var pool = Pool.new(), scene = Scene.new()
  mass = pool.register(2, 2)
  sensor = pool.register(3, 4)
  mix = pool.mix([mass, sensor])
  robot = scene.create(edit pool, mix)
  scene.set(robot, sensor, [1, 2, 3])
  if edit scene.get(robot, mass) is some(bytes) { bytes.store_le16(0, 0x0504) }

  expect (try scene.get(robot, sensor)) == [1, 2, 3] and (try scene.get(robot, mass)) == [4, 5]
  expect scene.mix_of(robot) == mix
}

test "a new object inherits neither the handle nor the bytes of a destroyed one" {
  var pool = Pool.new(), scene = Scene.new()
  mass = pool.register(2, 2)
  mix = pool.mix([mass])
  first = scene.create(edit pool, mix)
  scene.set(first, mass, [9, 9])
  scene.destroy(edit pool, first)
  second = scene.create(edit pool, mix)

  expect not scene.has(first) and scene.get(first, mass) is none
  expect scene.set(first, mass, [1, 1]) fails :no_such_object
  expect scene.destroy(edit pool, first) fails :no_such_object
  expect (try scene.get(second, mass)) == [0, 0]
}

test "a handle finds nothing in another scene" {
  var pool = Pool.new(), kitchen = Scene.new(), garage = Scene.new()
  mix = pool.mix([])
  cup = kitchen.create(edit pool, mix)
  wrench = garage.create(edit pool, mix)
  expect kitchen.has(cup) and not garage.has(cup) and not kitchen.has(wrench)
}

test "set refuses an absent component, and the wrong number of bytes" {
  var pool = Pool.new(), scene = Scene.new()
  mass = pool.register(2, 2)
  sensor = pool.register(1, 1)
  robot = scene.create(edit pool, pool.mix([mass]))
  expect scene.set(robot, sensor, [1]) fails :component_absent
  expect scene.set(robot, mass, [1]) fails :wrong_size(2, 1)
  expect scene.set(robot, mass, [1, 2, 3]) fails :wrong_size(2, 3)
}

test "a move keeps the handle and the remaining bytes, of the mover and of the last occupant" {
  var pool = Pool.new(chunk_size: 12), scene = Scene.new()
  mass = pool.register(2, 2)
  sensor = pool.register(3, 4)
  robots = List.filled_by(8, _ => scene.create(edit pool, pool.mix([mass])))
  for i, robot in robots { scene.set(robot, mass, [u8(i), 7]) }

  mover = robots[each(0..8)]
  scene.add(edit pool, mover, sensor, [1, 2, 3])
  expect scene.mix_of(mover) == pool.mix([mass, sensor])
  for i, robot in robots { expect (try scene.get(robot, mass)) == [u8(i), 7] }

  scene.remove(edit pool, mover, mass)
  expect (try scene.get(mover, sensor)) == [1, 2, 3] and scene.get(mover, mass) is none

  scene.remove(edit pool, mover, sensor)
  expect scene.has(mover) and scene.chunk_count() == 2
}

test "a refused move leaves the object as it was" {
  var pool = Pool.new(chunk_size: 4), scene = Scene.new()
  mass = pool.register(2, 2)
  sensor = pool.register(3, 1)
  robot = scene.create(edit pool, pool.mix([mass]))
  scene.set(robot, mass, [4, 5])

  expect scene.add(edit pool, robot, sensor, [1, 2, 3]) fails :too_large_for_chunk(4)
  expect scene.add(edit pool, robot, sensor, [1]) fails :wrong_size(3, 1)
  expect scene.add(edit pool, robot, mass, [1, 2]) fails :component_present
  expect scene.remove(edit pool, robot, sensor) fails :component_absent
  expect (try scene.get(robot, mass)) == [4, 5] and scene.mix_of(robot) == pool.mix([mass])
}

test "a scan gives a dense slice for each chunk" {
  var pool = Pool.new(chunk_size: 4), scene = Scene.new()
  charge = pool.register(1, 2)
  robots = List.filled_by(4, _ => scene.create(edit pool, pool.mix([charge])))
  for i, robot in robots { scene.set(robot, charge, [u8(10 + i)]) }
  scene.remove(edit pool, robots[0], charge)

  var slices = List<List<u8>>(), handles = List<Handle>()
  scene.scan(charge, (charges, batch) => {
    slices.push(charges)
    handles.extend(batch.handles)
  })

  expect slices == [[13, 0, 11, 0], [12, 0]]
  expect handles == [robots[3], robots[1], robots[2]]
}

test "an update reads the arrays on both sides of the one that it edits" {
  var pool = Pool.new(), scene = Scene.new()
  force = pool.register(4, 4)
  velocity = pool.register(2, 2)
  mass = pool.register(1, 1)
  asleep = pool.register(0, 1)
  robots = List.filled_by(3, _ => scene.create(edit pool, pool.mix([force, velocity, mass])))
  for i, robot in robots {
    scene.set(robot, force, u32(60).le_bytes())
    scene.set(robot, mass, [u8(i + 1)])
  }

  scene.add(edit pool, robots[0], asleep, [])
  scene.update(velocity, (velocities, batch) => {
    if batch.has(asleep) { return }
    forces = batch.values(force) else return
    masses = batch.values(mass) else return
    for i in 0..batch.handles.size {
      velocities.store_le16(2 * i, u16(forces.load_le32(4 * i) / masses[i]))
    }
  })

  for i, expected in [0, 30, 20] {
    expect (try scene.get(robots[i], velocity)).load_le16(0) == expected
  }
}

data Enough {}

test "a scan or an update stops at its closure's first failure" {
  var pool = Pool.new(chunk_size: 1), scene = Scene.new(), calls = 0
  charge = pool.register(1, 1)
  for _ in 0..3 { scene.create(edit pool, pool.mix([charge])) }

  expect scene.scan(charge, (_, _) => {
    calls += 1
    fail Enough {}
  }) fails Enough {}

  expect scene.update(charge, (_, _) => {
    calls += 1
    fail Enough {}
  }) fails Enough {}

  expect calls == 2
}

test "an update that fails keeps what it has written, and visits no more chunks" {
  var pool = Pool.new(chunk_size: 2), scene = Scene.new(), calls = 0
  charge = pool.register(1, 1)
  for value in 1..=5 {
    scene.set(scene.create(edit pool, pool.mix([charge])), charge, [u8(value)])
  }

  expect scene.update(charge, (charges, _) => {
    charges[0] += 10
    calls += 1
    if calls == 2 { fail Enough {} }
  }) fails Enough {}

  var slices = List<List<u8>>()
  scene.scan(charge, (charges, _) => slices.push(charges))
  expect slices == [[11, 2], [13, 4], [5]]
}

test "an update of a tag gets empty slices, and may ask its batch for that tag" {
  var pool = Pool.new(chunk_size: 64), scene = Scene.new(), sizes = List<(Int, Int?)>()
  mass = pool.register(4, 4)
  tag = pool.register(0, 1)
  for _ in 0..17 { scene.create(edit pool, pool.mix([mass, tag])) }
  for _ in 0..100 { scene.create(edit pool, pool.mix([tag])) }

  scene.update(tag, (tags, batch) => {
    expect tags.is_empty() and batch.values(tag)?.size == 0
    sizes.push((batch.handles.size, batch.values(mass)?.size))
  })

  expect sizes == [(16, 64), (1, 4), (100, none)]
}

test "scenes of one pool can be updated at the same time" {
  var pool = Pool.new(), scenes = List.filled_by(8, _ => Scene.new()), robots = List<Handle>()
  charge = pool.register(1, 1)
  for edit scene in scenes { robots.push(scene.create(edit pool, pool.mix([charge]))) }

  scenes.parallel_each((i, scene) => scene.update(charge, (charges, _) => charges.fill(u8(i))))
  for i, scene in scenes { expect (try scene.get(robots[i], charge)) == [u8(i)] }
}

fn read_the_edited_component() {
  var pool = Pool.new(), scene = Scene.new()
  charge = pool.register(1, 1)
  scene.create(edit pool, pool.mix([charge]))
  scene.update(charge, (_, batch) => { _ = batch.values(charge) })
}

test "an update can't also read its component from the batch" {
  sim.allow_panics(1)
  expect tasks.isolated(() => read_the_edited_component()) fails tasks.StopReport { .. }
}

test "a reset hands its chunks to other scenes, and leaves their objects alone" {
  var pool = Pool.new(chunk_size: 4), kitchen = Scene.new(), garage = Scene.new()
  mass = pool.register(2, 2)
  mix = pool.mix([mass])
  wrench = garage.create(edit pool, mix)
  garage.set(wrench, mass, [4, 5])
  for _ in 0..5 { kitchen.create(edit pool, mix) }

  kitchen.reset(edit pool)
  expect kitchen.chunk_count() == 0 and pool.free_chunk_count() == 3

  for _ in 0..7 { garage.create(edit pool, mix) }
  expect garage.chunk_count() == 4 and pool.free_chunk_count() == 0
  expect (try garage.get(wrench, mass)) == [4, 5]
}

test "a scene that's dropped without a reset gives no chunks back to the pool" {
  var pool = Pool.new(chunk_size: 64), scene = Scene.new()
  mix = pool.mix([pool.register(4, 4)])
  for _ in 0..33 { scene.create(edit pool, mix) }
  scene.reset(edit pool)
  expect pool.free_chunk_count() == 3

  for _ in 0..17 { scene.create(edit pool, mix) }
  scene = Scene.new()
  expect pool.free_chunk_count() == 1

  for _ in 0..17 { scene.create(edit pool, mix) }
  scene.reset(edit pool)
  expect pool.free_chunk_count() == 2
}

test "a handle from before a reset finds nothing after it" {
  var pool = Pool.new(), scene = Scene.new()
  mix = pool.mix([])
  before = scene.create(edit pool, mix)
  scene.reset(edit pool)
  after = scene.create(edit pool, mix)
  expect scene.has(after) and not scene.has(before)
}

test "a scan can run inside another, and meets every pair" {
  var pool = Pool.new(chunk_size: 2), scene = Scene.new(), pairs = 0
  charge = pool.register(1, 1)
  for _ in 0..5 { scene.create(edit pool, pool.mix([charge])) }

  scene.scan(charge, (outer, _) => scene.scan(charge, (inner, _) => {
    pairs += outer.size * inner.size
  }))

  expect pairs == 25
}

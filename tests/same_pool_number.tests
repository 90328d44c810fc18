// A caller who has two pools with the same number can give a scene something from the wrong one.
// That may be refused or may panic, but it mustn't damage the scene's objects.

import entities { Pool, Scene }
import runtime
import sim
import tasks

test "no object has another pool's component, even one with the number of its own" {
  var pool = Pool.new(), other = Pool.new(), scene = Scene.new(), batches = 0
  mass = pool.register(2, 2)
  (size, alignment) = each((6, 2), (1, 2), (2, 1), (0, 1))
  foreign = other.register(size, alignment)
  mix = pool.mix([mass])
  robots = List.filled_by(3, _ => scene.create(edit pool, mix))
  for i, robot in robots { scene.set(robot, mass, [u8(i), 7]) }

  expect scene.set(robots[0], foreign, List.filled(size, u8(9))) fails :component_absent
  expect scene.remove(edit pool, robots[0], foreign) fails :component_absent
  expect scene.get(robots[0], foreign) is none and pool.offset(mix, foreign) is none
  scene.scan(mass, (_, batch) => {
    expect not batch.has(foreign) and batch.values(foreign) is none
  })

  scene.scan(foreign, (_, _) => batches += 1)
  scene.update(foreign, (_, _) => batches += 1)
  expect batches == 0
  for i, robot in robots { expect (try scene.get(robot, mass)) == [u8(i), 7] }
}

fn add_foreign(is_route_cached: Bool) {
  var pool = Pool.new(), other = Pool.new(), scene = Scene.new()
  charge = pool.register(1, 1)
  if is_route_cached {
    scene.add(edit pool, scene.create(edit pool, pool.mix([])), charge, [1])
  }

  robot = scene.create(edit pool, pool.mix([]))
  scene.add(edit pool, robot, other.register(3, 1), [9, 9, 9])
}

test "adding another pool's component panics, whatever has been added before" {
  sim.allow_panics(1)
  is_cached = each(false, true)
  expect tasks.isolated(() => add_foreign(is_cached)) fails tasks.StopReport { .. }
}

type Call = create | destroy | add | remove | copy_from_it | copy_into_it | restore_from_it

// The pools have the same components, but number their mixes in different orders.
fn call_with_the_wrong_pool(call: Call) {
  var pool = Pool.new(), other = Pool.new(), scene = Scene.new(), stranger = Scene.new()
  mass = pool.register(2, 2)
  charge = pool.register(1, 1)
  sensor = pool.register(4, 4)
  for component in [mass, charge, sensor] {
    _ = other.register(component.size, component.alignment)
  }

  _ = other.mix([charge])
  mix = pool.mix([mass, charge])
  robots = List.filled_by(3, _ => scene.create(edit pool, mix))

  match call {
    :create => scene.create(edit other, other.mix([charge]))
    :destroy => scene.destroy(edit other, robots[0])
    :add => scene.add(edit other, robots[0], sensor, [1, 2, 3, 4])
    :remove => scene.remove(edit other, robots[0], charge)
    :copy_from_it => stranger.copy_all(edit other, scene)
    :copy_into_it => {
      stranger.create(edit other, other.mix([charge]))
      scene.copy_all(edit other, stranger)
    }
    :restore_from_it => stranger.restore(edit other, scene, stranger.copy_all(edit pool, scene))
  }
}

test "a scene panics rather than move bytes by another pool's layout" {
  sim.allow_panics(1)
  call = each(Call.all)
  expect tasks.isolated(() => call_with_the_wrong_pool(call)) fails tasks.StopReport { .. }
}

// Each pool's first object has the same handle, and its first mix the same number. So the stranger
// seems to have the original, but with wider values than its copy has room for.
fn restore_from_a_stranger(is_with_its_pool: Bool, has_copy_moved: Bool) {
  var pool = Pool.new(), other = Pool.new()
  var source = Scene.new(), scene = Scene.new(), stranger = Scene.new()
  mass = pool.register(2, 2)
  original = source.create(edit pool, pool.mix([mass]))
  stranger.create(edit other, other.mix([other.register(6, 2)]))
  _ = other.mix([])
  copies = scene.copy_all(edit pool, source)
  duplicate = copies.get(original) else return
  if has_copy_moved { scene.remove(edit pool, duplicate, mass) }
  scene.create(edit pool, pool.mix([mass]))

  if is_with_its_pool { pool = other }
  scene.restore(edit pool, stranger, copies)
}

test "a restore panics rather than take bytes that have another pool's layout" {
  sim.allow_panics(1)
  (is_with_its_pool, has_copy_moved) = (each(false, true), each(false, true))
  expect tasks.isolated(
    () => restore_from_a_stranger(is_with_its_pool, has_copy_moved)
  ) fails tasks.StopReport { .. }
  expect runtime.last_stop()?.message == "a scene has to be used with only one pool"
}

test "a restore goes by the links of the pool that it's given" {
  var pool = Pool.new(), other = Pool.new(), source = Scene.new(), scene = Scene.new()
  next = pool.register(8, 8, links: [0])
  unlinked = other.register(8, 8)
  mix = pool.mix([next])
  _ = other.mix([unlinked])
  expect next == unlinked

  original = source.create(edit pool, mix)
  source.set(original, next, original.to_bytes())
  copies = scene.copy_all(edit pool, source)
  duplicate = try copies.get(original)
  expect (try scene.get(duplicate, next)) == duplicate.to_bytes()

  scene.restore(edit other, source, copies)
  expect (try scene.get(duplicate, next)) == original.to_bytes()
  scene.restore(edit pool, source, copies)
  expect (try scene.get(duplicate, next)) == duplicate.to_bytes()
}

// Returns whether a handle from the first episode finds an object in the second.
fn start_again_with_a_new_pool() -> Bool {
  var pool = Pool.new(), scene = Scene.new()
  stale = scene.create(edit pool, pool.mix([]))
  scene.reset(edit pool)

  pool = Pool.new()
  scene.create(edit pool, pool.mix([]))
  scene.has(stale)
}

test "a scene that has been reset panics rather than give an old handle again" {
  sim.allow_panics(1)
  expect tasks.isolated(() => start_again_with_a_new_pool()) fails tasks.StopReport { .. }
}

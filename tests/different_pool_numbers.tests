// Pools with different numbers never take each other's things for their own, even if they were set
// up by the same calls.

import cores
import entities { Component, Handle, Mix, Pool, PoolNumber, Problem, Scene }
import runtime
import sim
import tasks

type Worker {
  pool: Pool,
  mass: Component,
  tag: Component,
  mix: Mix,
  empty_mix: Mix,
  scene: Scene,
  objects: List<Handle>,
}

// Each object's mass is the pool's number.
fn Worker.new(number: PoolNumber) -> Worker {
  var pool = Pool.new(number: number), scene = Scene.new()
  mass = pool.register(4, 4)
  tag = pool.register(0, 1)
  mix = pool.mix([mass])
  empty_mix = pool.mix([])
  objects = List.filled_by(10_000, _ => scene.create(edit pool, mix))
  for object in objects { scene.set(object, mass, u32(number).le_bytes()) }
  Worker { pool, mass, tag, mix, empty_mix, scene, objects }
}

fn Worker.total_mass(self) -> Int {
  var total = 0
  @scene.scan(@mass, (masses, batch) => {
    for i in 0..batch.handles.size { total += masses.load_le32(4 * i) }
  })

  total
}

test "another pool's handle is treated as a destroyed object's" {
  (from, to) = each((1, 2), (2, 1))
  var a = Worker.new(from), b = Worker.new(to)
  for stray in a.objects {
    expect not b.scene.has(stray)
    expect b.scene.get(stray, b.mass) is none and b.scene.mix_of(stray) is none
    expect b.scene.set(stray, b.mass, [9, 9, 9, 9]) fails :no_such_object
    expect b.scene.add(edit b.pool, stray, b.tag, []) fails :no_such_object
    expect b.scene.remove(edit b.pool, stray, b.mass) fails :no_such_object
    expect b.scene.destroy(edit b.pool, stray) fails :no_such_object
  }

  expect b.scene.object_count() == 10_000 and b.total_mass() == 10_000 * to
  expect not Set.of(a.objects).has_any(Set.of(b.objects))
}

test "workers that create objects in parallel get different handles" {
  numbers: List<PoolNumber> = [0, 1, 512, 1023]
  lists = cores.map(numbers, number => Worker.new(number).objects)
  expect Set.of(lists.flat_map(objects => objects)).size == 40_000
}

// Sets up pools 1 and 2, and returns the message that a misuse of them panics with, if it does.
fn panic_of(misuse: concurrent fn(edit Worker, edit Worker) fails Problem) -> Text? {
  sim.allow_panics(1)
  tasks.isolated(() => {
    var a = Worker.new(1), b = Worker.new(2)
    misuse(edit a, edit b)
  }) catch _ {
    return runtime.last_stop()?.message
  }

  none
}

const foreign_scene = "the scene is another pool's"
const foreign_component = "the component is another pool's"
const foreign_mix = "the mix is another pool's"

type Call = create | destroy | add | remove | reset | copy_all | copy_listed
type State = live | stale | emptied | reset

test "a scene panics on another pool, whatever it holds and whatever the other arguments are" {
  call = each(Call.all)
  state = each(State.all)
  message = panic_of((a, b) => {
    object = a.objects[0]
    match state {
      :live => {}
      :stale => a.scene.destroy(edit a.pool, object)
      :emptied => for other in a.objects { a.scene.destroy(edit a.pool, other) }
      :reset => a.scene.reset(edit a.pool)
    }

    match call {
      :create => a.scene.create(edit b.pool, b.mix)
      :destroy => a.scene.destroy(edit b.pool, object)
      :add => a.scene.add(edit b.pool, object, b.tag, [])
      :remove => a.scene.remove(edit b.pool, object, a.mass)
      :reset => a.scene.reset(edit b.pool)
      :copy_all => a.scene.copy_all(edit b.pool, b.scene)
      :copy_listed => a.scene.copy_listed(edit b.pool, b.scene, [object])
    }
  })

  expect message == foreign_scene
}

test "it panics on another pool even where its own would refuse the call" {
  expect panic_of((a, b) => a.scene.add(edit b.pool, a.objects[0], a.tag, [1])) == foreign_scene
  expect panic_of((a, b) => a.scene.remove(edit b.pool, a.objects[0], a.tag)) == foreign_scene
}

test "a scene belongs to no pool until its first create" {
  var a = Worker.new(1), b = Worker.new(2), scene = Scene.new()
  scene.reset(edit a.pool)
  expect scene.destroy(edit a.pool, a.objects[0]) fails :no_such_object
  expect scene.add(edit a.pool, a.objects[0], a.tag, []) fails :no_such_object
  expect scene.remove(edit a.pool, a.objects[0], a.mass) fails :no_such_object

  object = scene.create(edit b.pool, b.mix)
  expect scene.mix_of(object) == b.mix
}

type Selection = whole | nothing | one | unknown

test "a copy panics if the source is another pool's, whatever it holds and whatever is listed" {
  selection = each(Selection.all)
  (is_target_new, is_source_empty) = (each(false, true), each(false, true))
  message = panic_of((a, b) => {
    if is_target_new { b.scene = Scene.new() }
    if is_source_empty { a.scene.reset(edit a.pool) }
    match selection {
      :whole => b.scene.copy_all(edit b.pool, a.scene)
      :nothing => b.scene.copy_listed(edit b.pool, a.scene, [])
      :one => b.scene.copy_listed(edit b.pool, a.scene, a.objects[..1])
      :unknown => b.scene.copy_listed(edit b.pool, a.scene, b.objects[..1])
    }
  })

  expect message == foreign_scene
}

test "a copy panics if only the target is another pool's, even with an empty list" {
  expect panic_of((a, b) => b.scene.copy_all(edit a.pool, a.scene)) == foreign_scene
  expect panic_of((a, b) => b.scene.copy_listed(edit a.pool, a.scene, [])) == foreign_scene
}

test "a restore panics if either scene is another pool's, even if it names no copies" {
  (is_target_foreign, is_source_foreign) = each((true, true), (true, false), (false, true))
  count = each(0, 3)
  message = panic_of((a, b) => {
    var scene = Scene.new()
    scene.create(edit a.pool, a.mix)
    copies = scene.copy_listed(edit a.pool, a.scene, a.objects[..count])
    if not is_target_foreign { scene = Scene.new() }
    scene.restore(edit b.pool, if is_source_foreign { a.scene } else { b.scene }, copies)
  })

  expect message == foreign_scene
}

test "a scene belongs to the pool of its first copy, unless that had no objects" {
  (is_source_empty, is_listed) = (each(false, true), each(false, true))
  message = panic_of((a, b) => {
    var scene = Scene.new()
    if is_source_empty { a.scene.reset(edit a.pool) }
    if is_listed {
      scene.copy_listed(edit a.pool, a.scene, a.objects[..a.scene.object_count()])
    } else {
      scene.copy_all(edit a.pool, a.scene)
    }

    scene.create(edit b.pool, b.mix)
  })

  expect message == if is_source_empty { none } else { foreign_scene }
}

test "an empty list or a refused one leaves a new scene free to take any pool" {
  var a = Worker.new(1), b = Worker.new(2), scene = Scene.new()
  scene.copy_listed(edit a.pool, a.scene, [])
  expect scene.copy_listed(edit a.pool, a.scene, [a.objects[0], b.objects[0]]) fails :no_such_object

  object = scene.create(edit b.pool, b.mix)
  expect scene.mix_of(object) == b.mix
}

test "no object has another pool's component, though it was registered just as its own was" {
  var a = Worker.new(1), b = Worker.new(2), batches = 0
  object = b.objects[0]
  expect b.scene.set(object, a.mass, [9, 9, 9, 9]) fails :component_absent
  expect b.scene.remove(edit b.pool, object, a.mass) fails :component_absent
  expect b.scene.get(object, a.mass) is none and b.pool.offset(b.mix, a.mass) is none
  b.scene.scan(b.mass, (_, batch) => {
    expect not batch.has(a.mass) and batch.values(a.mass) is none
  })

  b.scene.scan(a.mass, (_, _) => batches += 1)
  b.scene.update(a.mass, (_, _) => batches += 1)
  expect batches == 0 and b.total_mass() == 20_000
  expect a.mass != b.mass and a.tag != b.tag
}

test "a missing object is reported first, and then a wrong size, whatever the component is" {
  var a = Worker.new(1), b = Worker.new(2)
  heat = a.pool.register(8, 8)
  (live, destroyed) = (a.objects[0], a.objects[1])
  a.scene.destroy(edit a.pool, destroyed)

  expect a.scene.add(edit a.pool, destroyed, b.mass, [1, 2, 3]) fails :no_such_object
  expect a.scene.add(edit a.pool, live, b.mass, [1, 2, 3]) fails :wrong_size(4, 3)
  expect a.scene.add(edit a.pool, live, a.mass, [1, 2, 3]) fails :wrong_size(4, 3)
  expect a.scene.set(live, heat, [1, 2, 3]) fails :wrong_size(8, 3)
  expect a.scene.set(destroyed, heat, [1, 2, 3]) fails :no_such_object
}

test "mix and add panic on another pool's component, even along a cached route" {
  expect panic_of((a, b) => _ = b.pool.mix([a.mass])) == foreign_component

  is_route_cached = each(false, true)
  message = panic_of((a, b) => {
    if is_route_cached { b.scene.add(edit b.pool, b.objects[1], b.tag, []) }
    b.scene.add(edit b.pool, b.objects[0], a.tag, [])
  })

  expect message == foreign_component
}

test "create, capacity and offset panic on another pool's mix, even the empty one" {
  (first, second) = (Worker.new(1), Worker.new(2))
  (stray, own) = each((first.mix, second.mix), (first.empty_mix, second.empty_mix))
  expect panic_of((_, b) => b.scene.create(edit b.pool, stray)) == foreign_mix
  expect panic_of((_, b) => _ = b.pool.capacity(stray)) == foreign_mix
  expect panic_of((_, b) => _ = b.pool.offset(stray, b.mass)) == foreign_mix
  expect stray != own
}

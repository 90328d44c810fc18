// Pools with different numbers never take each other's things for their own, even if they were set
// up by the same calls.

import entities { Component, Handle, Mix, Pool, PoolNumber, Problem, Scene }
import runtime
import sim
import tasks

type Worker {
  pool: Pool,
  mass: Component,
  tag: Component,
  mix: Mix,
  scene: Scene,
  objects: List<Handle>,
}

// Each object's mass is the pool's number.
fn Worker.new(number: PoolNumber) -> Worker {
  var pool = Pool.new(number: number), scene = Scene.new()
  mass = pool.register(4, 4)
  tag = pool.register(0, 1)
  mix = pool.mix([mass])
  objects = List.filled_by(10_000, _ => scene.create(edit pool, mix))
  for object in objects { scene.set(object, mass, u32(number).le_bytes()) }
  Worker { pool, mass, tag, mix, scene, objects }
}

fn Worker.total_mass(self) -> Int {
  var total = 0
  @scene.scan(@mass, (masses, batch) => {
    for i in 0..batch.handles.size { total += masses.load_le32(4 * i) }
  })

  total
}

test "another pool's handle is treated as a destroyed object's" {
  (from, to) = each((1, 2), (2, 1))
  var a = Worker.new(from), b = Worker.new(to)
  for stray in a.objects {
    expect not b.scene.has(stray)
    expect b.scene.get(stray, b.mass) is none and b.scene.mix_of(stray) is none
    expect b.scene.set(stray, b.mass, [9, 9, 9, 9]) fails :no_such_object
    expect b.scene.add(edit b.pool, stray, b.tag, []) fails :no_such_object
    expect b.scene.remove(edit b.pool, stray, b.mass) fails :no_such_object
    expect b.scene.destroy(edit b.pool, stray) fails :no_such_object
  }

  expect b.scene.object_count() == 10_000 and b.total_mass() == 10_000 * to
  expect not Set.of(a.objects).has_any(Set.of(b.objects))
}

// Sets up pools 1 and 2, and returns the message that a misuse of them panics with, if it does.
fn panic_of(misuse: concurrent fn(edit Worker, edit Worker) fails Problem) -> Text? {
  sim.allow_panics(1)
  tasks.isolated(() => {
    var a = Worker.new(1), b = Worker.new(2)
    misuse(edit a, edit b)
  }) catch _ {
    return runtime.last_stop()?.message
  }

  none
}

const foreign_scene = "the scene is another pool's"

type Call = create | destroy | add | remove | reset
type State = live | stale | emptied | reset

test "a scene panics on another pool, whatever it holds and whatever the other arguments are" {
  call = each(Call.all)
  state = each(State.all)
  message = panic_of((a, b) => {
    object = a.objects[0]
    match state {
      :live => {}
      :stale => a.scene.destroy(edit a.pool, object)
      :emptied => for other in a.objects { a.scene.destroy(edit a.pool, other) }
      :reset => a.scene.reset(edit a.pool)
    }

    match call {
      :create => a.scene.create(edit b.pool, b.mix)
      :destroy => a.scene.destroy(edit b.pool, object)
      :add => a.scene.add(edit b.pool, object, b.tag, [])
      :remove => a.scene.remove(edit b.pool, object, a.mass)
      :reset => a.scene.reset(edit b.pool)
    }
  })

  expect message == foreign_scene
}

test "it panics on another pool even where its own would refuse the call" {
  expect panic_of((a, b) => a.scene.add(edit b.pool, a.objects[0], a.tag, [1])) == foreign_scene
  expect panic_of((a, b) => a.scene.remove(edit b.pool, a.objects[0], a.tag)) == foreign_scene
}

test "a scene belongs to no pool until its first create" {
  var a = Worker.new(1), b = Worker.new(2), scene = Scene.new()
  scene.reset(edit a.pool)
  expect scene.destroy(edit a.pool, a.objects[0]) fails :no_such_object
  expect scene.add(edit a.pool, a.objects[0], a.tag, []) fails :no_such_object
  expect scene.remove(edit a.pool, a.objects[0], a.mass) fails :no_such_object

  object = scene.create(edit b.pool, b.mix)
  expect scene.mix_of(object) == b.mix
}

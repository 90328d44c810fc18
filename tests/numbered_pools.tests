// Pools with different numbers never take each other's things for their own, even if they were set
// up by the same calls.

import entities { Component, Handle, Mix, Pool, PoolNumber, Scene }

type Worker {
  pool: Pool,
  mass: Component,
  tag: Component,
  mix: Mix,
  scene: Scene,
  objects: List<Handle>,
}

// Each object's mass is the pool's number.
fn Worker.new(number: PoolNumber) -> Worker {
  var pool = Pool.new(number: number), scene = Scene.new()
  mass = pool.register(4, 4)
  tag = pool.register(0, 1)
  mix = pool.mix([mass])
  objects = List.filled_by(10_000, _ => scene.create(edit pool, mix))
  for object in objects { scene.set(object, mass, u32(number).le_bytes()) }
  Worker { pool, mass, tag, mix, scene, objects }
}

fn Worker.total_mass(self) -> Int {
  var total = 0
  @scene.scan(@mass, (masses, batch) => {
    for i in 0..batch.handles.size { total += masses.load_le32(4 * i) }
  })

  total
}

test "another pool's handle is treated as a destroyed object's" {
  (from, to) = each((1, 2), (2, 1))
  var a = Worker.new(from), b = Worker.new(to)
  for stray in a.objects {
    expect not b.scene.has(stray)
    expect b.scene.get(stray, b.mass) is none and b.scene.mix_of(stray) is none
    expect b.scene.set(stray, b.mass, [9, 9, 9, 9]) fails :no_such_object
    expect b.scene.add(edit b.pool, stray, b.tag, []) fails :no_such_object
    expect b.scene.remove(edit b.pool, stray, b.mass) fails :no_such_object
    expect b.scene.destroy(edit b.pool, stray) fails :no_such_object
  }

  expect b.scene.object_count() == 10_000 and b.total_mass() == 10_000 * to
  expect not Set.of(a.objects).has_any(Set.of(b.objects))
}

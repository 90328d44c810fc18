import entities { Pool, Scene }

test "the chunk count follows every kind of call" {
  var pool = Pool.new(chunk_size: 64), scene = Scene.new(), twin = Scene.new()
  mass = pool.register(4, 4)
  heat = pool.register(8, 8)
  tag = pool.register(0, 4)
  objects = List.filled_by(17, _ => scene.create(edit pool, pool.mix([mass])))
  expect scene.chunk_count() == 2
  scene.add(edit pool, objects[0], heat, u64(1).le_bytes())
  expect scene.chunk_count() == 2
  scene.add(edit pool, objects[1], tag, [])
  expect scene.chunk_count() == 3
  scene.remove(edit pool, objects[1], mass)
  expect scene.chunk_count() == 2

  copies = twin.copy_all(edit pool, scene)
  expect twin.chunk_count() == 2
  twin.add(edit pool, try copies.get(objects[1]), mass, u32(1).le_bytes())
  expect twin.chunk_count() == 3
  twin.restore(edit pool, scene, copies)
  expect twin.chunk_count() == 2
  twin.destroy(edit pool, try copies.get(objects[0]))
  expect twin.chunk_count() == 1
  expect twin.restore(edit pool, scene, copies) fails :no_such_object
  expect twin.chunk_count() == 1
  twin.reset(edit pool)
  expect twin.chunk_count() == 0 and scene.chunk_count() == 2
}

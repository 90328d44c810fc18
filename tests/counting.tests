import entities { Scene }
import ./workshop { Workshop }

test "the chunk count follows every kind of call" {
  var shop = Workshop.new(), scene = Scene.new(), twin = Scene.new()
  objects = List.filled_by(17, _ => scene.create(edit shop.pool, shop.pool.mix([shop.mass])))
  expect scene.chunk_count() == 2
  scene.add(edit shop.pool, objects[0], shop.heat, u64(1).le_bytes())
  expect scene.chunk_count() == 2
  scene.add(edit shop.pool, objects[1], shop.tag, [])
  expect scene.chunk_count() == 3
  scene.remove(edit shop.pool, objects[1], shop.mass)
  expect scene.chunk_count() == 2

  copies = twin.copy_all(edit shop.pool, scene)
  expect twin.chunk_count() == 2
  twin.add(edit shop.pool, try copies.get(objects[1]), shop.mass, u32(1).le_bytes())
  expect twin.chunk_count() == 3
  twin.restore(edit shop.pool, scene, copies)
  expect twin.chunk_count() == 2
  twin.destroy(edit shop.pool, try copies.get(objects[0]))
  expect twin.chunk_count() == 1
  expect twin.restore(edit shop.pool, scene, copies) fails :no_such_object
  expect twin.chunk_count() == 1
  twin.reset(edit shop.pool)
  expect twin.chunk_count() == 0 and scene.chunk_count() == 2
}

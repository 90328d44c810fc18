import entities { Pool, Scene }
import ./workshop { Workshop, batch_sizes, copies_of, create_with, link_to }

const no_links = [u8(0); 16]

test "a robot is put back under its handles, as often as it's asked" {
  var shop = Workshop.of_three_parts(), scene = Scene.new()
  copies = scene.copy_all(edit shop.pool, shop.robot)
  parts = copies_of(shop.parts, copies)
  scene.set(parts[0], shop.mass, u32(7).le_bytes())
  scene.set(parts[1], shop.mass, u32(9).le_bytes())
  scene.set(parts[2], shop.joint, no_links)

  scene.restore(edit shop.pool, shop.robot, copies)
  expect shop.mass_of(scene, parts[0]) == 3 and shop.mass_of(scene, parts[1]) == 5
  expect shop.ends_of(scene, parts[2]) == parts[..2].map(link_to)
  expect scene.object_count() == 3 and scene.chunk_count() == 2

  scene.set(parts[0], shop.mass, u32(8).le_bytes())
  scene.restore(edit shop.pool, shop.robot, copies)
  expect shop.mass_of(scene, parts[0]) == 3
}

test "the other robots stay as they are, and scans keep their order" {
  var shop = Workshop.of_three_parts(), scene = Scene.new()
  results = List.filled_by(3, _ => scene.copy_all(edit shop.pool, shop.robot))
  robots = results.map(copies => copies_of(shop.parts, copies))
  for i, parts in robots {
    scene.set(parts[0], shop.mass, u32(11 + 2 * i).le_bytes())
    scene.set(parts[1], shop.mass, u32(12 + 2 * i).le_bytes())
    scene.set(parts[2], shop.joint, no_links)
  }

  expect shop.masses(scene) == [11, 12, 13, 14, 15, 16]
  scene.restore(edit shop.pool, shop.robot, results[1])
  expect shop.masses(scene) == [11, 12, 3, 5, 15, 16]
  expect shop.ends_of(scene, robots[1][2]) == robots[1][..2].map(link_to)
  for other in [0, 2] {
    expect (try scene.get(robots[other][2], shop.joint)) == no_links
  }
}

test "a copy loses the components that it gained, and regains those that it lost" {
  var shop = Workshop.of_three_parts(), scene = Scene.new()
  copies = scene.copy_all(edit shop.pool, shop.robot)
  parts = copies_of(shop.parts, copies)
  scene.add(edit shop.pool, parts[0], shop.heat, u64(40).le_bytes())
  scene.add(edit shop.pool, parts[0], shop.tag, [])
  scene.remove(edit shop.pool, parts[1], shop.mass)

  scene.restore(edit shop.pool, shop.robot, copies)
  for body in parts[..2] { expect scene.mix_of(body) == shop.pool.mix([shop.mass]) }
  expect shop.mass_of(scene, parts[0]) == 3 and shop.mass_of(scene, parts[1]) == 5
  expect batch_sizes(scene, shop.mass) == [2]
  expect batch_sizes(scene, shop.heat).is_empty() and batch_sizes(scene, shop.tag).is_empty()
  expect scene.object_count() == 3 and scene.chunk_count() == 2
}

test "links to and from the target's other objects still hold" {
  var shop = Workshop.of_three_parts(), scene = Scene.new()
  floor = create_with(edit scene, edit shop.pool, shop.mass, u32(100).le_bytes())
  shop.robot.set(shop.parts[2], shop.joint, link_to(shop.parts[0]) + link_to(floor))
  copies = scene.copy_all(edit shop.pool, shop.robot)
  parts = copies_of(shop.parts, copies)
  target = link_to(parts[0])
  camera = create_with(edit scene, edit shop.pool, shop.joint, target + target)
  scene.set(parts[0], shop.mass, u32(7).le_bytes())
  scene.set(floor, shop.mass, u32(101).le_bytes())
  scene.set(parts[2], shop.joint, no_links)

  scene.restore(edit shop.pool, shop.robot, copies)
  expect shop.linked_masses(scene, shop.ends_of(scene, parts[2])) == [3, 101]
  expect shop.ends_of(scene, camera) == [target, target]
  expect shop.linked_masses(scene, shop.ends_of(scene, camera)) == [3, 3]
}

test "the originals are taken as they are now, and the source's other objects are ignored" {
  var shop = Workshop.of_three_parts(), scene = Scene.new()
  (first, second, hinge) = (shop.parts[0], shop.parts[1], shop.parts[2])
  copies = scene.copy_listed(edit shop.pool, shop.robot, [hinge, second])
  shop.robot.set(second, shop.mass, u32(6).le_bytes())
  shop.robot.add(edit shop.pool, second, shop.tag, [])
  _ = create_with(edit shop.robot, edit shop.pool, shop.mass, u32(4).le_bytes())
  shop.robot.destroy(edit shop.pool, first)

  scene.restore(edit shop.pool, shop.robot, copies)
  body = try copies.get(second)
  expect scene.object_count() == 2 and shop.mass_of(scene, body) == 6
  expect scene.mix_of(body) == shop.pool.mix([shop.mass, shop.tag])
  ends = shop.ends_of(scene, try copies.get(hinge))
  expect ends[0] == link_to(first) and shop.linked_masses(scene, ends) == [none, 6]
}

test "it's refused if an original is gone, and changes nothing" {
  var shop = Workshop.of_three_parts(), scene = Scene.new()
  copies = scene.copy_all(edit shop.pool, shop.robot)
  parts = copies_of(shop.parts, copies)
  scene.set(parts[0], shop.mass, u32(7).le_bytes())
  scene.add(edit shop.pool, parts[1], shop.heat, u64(40).le_bytes())
  shop.robot.destroy(edit shop.pool, shop.parts[2])

  expect scene.restore(edit shop.pool, shop.robot, copies) fails :no_such_object
  expect shop.mass_of(scene, parts[0]) == 7
  expect (try scene.get(parts[1], shop.heat)) == u64(40).le_bytes()
  expect scene.object_count() == 3 and scene.chunk_count() == 3
  expect shop.pool.free_chunk_count() == 1
}

test "it's refused if a copy has been destroyed, whose handle stays dead" {
  var shop = Workshop.of_three_parts(), scene = Scene.new()
  copies = scene.copy_all(edit shop.pool, shop.robot)
  parts = copies_of(shop.parts, copies)
  scene.set(parts[0], shop.mass, u32(7).le_bytes())
  scene.destroy(edit shop.pool, parts[2])

  expect scene.restore(edit shop.pool, shop.robot, copies) fails :no_such_object
  expect shop.masses(scene) == [7, 5] and not scene.has(parts[2]) and scene.object_count() == 2
}

test "an old result can't overwrite a later episode's robot, or another scene's" {
  var shop = Workshop.of_three_parts(), scene = Scene.new()
  copies = scene.copy_all(edit shop.pool, shop.robot)
  if each(false, true) { scene.reset(edit shop.pool) } else { scene = Scene.new() }
  expect scene.restore(edit shop.pool, shop.robot, copies) fails :no_such_object

  parts = copies_of(shop.parts, scene.copy_all(edit shop.pool, shop.robot))
  scene.set(parts[0], shop.mass, u32(7).le_bytes())
  expect scene.restore(edit shop.pool, shop.robot, copies) fails :no_such_object
  expect shop.robot.restore(edit shop.pool, scene, copies) fails :no_such_object
  expect shop.masses(scene) == [7, 5] and shop.masses(shop.robot) == [3, 5]
}

test "a copy trades one component for another, though no chunk could hold both" {
  var pool = Pool.new(chunk_size: 64), source = Scene.new(), scene = Scene.new()
  (first, second) = (pool.register(40, 8), pool.register(40, 8))
  bytes = List.filled_by(40, i => u8(i + 1))
  original = create_with(edit source, edit pool, first, bytes)
  copies = scene.copy_all(edit pool, source)
  duplicate = try copies.get(original)
  scene.remove(edit pool, duplicate, first)
  scene.add(edit pool, duplicate, second, [u8(9); 40])

  scene.restore(edit pool, source, copies)
  expect scene.mix_of(duplicate) == pool.mix([first]) and (try scene.get(duplicate, first)) == bytes
  expect scene.object_count() == 1 and scene.chunk_count() == 1
}

test "a result that names no copies leaves a new scene free to take any pool" {
  var shop = Workshop.of_three_parts(1), other = Pool.new(64, 2), scene = Scene.new()
  copies = scene.copy_listed(edit shop.pool, shop.robot, [])
  scene.restore(edit shop.pool, shop.robot, copies)
  expect scene.object_count() == 0

  object = scene.create(edit other, other.mix([]))
  expect scene.has(object)
}

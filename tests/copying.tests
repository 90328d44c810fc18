import entities { Pool, Scene }
import ./workshop { Workshop, batch_sizes, copies_of, create_with, link_to }

test "a copy of the robot has its objects, under new handles" {
  var shop = Workshop.new(), scene = Scene.new()
  copies = scene.copy_all(edit shop.pool, shop.robot)
  parts = copies_of(shop.parts, copies)
  expect scene.object_count() == 5 and scene.chunk_count() == 2
  for i, original in shop.parts {
    expect scene.has(parts[i]) and scene.mix_of(parts[i]) == shop.robot.mix_of(original)
    expect not scene.has(original) and not shop.robot.has(parts[i]) and copies.get(parts[i]) is none
  }

  ends = shop.ends_of(scene, parts[2])
  expect shop.linked_masses(scene, ends) == [3, 5]
  expect shop.linked_masses(shop.robot, ends) == [none, none]

  scene.set(parts[0], shop.mass, u32(7).le_bytes())
  expect shop.masses(scene) == [7, 5] and shop.mass_of(shop.robot, shop.parts[0]) == 3
}

test "nine robots share their chunks, and nine more reuse them" {
  var shop = Workshop.new(), scene = Scene.new()
  results = List.filled_by(9, _ => scene.copy_all(edit shop.pool, shop.robot))
  robots = results.map(copies => copies_of(shop.parts, copies))
  expect scene.object_count() == 45 and scene.chunk_count() == 5
  expect batch_sizes(scene, shop.mass) == [16, 2]
  expect shop.masses(scene) == List.filled_by(18, i => u32(if i % 2 == 0 { 3 } else { 5 }))
  expect batch_sizes(scene, shop.joint) == [4, 4, 1] and batch_sizes(scene, shop.tag) == [9]
  for parts in robots {
    expect shop.ends_of(scene, parts[2]) == parts[..2].map(link_to)
  }

  scene.reset(edit shop.pool)
  expect shop.pool.free_chunk_count() == 5
  for _ in 0..9 { scene.copy_all(edit shop.pool, shop.robot) }
  expect shop.pool.free_chunk_count() == 0 and scene.chunk_count() == 5
  expect not robots.any(parts => parts.any(object => scene.has(object)))

  shop.robot.reset(edit shop.pool)
  expect copies_of(shop.parts, results[0]) == robots[0]
}

test "only a link to an object that was copied with it changes" {
  var shop = Workshop.new(), source = Scene.new(), scene = Scene.new()
  name = shop.pool.register(8, 8)
  floor = create_with(edit scene, edit shop.pool, shop.mass, u32(100).le_bytes())
  body = create_with(edit source, edit shop.pool, shop.mass, u32(3).le_bytes())
  source.add(edit shop.pool, body, name, body.to_bytes())
  destroyed = source.create(edit shop.pool, shop.pool.mix([]))
  source.destroy(edit shop.pool, destroyed)
  hinges = List.filled_by(5, _ => source.create(edit shop.pool, shop.pool.mix([shop.joint])))
  kept = [link_to(floor), List.filled(8, u8(0)), link_to(destroyed), List.filled(8, u8(255))]
  for i, end in kept[..] + [link_to(hinges[4])] {
    source.set(hinges[i], shop.joint, link_to(body) + end)
  }

  copies = scene.copy_all(edit shop.pool, source)
  new_body = try copies.get(body)
  new_hinges = copies_of(hinges, copies)
  for i, end in kept[..] + [link_to(new_hinges[4])] {
    expect shop.ends_of(scene, new_hinges[i]) == [link_to(new_body), end]
  }

  expect shop.linked_masses(scene, shop.ends_of(scene, new_hinges[0])) == [3, 100]
  expect (try scene.get(new_body, name)) == body.to_bytes()
}

test "a link that isn't aligned changes, and the bytes around it don't" {
  var pool = Pool.new(chunk_size: 64), source = Scene.new(), scene = Scene.new()
  parent = pool.register(12, 16, links: [1])
  object = source.create(edit pool, pool.mix([parent]))
  source.set(object, parent, [u8(7)] + link_to(object) + [u8(8), 9, 10])

  duplicate = try scene.copy_all(edit pool, source).get(object)
  expect (try scene.get(duplicate, parent)) == [u8(7)] + link_to(duplicate) + [u8(8), 9, 10]
}

test "a later copy leaves alone the links of objects that are already there" {
  var shop = Workshop.new(), scene = Scene.new()
  ends = shop.ends_of(shop.robot, shop.parts[2])
  hinge = create_with(edit scene, edit shop.pool, shop.joint, ends[0] + ends[1])
  scene.copy_all(edit shop.pool, shop.robot)
  expect shop.ends_of(scene, hinge) == ends
}

test "a list copies each of its objects once, in the order that they're first listed" {
  var shop = Workshop.new(), scene = Scene.new()
  (first, second, hinge) = (shop.parts[0], shop.parts[1], shop.parts[2])
  copies = scene.copy_listed(edit shop.pool, shop.robot, [hinge, second, hinge])
  new_hinge = try copies.get(hinge)
  ends = shop.ends_of(scene, new_hinge)
  expect scene.object_count() == 2 and copies.get(first) is none
  expect ends[0] == link_to(first) and shop.linked_masses(scene, ends) == [none, 5]

  scene.copy_listed(edit shop.pool, shop.robot, [second, first])
  expect shop.masses(scene) == [5, 5, 3] and shop.ends_of(scene, new_hinge) == ends

  expect scene.copy_listed(edit shop.pool, shop.robot, [first, new_hinge]) fails :no_such_object
  expect scene.object_count() == 4 and scene.chunk_count() == 2
}

test "a list that's empty or refused doesn't even change the handles that come next" {
  var shop = Workshop.new(), twin = Workshop.new(), scene = Scene.new(), twin_scene = Scene.new()
  shop.robot.destroy(edit shop.pool, shop.parts[4])
  expect scene.copy_listed(edit shop.pool, shop.robot, shop.parts) fails :no_such_object
  scene.copy_listed(edit shop.pool, shop.robot, [])

  expect scene.create(edit shop.pool, shop.pool.mix([]))
    == twin_scene.create(edit twin.pool, twin.pool.mix([]))
}

test "a mix that's empty in the source keeps its place in the copy's scans" {
  var shop = Workshop.new(), source = Scene.new(), scene = Scene.new()
  if each(false, true) {
    scene.create(edit shop.pool, shop.pool.mix([shop.mass, shop.tag]))
    scene.reset(edit shop.pool)
  }

  first = create_with(edit source, edit shop.pool, shop.mass, u32(1).le_bytes())
  second = source.create(edit shop.pool, shop.pool.mix([shop.mass, shop.tag]))
  source.set(second, shop.mass, u32(2).le_bytes())
  source.destroy(edit shop.pool, first)
  scene.copy_all(edit shop.pool, source)

  _ = create_with(edit source, edit shop.pool, shop.mass, u32(3).le_bytes())
  _ = create_with(edit scene, edit shop.pool, shop.mass, u32(3).le_bytes())
  expect shop.masses(source) == [3, 2] and shop.masses(scene) == [3, 2]
}

test "copying a source whose objects are all gone leaves no mark on the scans" {
  var shop = Workshop.new(), scene = Scene.new()
  for object in shop.parts { shop.robot.destroy(edit shop.pool, object) }
  expect scene.copy_all(edit shop.pool, shop.robot).get(shop.parts[0]) is none

  scene.create(edit shop.pool, shop.pool.mix([shop.mass, shop.tag]))
  _ = create_with(edit scene, edit shop.pool, shop.mass, u32(3).le_bytes())
  expect shop.masses(scene) == [0, 3]
}

test "an object that's created after a copy is all zeros, even in a used chunk" {
  var shop = Workshop.new(), scene = Scene.new()
  for _ in 0..8 { scene.copy_all(edit shop.pool, shop.robot) }
  scene.reset(edit shop.pool)

  for _ in 0..each(1, 2, 3) { scene.copy_all(edit shop.pool, shop.robot) }
  for _ in 0..16 {
    body = scene.create(edit shop.pool, shop.pool.mix([shop.mass]))
    expect shop.mass_of(scene, body) == 0
  }
}

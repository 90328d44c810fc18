import entities { Handle, Pool, Scene }
import ./workshop { Workshop }

fn finds(scene: Scene, link: [u8]) -> Bool {
  Handle.from_bytes(link) is some(object) and scene.has(object)
}

// Returns a scene with one object, and that object's bytes.
fn scene_of_one(take pool: Pool) -> (Scene, [u8; 8]) {
  var scene = Scene.new()
  object = scene.create(edit pool, pool.mix([]))
  expect Handle.from_bytes(object.to_bytes()) == object
  (scene, object.to_bytes())
}

test "a joint finds its bodies through their moves, and nothing once they're gone" {
  var shop = Workshop.of_three_parts(number: each(0, 1023))
  (first, second, hinge) = (shop.parts[0], shop.parts[1], shop.parts[2])
  sensor = shop.pool.register(1, 1)
  body = shop.pool.mix([shop.mass])
  for object in [first, hinge] { shop.robot.add(edit shop.pool, object, sensor, [1]) }

  var masses = List<u32?>()
  shop.robot.scan(shop.joint, (joints, _) => {
    for link in joints.chunks(8) { masses.push(shop.linked_mass(shop.robot, link)) }
  })

  expect masses == [3, 5]

  shop.robot.destroy(edit shop.pool, second)
  for _ in 0..1000 { shop.robot.create(edit shop.pool, body) }
  ends = shop.ends_of(shop.robot, hinge)
  expect shop.linked_mass(shop.robot, ends[0]) == 3 and not finds(shop.robot, ends[1])

  shop.robot.reset(edit shop.pool)
  for _ in 0..1000 { shop.robot.create(edit shop.pool, body) }
  expect not finds(shop.robot, ends[0]) and not finds(shop.robot, ends[1])
}

test "a joint that was never set links nothing, not even the first object ever" {
  var pool = Pool.new(), scene = Scene.new()
  joint = pool.register(16, 8)
  hinge = scene.create(edit pool, pool.mix([joint]))
  links = try scene.get(hinge, joint)
  expect not finds(scene, links[..8]) and not finds(scene, links[8..])
}

test "each of the 1,024 pools gives different bytes, which are found in its own scene alone" {
  worlds = List.filled_by(1024, number => scene_of_one(Pool.new(number: number)))
  links = worlds.map(world => world.1)
  expect Set.of(links).size == 1024 and not links.has([0; 8])
  for (scene, own) in worlds { expect links.filter(link => finds(scene, link)) == [own] }
  expect scene_of_one(Pool.new()).1 == links[0]
}

test "the same calls give the same bytes on every run" {
  expect scene_of_one(Pool.new()).1 == [1, 0, 0, 0, 0, 0, 0, 0]
  expect scene_of_one(Pool.new(number: 1023)).1 == [1, 0, 0, 0, 0, 0, 0xf0, 0x3f]
}

test "damaged bytes find nothing" {
  (scene, link) = scene_of_one(Pool.new(number: each(0, 1, 1023)))
  expect finds(scene, link) and not finds(scene, [255; 8])
  for bit in 0..64 {
    var flipped = copy link
    flipped[bit / 8] ^= 1 << (bit % 8)
    expect not finds(scene, flipped)
  }

  longer = concat([link, [0]])
  for size in [0, 7, 9] { expect Handle.from_bytes(longer[..size]) is none }
}

test "bytes that give a handle are that handle's own" (drawn: u64) {
  for number in [drawn, (1 << 63) - 1, 1 << 63, (1 << 63) + 1] {
    bytes = number.le_bytes()
    if Handle.from_bytes(bytes) is some(handle) {
      expect handle.to_bytes() == bytes and not Scene.new().has(handle)
    }
  }
}

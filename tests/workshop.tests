// The robot that several files of tests share, and ways to look at it.

import entities { Component, Copies, Handle, Pool, PoolNumber, Scene }

// A pool, and a scene that has a robot.
pub data Workshop {
  pool: Pool,
  mass: Component,
  heat: Component,
  joint: Component,
  tag: Component,
  robot: Scene,
  parts: List<Handle> = [],
}

// Its parts are two bodies, and a hinge between them.
pub fn Workshop.of_three_parts(number: PoolNumber = 0) -> Workshop {
  var pool = Pool.new(64, number), robot = Scene.new()
  mass = pool.register(4, 4)
  heat = pool.register(8, 8)
  joint = pool.register(16, 8, links: [0, 8])
  tag = pool.register(0, 1)
  first = create_with(edit robot, edit pool, mass, u32(3).le_bytes())
  second = create_with(edit robot, edit pool, mass, u32(5).le_bytes())
  hinge = create_with(edit robot, edit pool, joint, concat([first.to_bytes(), second.to_bytes()]))
  Workshop { pool, mass, heat, joint, tag, robot, parts: [first, second, hinge] }
}

// This one also has an object with only a tag, and one with no components.
pub fn Workshop.new() -> Workshop {
  var shop = Workshop.of_three_parts()
  shop.parts.push(create_with(edit shop.robot, edit shop.pool, shop.tag, []))
  shop.parts.push(shop.robot.create(edit shop.pool, shop.pool.mix([])))
  shop
}

pub fn create_with(
  edit scene: Scene,
  edit pool: Pool,
  component: Component,
  bytes: [u8],
) -> Handle {
  object = scene.create(edit pool, pool.mix([component]))
  scene.set(object, component, bytes)
  object
}

pub fn copies_of(originals: [Handle], copies: Copies) -> List<Handle> {
  originals.map(original => copies.get(original) else panic("each of these was copied"))
}

pub fn Workshop.mass_of(self, scene: Scene, object: Handle) -> u32? {
  (try scene.get(object, @mass)).load_le32(0)
}

pub fn Workshop.masses(self, scene: Scene) -> List<u32> {
  var masses = List<u32>()
  scene.scan(@mass, (values, _) => masses.extend(values.chunks(4).map(value => value.load_le32(0))))
  masses
}

pub fn Workshop.ends_of(self, scene: Scene, hinge: Handle) -> List<List<u8>> {
  (scene.get(hinge, @joint) else panic("a hinge has a joint")).chunks(8).map(link => copy link)
}

pub fn Workshop.linked_mass(self, scene: Scene, link: [u8]) -> u32? {
  @mass_of(scene, try Handle.from_bytes(link))
}

pub fn Workshop.linked_masses(self, scene: Scene, ends: [List<u8>]) -> List<u32?> {
  ends.map(link => @linked_mass(scene, link))
}

pub fn link_to(object: Handle) -> List<u8> { copy object.to_bytes()[..] }

pub fn batch_sizes(scene: Scene, component: Component) -> List<Int> {
  var sizes = List<Int>()
  scene.scan(component, (_, batch) => sizes.push(batch.handles.size))
  sizes
}

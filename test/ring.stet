// A copy of a million objects that are linked in a ring has to be a ring of its own, even
// once it has been broken and put back.
import entities { Component, Copies, Handle, Pool, Scene }

const count = 1_000_000

fn copy_of(original: Handle, copies: Copies) -> Handle {
  copies.get(original) else panic("every object was copied")
}

fn is_ring(scene: Scene, next: Component, first: Handle) -> Bool {
  var object = first, steps = 0
  while steps == 0 or (object != first and steps <= count) {
    link = scene.get(object, next) else panic("a link finds nothing")
    object = Handle.from_bytes(link) else panic("a link holds no handle")
    steps += 1
  }

  Console.print("{scene.chunk_count()} chunks, and the walk took {steps} steps")
  scene.chunk_count() == 489 and steps == count
}

fn main() -> u8 {
  var pool = Pool.new(), source = Scene.new(), scene = Scene.new(), broken = Scene.new()
  next = pool.register(size: 8, alignment: 8, links: [0])
  mix = pool.mix([next])
  ring = List.filled_by(count, _ => source.create(edit pool, mix))
  for i, object in ring { source.set(object, next, ring[(i + 1) % count].to_bytes()) }

  copies = scene.copy_all(edit pool, source)
  to_restore = broken.copy_all(edit pool, source)
  broken.update(next, (links, _) => links.fill(0))
  for i in 0..count by 2 { broken.remove(edit pool, copy_of(ring[i], to_restore), next) }
  broken.restore(edit pool, source, to_restore)
  source.reset(edit pool)

  if is_ring(scene, next, copy_of(ring[0], copies))
      and is_ring(broken, next, copy_of(ring[0], to_restore)) {
    0
  } else {
    1
  }
}

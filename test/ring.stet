// A copy of a million objects that are linked in a ring has to be a ring of its own.
import entities { Handle, Pool, Scene }

const count = 1_000_000

fn main() -> u8 {
  var pool = Pool.new(), source = Scene.new(), scene = Scene.new()
  next = pool.register(size: 8, alignment: 8, links: [0])
  mix = pool.mix([next])
  ring = List.filled_by(count, _ => source.create(edit pool, mix))
  for i, object in ring { source.set(object, next, ring[(i + 1) % count].to_bytes()) }

  copies = scene.copy_all(edit pool, source)
  source.reset(edit pool)

  first = copies.get(ring[0]) else panic("every object was copied")
  var object = first, steps = 0
  while steps == 0 or (object != first and steps <= count) {
    link = scene.get(object, next) else panic("a link finds nothing")
    object = Handle.from_bytes(link) else panic("a link holds no handle")
    steps += 1
  }

  Console.print("{scene.chunk_count()} chunks, and the walk took {steps} steps")
  if scene.chunk_count() == 489 and steps == count { 0 } else { 1 }
}

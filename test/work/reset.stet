// The reset whose work test/work.sh counts.
import entities { Pool, Scene }

// It fills six chunks, whatever their size, and has as many objects again that need no chunk.
// It may then reset the scene. Returns the number of free chunks at the end.
pub fn fill_and_reset(chunk_size: Size, is_reset: Bool) -> Size {
  var pool = Pool.new(chunk_size), scene = Scene.new()
  charge = pool.register(size: 1, alignment: 1)
  asleep = pool.register(size: 0, alignment: 1)
  for i in 0..6 * chunk_size {
    robot = scene.create(edit pool, pool.mix([charge]))
    if i % 2 == 0 { scene.add(edit pool, robot, asleep, []) }
    scene.create(edit pool, pool.mix([asleep]))
  }

  if is_reset { scene.reset(edit pool) }
  pool.free_chunk_count()
}

// The calls that say how much a scene and a pool hold, whose work test/work.sh counts.
import entities { Pool, Scene }

// It creates objects of 108 bytes, and frees as many chunks again as they have. It may then ask for
// each count. Returns the number of chunks if they all agree, and otherwise 0.
pub fn count_chunks(object_count: Size, is_asked: Bool) -> Int {
  var pool = Pool.new(), scene = Scene.new(), spare = Scene.new()
  mix = pool.mix([pool.register(size: 108, alignment: 4)])
  for _ in 0..object_count { scene.create(edit pool, mix) }
  spare.copy_all(edit pool, scene)
  spare.reset(edit pool)
  if not is_asked { return 0 }

  chunks = scene.chunk_count()
  if scene.object_count() == object_count and pool.free_chunk_count() == chunks {
    chunks
  } else {
    0
  }
}

// The copy whose work few.sh counts.
import entities { Pool, Scene }

// It builds a scene of hinges, and may then copy three of them. Returns the number of copies.
pub fn copy_a_few(hinge_count: Size, is_copied: Bool) -> Size {
  var pool = Pool.new(chunk_size: 64), source = Scene.new(), scene = Scene.new()
  joint = pool.register(size: 16, alignment: 8, links: [0, 8])
  mix = pool.mix([joint])
  hinges = List.filled_by(hinge_count, _ => source.create(edit pool, mix))
  if is_copied { scene.copy_listed(edit pool, source, hinges[..3]) }
  scene.object_count()
}

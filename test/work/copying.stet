// The copy and the restore whose work test/work.sh counts.
import entities { Pool, Scene }

// It builds a scene of hinges, and may then copy three of them. Returns the number of copies.
pub fn copy_a_few(hinge_count: Size, is_copied: Bool) -> Size {
  var pool = Pool.new(chunk_size: 64), source = Scene.new(), scene = Scene.new()
  joint = pool.register(size: 16, alignment: 8, links: [0, 8])
  mix = pool.mix([joint])
  hinges = List.filled_by(hinge_count, _ => source.create(edit pool, mix))
  if is_copied { scene.copy_listed(edit pool, source, hinges[..3]) }
  scene.object_count()
}

// It copies a robot of three hinges many times, moves a hinge of the first to another mix, and may
// then put that robot back. Returns the number of its hinges that have the right mix.
pub fn restore_one(robot_count: Size, is_restored: Bool) -> Size {
  var pool = Pool.new(chunk_size: 64), robot = Scene.new(), scene = Scene.new()
  joint = pool.register(size: 16, alignment: 8, links: [0, 8])
  mix = pool.mix([joint])
  hinges = List.filled_by(3, _ => robot.create(edit pool, mix))
  first = scene.copy_all(edit pool, robot)
  for _ in 1..robot_count { scene.copy_all(edit pool, robot) }

  parts = hinges.filter_map(hinge => first.get(hinge))
  scene.remove(edit pool, parts[0], joint)
  if is_restored { scene.restore(edit pool, robot, first) }
  parts.count(hinge => scene.mix_of(hinge) == mix)
}

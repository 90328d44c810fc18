// Loads whose memory is nearly all their pool's. Each reports the whole program's peak.
import entities { Mix, Pool, Scene }
import ./measure { Report, peak }

// One object keeps some components of 12 bytes, and gains and loses others at random. The answer
// has the sum of the values that it lost, and how many of those that it kept are intact.
pub fn walk(steps: Size, changing_count: Size, size: Size, kept_count: Size) -> Report {
  var pool = Pool.new(), scene = Scene.new(), x = 1, sum = 0
  kept = List.filled_by(kept_count, _ => pool.register(12, 4))
  changing = List.filled_by(changing_count, _ => pool.register(size, 4))
  object = scene.create(edit pool, pool.mix(kept))
  for i, component in kept { scene.set(object, component, [u8(i + 1); 12]) }

  var met = Set.of([scene.mix_of(object)])
  for step in 0..steps {
    x = 48_271 * x % 2_147_483_647
    component = changing[x / 7 % changing_count]
    if scene.get(object, component) is some(value) {
      if size > 0 { sum += value.load_le32(0) }
      scene.remove(edit pool, object, component)
    } else {
      scene.add(edit pool, object, component, u32(step).le_bytes()[..size])
    }

    met.add(scene.mix_of(object))
  }

  var intact = 0
  for i, component in kept {
    intact += Int(scene.get(object, component) == [u8(i + 1); 12])
  }

  Report { answer: "{met.size} mixes, sum {sum}, {intact} kept", taken: peak() }
}

pub fn name_lone_tags(count: Size) -> Report {
  var pool = Pool.new(), met = Set<Mix>()
  for _ in 0..count { met.add(pool.mix([pool.register(0, 4)])) }
  Report { answer: "{met.size} mixes", taken: peak() }
}

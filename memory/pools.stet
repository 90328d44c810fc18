// Loads whose memory is nearly all their pool's. Each reports the whole program's peak.
import entities { Component, Handle, Mix, Pool, Scene }
import random { Rng }
import ./changes { toggle }
import ./measure { Report, Tally, peak }

// One object keeps some components of 12 bytes, and gains and loses others at random. The answer
// has the sum of the values that it lost, and how many of those that it kept are intact.
pub fn walk(steps: Size, changing_count: Size, size: Size, kept_count: Size) -> Report {
  var pool = Pool.new(), scene = Scene.new(), x = 1, sum = 0
  kept = List.filled_by(kept_count, _ => pool.register(12, 4))
  changing = List.filled_by(changing_count, _ => pool.register(size, 4))
  object = scene.create(edit pool, pool.mix(kept))
  for i, component in kept { scene.set(object, component, [u8.wrap(i + 1); 12]) }

  var met = Tally.new(), member_count: Int = kept_count
  met.add(mix_of(scene, object), member_count)
  for step in 0..steps {
    x = 48_271 * x % 2_147_483_647
    component = changing[x / 7 % changing_count]
    if size > 0 and scene.get(object, component) is some(value) { sum += value.load_le32(0) }
    member_count += toggle(edit scene, edit pool, object, component, u32(step).le_bytes()[..size])
    met.add(mix_of(scene, object), member_count)
  }

  var intact = 0
  for i, component in kept {
    intact += Int(scene.get(object, component) == [u8.wrap(i + 1); 12])
  }

  Report {
    answer: "{met.mix_count()} mixes, sum {sum}, {intact} kept",
    taken: peak(),
    allowed: met.pool_bound(kept_count + changing_count),
  }
}

pub fn name_lone_tags(count: Size) -> Report {
  var pool = Pool.new(), met = Tally.new()
  for _ in 0..count { met.add(pool.mix([pool.register(0, 4)]), 1) }
  Report { answer: "{met.mix_count()} mixes", taken: peak(), allowed: met.pool_bound(count) }
}

// A walk whose shape is drawn. Some components are never used and some are always kept. The rest
// change, often enough to take most of the routes between their mixes, and may be registered late.
pub fn drawn_walk(seed: Size) -> Report {
  var pool = Pool.new(), scene = Scene.new(), rng = random.new(seed), met = Tally.new()
  unused = List.filled_by(rng.below(1 << rng.below(10)), _ => register_any(edit pool, edit rng))
  kept = List.filled_by(rng.below(1 << rng.below(9)), _ => register_any(edit pool, edit rng))
  changing_count = 10 + rng.below(6)
  steps_per_registration = 1 << rng.below(11)
  object = scene.create(edit pool, pool.mix(kept))

  var changing = List<Component>(), member_count: Int = kept.size
  met.add(mix_of(scene, object), member_count)
  for step in 0..changing_count << changing_count {
    if step % steps_per_registration == 0 and changing.size < changing_count {
      changing.push(register_any(edit pool, edit rng))
    }

    component = changing[rng.below(changing.size)]
    bytes = List.filled(component.size, u8(1))
    member_count += toggle(edit scene, edit pool, object, component, bytes)
    met.add(mix_of(scene, object), member_count)
  }

  Report {
    answer: "{unused.size} unused, {kept.size} kept, {changing.size} changing",
    taken: peak(),
    allowed: met.pool_bound(unused.size + kept.size + changing.size),
  }
}

// A quarter of these are tags.
fn register_any(edit pool: Pool, edit rng: Rng) -> Component {
  pool.register(size: rng.below(4) * (1 + rng.below(8)), alignment: 1 << rng.below(5))
}

fn mix_of(scene: Scene, object: Handle) -> Mix {
  scene.mix_of(object) else panic("a walk never destroys its object")
}

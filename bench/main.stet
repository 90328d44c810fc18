// Times each call on a scene of eight mixes. The argument is the number of objects.
import entities { Component, Handle, Mix, Pool, Scene }
import random

const default_count = 10_000
const episodes = 20

// The shortest time that each phase has taken.
type Times = Map<Text, Duration>

fn timed<E>(edit times: Times, phase: Str, work: fn() fails E) fails E {
  start = Clock.monotonic()
  work()
  elapsed = Clock.monotonic() - start
  edit best = times.get_or_insert(phase, elapsed)
  best = min(best, elapsed)
}

simd fn advance(edit positions: [u8], velocities: [u8]) {
  require velocities.size == positions.size

  for i in 0..positions.size / 4 {
    position = F32.from_bits(positions.load_le32(4 * i))
    velocity = F32.from_bits(velocities.load_le32(4 * i))
    positions.store_le32(4 * i, (position + velocity * 0.01).bits())
  }
}

// One way to create an object.
data Recipe { mix: Mix, components: List<Component> }

// Builds a scene value by value, and then links each joint to the objects on either side of it.
fn build(
  edit scene: Scene,
  edit pool: Pool,
  recipes: [Recipe],
  joints: Component,
  count: Size,
) -> List<Handle> {
  bytes = [u8(1); 48]
  objects = List.filled_by(count, i => {
    recipe = recipes[i % recipes.size]
    object = scene.create(edit pool, recipe.mix)
    for component in recipe.components { scene.set(object, component, bytes[..component.size]) }
    object
  })

  for i, object in objects {
    edit links = scene.get(object, joints) else continue
    links[..8].copy_from(objects[i - 1].to_bytes())
    links[8..16].copy_from(objects[(i + 1) % count].to_bytes())
  }

  objects
}

// Times four ways to start an episode. Half of the objects have two links.
fn time_copies(edit times: Times, count: Size) {
  var pool = Pool.new(), source = Scene.new(), scene = Scene.new(), rng = random.new(1)
  position = pool.register(12, 4)
  velocity = pool.register(12, 4)
  mass = pool.register(4, 4)
  joints = pool.register(48, 16, links: [0, 8])
  extras: List<List<Component>> = [[], [velocity], [joints], [velocity, joints]]
  recipes = extras.map(extra => {
    components = extra + [position, mass]
    Recipe { mix: pool.mix(components), components }
  })

  var objects = build(edit source, edit pool, recipes, joints, count)
  rng.shuffle(edit objects)
  for _ in 0..episodes {
    timed(edit times, "rebuild", () => _ = build(edit scene, edit pool, recipes, joints, count))
    scene.reset(edit pool)
    timed(edit times, "copy_all", () => scene.copy_all(edit pool, source))
    scene.reset(edit pool)
    timed(edit times, "copy_listed", () => scene.copy_listed(edit pool, source, objects))
    scene.reset(edit pool)
  }

  copies = scene.copy_all(edit pool, source)
  for _ in 0..episodes {
    timed(edit times, "restore", () => scene.restore(edit pool, source, copies))
  }
}

fn run(count: Size) {
  var pool = Pool.new(), scene = Scene.new(), rng = random.new(1), times = Times(), checksum = 0
  position = pool.register(12, 4)
  velocity = pool.register(12, 4)
  mass = pool.register(4, 4)
  joints = pool.register(48, 16)
  sensor = pool.register(32, 8)
  mixes = [
    pool.mix([position, mass]),
    pool.mix([position, mass, velocity]),
    pool.mix([position, mass, joints]),
    pool.mix([position, mass, velocity, joints]),
  ]

  var objects = List<Handle>()
  for _ in 0..episodes {
    objects.clear()
    timed(edit times, "create", () => {
      for i in 0..count { objects.push(scene.create(edit pool, mixes[i % mixes.size])) }
    })

    rng.shuffle(edit objects)
    timed(edit times, "set", () => {
      for i, object in objects { scene.set(object, mass, u32(i % 100).le_bytes()) }
    })

    timed(edit times, "add", () => {
      for object in objects { scene.add(edit pool, object, sensor, [u8(1); 32]) }
    })

    timed(edit times, "get", () => {
      for object in objects {
        checksum += (scene.get(object, mass) else panic("every mix has a mass")).load_le32(0)
      }
    })

    timed(edit times, "scan", () => scene.scan(mass, (masses, _) => {
      for i in 0..masses.size / 4 { checksum += masses.load_le32(4 * i) }
    }))

    timed(edit times, "update", () => scene.update(position, (positions, batch) => {
      if batch.values(velocity) is some(velocities) { advance(edit positions, velocities) }
    }))

    rng.shuffle(edit objects)
    timed(edit times, "remove", () => {
      for object in objects { scene.remove(edit pool, object, sensor) }
    })

    rng.shuffle(edit objects)
    timed(edit times, "destroy", () => {
      for object in objects { scene.destroy(edit pool, object) }
    })

    for i in 0..count { scene.create(edit pool, mixes[i % mixes.size]) }
    timed(edit times, "reset", () => scene.reset(edit pool))
  }

  time_copies(edit times, count)
  Console.print("{count} objects, {pool.free_chunk_count()} chunks, checksum {checksum}")
  for phase, best in times {
    each = (best.float_seconds() * 1e9 / F64(count)).to_fixed(2)
    Console.print("{phase.pad_end(12)}{each.pad_start(8)} ns an object, {best} in all")
  }
}

fn main() -> u8 {
  requested = match Env.args() {
    [] => some(default_count)
    [argument] => argument.to_int()
    else => none
  }

  if requested is some(count) and 1 <= count <= u32.max_value() {
    run(count)
    return 0
  }

  Log.line("usage: bench [NUMBER-OF-OBJECTS]")
  2
}

// Two training episodes. In each, crates fall for a second, apart from those that a robot grips.
import entities { Component, Handle, Pool, Scene }

const crate_count = 5000
const gravity: F32 = -9.81
const steps_per_second = 100

data Components { height: Component, speed: Component, gripped: Component }

fn load(bytes: [u8], at: Int) -> F32 { F32.from_bits(bytes.load_le32(at)) }

fn add_to(edit bytes: [u8], at: Int, amount: F32) {
  bytes.store_le32(at, (load(bytes, at) + amount).bits())
}

fn step(edit scene: Scene, parts: Components) {
  seconds = 1.0 / F32(steps_per_second)
  scene.update(parts.speed, (speeds, batch) => {
    if batch.has(parts.gripped) { return }
    for at in 0..speeds.size by 4 { add_to(edit speeds, at, gravity * seconds) }
  })

  scene.update(parts.height, (heights, batch) => {
    speeds = batch.values(parts.speed) else return
    for at in 0..heights.size by 4 { add_to(edit heights, at, load(speeds, at) * seconds) }
  })
}

fn mean_height(scene: Scene, parts: Components) -> F64 {
  var total = 0.0
  scene.scan(parts.height, (heights, _) => {
    for at in 0..heights.size by 4 { total += load(heights, at) }
  })

  total / F64(scene.object_count())
}

fn main() {
  var pool = Pool.new(), scene = Scene.new()
  parts = Components {
    height: pool.register(size: 4, alignment: 4),
    speed: pool.register(size: 4, alignment: 4),
    gripped: pool.register(size: 0, alignment: 1),
  }

  falling = pool.mix([parts.height, parts.speed])
  for grip_count in [100, 3000] {
    crates = List.filled_by(crate_count, _ => scene.create(edit pool, falling))
    for crate in crates { scene.set(crate, parts.height, F32(10).bits().le_bytes()) }
    for crate in crates[..grip_count] { scene.add(edit pool, crate, parts.gripped, []) }
    for _ in 0..steps_per_second { step(edit scene, parts) }

    mean = mean_height(scene, parts).to_fixed(2)
    Console.print("{grip_count} gripped, mean height {mean} m, {scene.chunk_count()} chunks in use")
    scene.reset(edit pool)
  }

  Console.print("{pool.free_chunk_count()} chunks are back in the pool")
}

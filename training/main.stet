// Times a robot training run, in which scenes that share a pool take their steps in turn. It prints
// a checksum of all that it read, and logs the time of each phase.
import entities { Component, Handle, Mix, Pool, Scene }
import random { Rng }

const steps_per_episode = 100
const seconds_per_step: F32 = 0.01
const largest_component = 256

data Settings { scenes: Size = 32, objects: Size = 10_000, episodes: Size = 10 }

// A kind of object always has some components, and may have any of two more, so it has four mixes.
data Kind { fixed: List<Component>, optional: [Component; 2] }

// One way to create an object.
data Recipe { kind: u8, mix: Mix, components: List<Component> }

// A scene, with the handle and the kind of each of its objects.
type World { scene: Scene, objects: List<Handle> = [], kinds: List<u8> = [] }

type Phase = create | update | scan | access | toggle | replace | reset

type Run {
  pool: Pool,
  position: Component,
  velocity: Component,
  scanned: [Component; 2],
  kinds: List<Kind>,
  recipes: List<Recipe> = [],
  // Positions in recipes. The commoner a recipe is, the more often it's here.
  lottery: List<u8> = [],
  // Values are cut from these bytes, which are floats between 0 and 1.
  noise: List<u8> = [],
  rng: Rng = random.new(1),
  checksum: u64 = 0,
}

fn Run.new() -> Run {
  var pool = Pool.new()
  position = pool.register(12, 4)
  velocity = pool.register(12, 4)
  mass = pool.register(4, 4)
  rotation = pool.register(16, 16)
  joints = pool.register(96, 32)
  contact = pool.register(1, 1)
  torque = pool.register(6, 2)
  inertial = pool.register(24, 8)
  camera = pool.register(40, 16)
  lidar = pool.register(largest_component, 64)
  asleep = pool.register(0, 1)
  gripped = pool.register(0, 1)
  kinds: List<Kind> = [
    Kind { fixed: [position, velocity, mass], optional: [asleep, contact] },
    Kind { fixed: [position, velocity, mass, rotation], optional: [gripped, contact] },
    Kind { fixed: [position, velocity, mass, rotation, joints], optional: [torque, inertial] },
    Kind { fixed: [position, rotation], optional: [mass, contact] },
    Kind { fixed: [position, velocity, mass, joints, torque], optional: [contact, gripped] },
    Kind { fixed: [position, velocity, inertial], optional: [camera, asleep] },
    Kind { fixed: [position], optional: [velocity, asleep] },
    Kind { fixed: [position, rotation, camera], optional: [lidar, velocity] },
    Kind { fixed: [position, velocity, mass, inertial, lidar], optional: [camera, asleep] },
    Kind {
      fixed: [position, velocity, mass, rotation, joints, torque, inertial, camera],
      optional: [lidar, contact],
    },
  ]

  var run = Run { pool, position, velocity, scanned: [mass, inertial], kinds }
  run.add_recipes()
  for _ in 0..largest_component { run.noise.put_le32(F32(run.rng.float()).bits()) }
  run
}

// The nth kind is 1/n as common as the first, and each optional component halves a mix's share.
fn Run.add_recipes(edit self) {
  for number, kind in @kinds {
    [first, second] = kind.optional
    choices: List<List<Component>> = [[], [first], [second], [first, second]]
    for extras in choices {
      components = kind.fixed + extras
      @lottery.grow_by((400 / (number + 1)) >> extras.size, u8(@recipes.size))
      @recipes.push(Recipe { kind: u8(number), mix: @pool.mix(components), components })
    }
  }
}

fn any_value(noise: [u8], edit rng: Rng, component: Component) -> [u8] {
  noise[4 * rng.below(128)..][..component.size]
}

// Creates an object and sets its values. Returns its handle and its kind.
fn Run.spawn(edit self, edit scene: Scene) -> (Handle, u8) {
  recipe = @recipes[@lottery[@rng.below(@lottery.size)]]
  object = scene.create(edit @pool, recipe.mix)
  for component in recipe.components {
    scene.set(object, component, any_value(@noise, edit @rng, component))
  }

  (object, recipe.kind)
}

simd fn advance(edit positions: [u8], velocities: [u8]) {
  require velocities.size == positions.size

  for i in 0..positions.size / 4 {
    position = F32.from_bits(positions.load_le32(4 * i))
    velocity = F32.from_bits(velocities.load_le32(4 * i))
    positions.store_le32(4 * i, (position + velocity * seconds_per_step).bits())
  }
}

simd fn digest(values: [u8]) -> u32 {
  var sum: u32 = 0
  for i in 0..values.size / 4 { sum = sum +% values.load_le32(4 * i) }
  sum
}

// The result depends on the order of the numbers, so it also checks the order of a scan.
fn mix_in(edit checksum: u64, number: u64) { checksum = checksum *% 1_000_003 +% number }

// Reads or writes one value of a random object.
fn Run.access(edit self, edit world: World) {
  at = @rng.below(world.objects.size)
  fixed = @kinds[world.kinds[at]].fixed
  component = fixed[@rng.below(fixed.size)]
  if @rng.below(2) == 0 {
    value = world.scene.get(world.objects[at], component) else panic("its kind always has that")
    mix_in(edit @checksum, u64(value[0]) + value[value.size - 1])
  } else {
    world.scene.set(world.objects[at], component, any_value(@noise, edit @rng, component))
  }
}

// Adds a component to a random object, or removes it.
fn Run.toggle(edit self, edit world: World) {
  at = @rng.below(world.objects.size)
  object = world.objects[at]
  component = @kinds[world.kinds[at]].optional[@rng.below(2)]
  if world.scene.get(object, component) is none {
    world.scene.add(edit @pool, object, component, any_value(@noise, edit @rng, component))
  } else {
    world.scene.remove(edit @pool, object, component)
  }
}

fn Run.replace(edit self, edit world: World) {
  at = @rng.below(world.objects.size)
  world.scene.destroy(edit @pool, world.objects[at])
  (world.objects[at], world.kinds[at]) = @spawn(edit world.scene)
}

fn Run.perform(edit self, edit world: World, phase: Phase, object_count: Size) {
  match phase {
    :create => for _ in 0..object_count {
      (object, kind) = @spawn(edit world.scene)
      world.objects.push(object)
      world.kinds.push(kind)
    }
    :update => world.scene.update(@position, (positions, batch) => {
      if batch.values(@velocity) is some(velocities) { advance(edit positions, velocities) }
    })
    :scan => for component in @scanned {
      world.scene.scan(component, (values, _) => mix_in(edit @checksum, digest(values)))
    }
    :access => for _ in 0..(object_count * 5).ceil_div(100) { @access(edit world) }
    :toggle => for _ in 0..(object_count * 2).ceil_div(100) { @toggle(edit world) }
    :replace => for _ in 0..object_count.ceil_div(100) { @replace(edit world) }
    :reset => {
      world.scene.reset(edit @pool)
      world.objects.clear()
      world.kinds.clear()
    }
  }
}

// The total time of each phase, by its position in Phase.
type Times = List<Duration>

fn Run.take_turns(
  edit self,
  edit worlds: [World],
  phases: [Phase],
  object_count: Size,
  edit times: Times,
) {
  var start = Clock.monotonic()
  for edit world in worlds {
    for phase in phases {
      @perform(edit world, phase, object_count)
      end = Clock.monotonic()
      times[Int(phase)] += end - start
      start = end
    }
  }
}

fn train(settings: Settings) -> (Text, Times) {
  var run = Run.new(), times = List.filled(Phase.all.size, 0s)
  var worlds = List.filled_by(settings.scenes, _ => World { scene: Scene.new() })
  step: List<Phase> = [:update, :scan, :access, :toggle, :replace]
  for _ in 0..settings.episodes {
    run.take_turns(edit worlds, [:create], settings.objects, edit times)
    for _ in 0..steps_per_episode {
      run.take_turns(edit worlds, step, settings.objects, edit times)
    }

    run.take_turns(edit worlds, [:reset], settings.objects, edit times)
  }

  ("{run.pool.free_chunk_count()} chunks, checksum {run.checksum.hex(16)}", times)
}

fn read_settings() -> Settings? {
  counts = Env.args().map(argument => u32.of(try argument.to_int()))
  match counts {
    [] => Settings {}
    [some(scenes), some(objects), some(episodes)] => Settings { scenes, objects, episodes }
    else => none
  }
}

fn main() -> u8 {
  settings = read_settings() else {
    Log.line("usage: training [SCENES OBJECTS EPISODES]")
    return 2
  }

  (summary, times) = train(settings)
  Console.print(summary)
  for phase in Phase.all { Log.line("{phase} {times[Int(phase)].ms()} ms") }
  0
}

// Loads that name their mixes first. Each reports only the memory that its scenes then add.
import entities { Component, Mix, Pool, Scene }
import random { Rng }
import ./changes { toggle }
import ./measure { Report, SceneUse, peak, scenes_bound }

// A pool that has named every mix of some tags. The bits of a mix's place say which it has.
type Catalog { pool: Pool, tags: List<Component>, mixes: List<Mix> }

fn Catalog.new(tag_count: Size) -> Catalog {
  var pool = Pool.new()
  tags = List.filled_by(tag_count, _ => pool.register(0, 4))
  mixes = name_all(edit pool, tags, common: [])
  Catalog { pool, tags, mixes }
}

// Names a mix for each subset of the tags. Every one has the common components too.
fn name_all(edit pool: Pool, tags: [Component], common: [Component]) -> List<Mix> {
  List.filled_by(1 << tags.size, place => {
    var members = copy common
    for i, tag in tags {
      if ((place >> i) & 1) == 1 { members.push(tag) }
    }

    pool.mix(members)
  })
}

// Gives each of 1,000 scenes an object. Scene i's has the mix of 16 tags in place
// `first + gap * i`.
pub fn lone_objects(first: Size, gap: Size) -> Report {
  var catalog = Catalog.new(16)
  before = peak()

  var scenes = List.filled_by(1000, _ => Scene.new())
  for i, edit scene in scenes {
    scene.create(edit catalog.pool, catalog.mixes[first + gap * i])
  }

  Report {
    answer: "{scenes.sum(scene => scene.object_count())} objects",
    taken: peak() - before,
    allowed: scenes_bound(scenes.map(_ => SceneUse { used_mixes: 1, chunks: 1, objects: 1 })),
  }
}

// Each of 500 scenes uses this many mixes in turn, and ends up with no objects.
pub fn emptied_mixes(count: Size) -> Report {
  var catalog = Catalog.new(12)
  before = peak()

  var scenes = List.filled_by(500, _ => Scene.new())
  for mix in catalog.mixes[..count] {
    for edit scene in scenes {
      scene.destroy(edit catalog.pool, scene.create(edit catalog.pool, mix))
    }
  }

  Report {
    answer: "{scenes.sum(scene => scene.object_count())} objects",
    taken: peak() - before,
    allowed: scenes_bound(scenes.map(_ => SceneUse { used_mixes: count, chunks: 1, objects: 1 })),
  }
}

// Objects that have `size` bytes each. They move from mix to mix, or else are destroyed in one and
// replaced in the next.
pub data Crowd { count: Size, size: Size = 0, left_behind: Size = 1, is_replaced: Bool = false }

// A crowd goes through each mix of 8 tags, and leaves a few of its objects behind in each.
pub fn move_crowd(crowd: Crowd) -> Report {
  var catalog = Catalog.new(8), scene = Scene.new(), place = 0
  edit pool = catalog.pool
  mixes = name_all(edit pool, catalog.tags, common: [pool.register(crowd.size, 1)])
  before = peak()

  var moving = List.filled_by(crowd.count, _ => scene.create(edit pool, mixes[place]))
  for turn in 1..mixes.size {
    moving.truncate(moving.size - crowd.left_behind)

    // This is the order of a Gray code, which meets every mix once.
    bit = u64(turn).trailing_zeros()
    place ^= 1 << bit
    for edit object in moving {
      if crowd.is_replaced {
        scene.destroy(edit pool, object)
        object = scene.create(edit pool, mixes[place])
      } else {
        toggle(edit scene, edit pool, object, catalog.tags[bit])
      }
    }
  }

  use = SceneUse {
    used_mixes: mixes.size,
    chunks: max(mixes.size, scene.chunk_count()),
    objects: crowd.count,
  }

  Report {
    answer: "{scene.object_count()} objects of {crowd.size} bytes",
    taken: peak() - before,
    allowed: scenes_bound([use])
      + (scene.chunk_count() + pool.free_chunk_count()) * pool.chunk_size,
  }
}

pub fn drawn_crowd(seed: Size) -> Report {
  var rng = random.new(seed)
  move_crowd(Crowd {
    count: 10_000 + rng.below(20_000),
    size: rng.below(3),
    left_behind: 1 + rng.below(20),
    is_replaced: rng.below(2) == 0,
  })
}

// Small scenes go through a few episodes, in which they come by drawn mixes in every way there is.
pub fn drawn_scenes(seed: Size) -> Report {
  var rng = random.new(seed)
  var catalog = Catalog.new(12 + rng.below(5))
  (objects, episodes) = (1 + rng.below(1 << rng.below(7)), 1 + rng.below(20))
  before = peak()

  var scenes = List.filled_by(500 + rng.below(1000), _ => Scene.new()), usage = List<SceneUse>()
  for edit scene in scenes {
    var used_mixes: Size = 0
    for _ in 0..episodes {
      scene.reset(edit catalog.pool)
      var used = Set<Mix>()
      for _ in 0..objects { used.extend(gain_object(edit scene, edit catalog, edit rng)) }

      used_mixes = max(used_mixes, used.size)
    }

    usage.push(SceneUse { used_mixes, chunks: objects, objects })
  }

  Report {
    answer: "{catalog.mixes.size} mixes, {scenes.size} scenes of {objects}, {episodes} episodes",
    taken: peak() - before,
    allowed: scenes_bound(usage),
  }
}

type Way = create | toggle | copy_all | restore

// Gives a scene one more object, and returns the mixes that it has had there.
fn gain_object(edit scene: Scene, edit catalog: Catalog, edit rng: Rng) -> List<Mix> {
  edit pool = catalog.pool
  (tags, mixes) = (catalog.tags[..], catalog.mixes[..])
  (place, bit) = (rng.below(mixes.size), rng.below(tags.size))
  (mix, neighbor) = (mixes[place], mixes[place ^ (1 << bit)])
  var source = Scene.new()
  original = source.create(edit pool, mix)
  match Way.all[rng.below(Way.all.size)] {
    :create => {
      scene.create(edit pool, mix)
      [mix]
    }
    :toggle => {
      object = scene.create(edit pool, mix)
      toggle(edit scene, edit pool, object, tags[bit])
      [mix, neighbor]
    }
    :copy_all => {
      scene.copy_all(edit pool, source)
      [mix]
    }
    :restore => {
      copies = scene.copy_listed(edit pool, source, [original])
      toggle(edit source, edit pool, original, tags[bit])
      scene.restore(edit pool, source, copies)
      [mix, neighbor]
    }
  }
}

// Loads that name their mixes first. Each reports only the memory that its scenes then add.
import entities { Component, Mix, Pool, Scene }
import ./measure { Report, peak }

// Names every mix of these components. The bits of a mix's place say which it has.
fn name_all(edit pool: Pool, components: [Component]) -> List<Mix> {
  List.filled_by(1 << components.size, place => {
    var members = List<Component>()
    for i, component in components {
      if ((place >> i) & 1) == 1 { members.push(component) }
    }

    pool.mix(members)
  })
}

// Gives each of 1,000 scenes an object. Scene i's has the mix of 16 tags in place
// `first + gap * i`.
pub fn lone_objects(first: Size, gap: Size) -> Report {
  var pool = Pool.new()
  tags = List.filled_by(16, _ => pool.register(0, 4))
  mixes = name_all(edit pool, tags)
  before = peak()

  var scenes = List.filled_by(1000, _ => Scene.new())
  for i, edit scene in scenes { scene.create(edit pool, mixes[first + gap * i]) }
  Report {
    answer: "{scenes.sum(scene => scene.object_count())} objects",
    taken: peak() - before,
    allowed: 32_000_000,
  }
}

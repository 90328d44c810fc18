// Proves the rules that span many calls, for any sequence of them on any number of scenes, and of
// pools with different numbers. Each method makes one real call. Nothing imports this, so it's in
// no build.

import ./copies { Copies }
import ./directory { Handle }
import ./layout { ChunkSize, Component, PoolNumber }
import ./pool { Mix, Pool }
import ./scene { Scene }

internal type History {
  // Each pool, by its number. One that's never used stands for a number that no pool has.
  pools: List<Pool>,
  scenes: List<Scene> = [],
  // The pool of each scene's first object.
  owners: List<PoolNumber?> = [],
  // Every handle that `create` or a copy has given, in any pool, scene or episode.
  given: ProofOnly<List<Handle>> = proof_only([]),
}
  claim every number, pool in @pools { pool.number == number }
  claim @owners.size == @scenes.size and every i, scene in @scenes { scene.owner() == @owners[i] }
  // So the conditions in Scene's claims are always met.
  claim every i, scene in @scenes {
    every pool in @pools {
      if may_use(@owners[i], pool.number) { scene.belongs_to(pool) }
    }
  }
  // A handle is valid in one scene at most, and only if it was given.
  claim every scene in @scenes {
    every handle: Handle {
      if scene.holds(handle) { @given.has(handle) }
    }
  }
  claim every i, a in @scenes {
    every j, b in @scenes { i == j or share_no_handle(a, b) }
  }
  // No pool or scene could give one of those again.
  claim every handle in @given {
    is_drawn(handle, @pools) and every scene in @scenes { not scene.has_reserved(handle) }
  }
  claim every scene in @scenes {
    every handle: Handle {
      if scene.has_reserved(handle) { is_drawn(handle, @pools) }
    }
  }
  // A handle that has been given never becomes valid where it isn't, so a stale one stays dead.
  claim every method {
    every handle in old @given {
      @given.has(handle) and every number, scene in @scenes {
        if scene.holds(handle) {
          number < old @scenes.size and (old @scenes)[number].holds(handle)
        }
      }
    }
  }

// Each call that takes a pool claims this, so with any other it neither returns nor is refused.
spec fn may_use(owner: PoolNumber?, pool: Size) -> Bool { owner is none or owner == pool }

spec fn is_drawn(handle: Handle, pools: [Pool]) -> Bool {
  every pool in pools { not pool.has_unused(handle.serial) }
}

spec fn share_no_handle(a: Scene, b: Scene) -> Bool {
  every handle: Handle {
    not (a.holds(handle) and b.holds(handle))
      and not (a.has_reserved(handle) and b.has_reserved(handle))
  }
}

internal fn History.new(chunk_sizes: [ChunkSize]) -> History {
  var pools = List<Pool>()
  for number, chunk_size in chunk_sizes { pools.push(Pool.new(chunk_size, number)) }
  History { pools }
}

internal fn History.register(
  edit self,
  pool: Size,
  size: Int,
  alignment: Int,
  links: [Int],
) -> Component {
  @pools[pool].register(size, alignment, links)
}

internal fn History.mix(edit self, pool: Size, components: [Component]) -> Mix {
  @pools[pool].mix(components)
}

internal fn History.add_scene(edit self) {
  @scenes.push(Scene.new())
  @owners.push(none)
}

internal fn History.drop_scene(edit self, scene: Size) {
  @scenes[scene] = Scene.new()
  @owners[scene] = none
}

internal fn History.create(edit self, scene: Size, pool: Size, mix: Mix) -> Handle {
  claim may_use((old @owners)[scene], pool)
  claim not (old @given).has(result) and @given == old @given + [result]

  object = @scenes[scene].create(edit @pools[pool], mix)
  @owners[scene] = pool
  @given = proof_only(@given + [object])
  object
}

// It copies all of the source's objects, unless some are listed.
internal fn History.copy_objects(
  edit self,
  scene: Size,
  pool: Size,
  source: Size,
  listed: [Handle]?,
) -> Copies {
  claim may_use((old @owners)[scene], pool) and may_use((old @owners)[source], pool)

  // A copy's handle is new, and neither it nor its original's finds anything in the other scene.
  // The claims on History keep that so.
  claim if succeeds {
    every original: Handle {
      if result.copy_of(original) is some(duplicate) {
        not (old @given).has(duplicate)
          and @given.has(duplicate)
          and @given.has(original)
          and @scenes[scene].holds(duplicate)
          and not @scenes[source].holds(duplicate)
          and @scenes[source].holds(original)
          and not @scenes[scene].holds(original)
      }
    }
  }

  copies = @scenes.edit_two(scene, source, (target, from) => {
    objects = listed else return target.copy_all(edit @pools[pool], from)
    target.copy_listed(edit @pools[pool], from, objects)
  })

  prove @pools[pool].extends((old @pools)[pool]) and @scenes[scene].belongs_to(@pools[pool])
  prove if copies.is_empty() { identical(@scenes[scene], (old @scenes)[scene]) }
  prove every i, other in @scenes { i == scene or identical(other, (old @scenes)[i]) }
  prove every i, other in @pools { i == pool or identical(other, (old @pools)[i]) }
  proof copies.lists_its_answers()
  if not copies.is_empty() { @owners[scene] = pool }
  @given = proof_only(@given + copies.duplicates())
  copies
}

internal fn History.restore(edit self, scene: Size, pool: Size, source: Size, copies: Copies) {
  claim may_use((old @owners)[scene], pool) and may_use((old @owners)[source], pool)

  @scenes.edit_two(scene, source, (target, from) => target.restore(edit @pools[pool], from, copies))
}

internal fn History.destroy(edit self, scene: Size, pool: Size, object: Handle) {
  claim may_use((old @owners)[scene], pool)

  @scenes[scene].destroy(edit @pools[pool], object)
}

internal fn History.add(
  edit self,
  scene: Size,
  pool: Size,
  object: Handle,
  component: Component,
  bytes: [u8],
) {
  claim may_use((old @owners)[scene], pool)

  @scenes[scene].add(edit @pools[pool], object, component, bytes)
}

internal fn History.remove(
  edit self,
  scene: Size,
  pool: Size,
  object: Handle,
  component: Component,
) {
  claim may_use((old @owners)[scene], pool)

  @scenes[scene].remove(edit @pools[pool], object, component)
}

internal fn History.set(edit self, scene: Size, object: Handle, component: Component, bytes: [u8]) {
  @scenes[scene].set(object, component, bytes)
}

internal data Stopped {}

// This closure stands for any other, since it writes any bytes and may then fail.
internal fn History.update(
  edit self,
  scene: Size,
  component: Component,
  take arrays: List<List<u8>>,
) {
  require scene < @scenes.size

  @scenes[scene].update(component, (values, _) => {
    values.copy_from(arrays.pop() else fail Stopped {})
    if arrays.is_empty() { fail Stopped {} }
  })
}

internal fn History.reset(edit self, scene: Size, pool: Size) {
  claim may_use((old @owners)[scene], pool)

  @scenes[scene].reset(edit @pools[pool])
}

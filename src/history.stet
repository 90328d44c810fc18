// Proves the rules that span many calls, for any sequence of them on one pool and any number of
// scenes. Each method makes one real call. Nothing imports this, so it's in no build.

import ./directory { Handle }
import ./layout { ChunkSize, Component }
import ./pool { Mix, Pool }
import ./scene { Scene }

internal type History {
  pool: Pool,
  scenes: List<Scene> = [],
  // Every handle that `create` has returned, in any scene or episode.
  given: List<Handle> = [],
}
  // So the conditions in Scene's claims are always met.
  claim every scene in @scenes { scene.belongs_to(@pool) }
  // A handle is valid in one scene at most, and only if it was given.
  claim every scene in @scenes {
    every handle: Handle {
      if scene.holds(handle) { @given.has(handle) }
    }
  }
  claim every i, a in @scenes {
    every j, b in @scenes { i == j or share_no_handle(a, b) }
  }
  // No scene could give one of those again.
  claim every handle in @given {
    handle.serial < @pool.next_serial and every scene in @scenes { not scene.has_reserved(handle) }
  }
  // A handle that has been given never becomes valid where it isn't, so a stale one stays dead.
  claim every method {
    every handle in old @given {
      @given.has(handle) and every number, scene in @scenes {
        if scene.holds(handle) {
          number < old @scenes.size and (old @scenes)[number].holds(handle)
        }
      }
    }
  }

spec fn share_no_handle(a: Scene, b: Scene) -> Bool {
  every handle: Handle {
    not (a.holds(handle) and b.holds(handle))
      and not (a.has_reserved(handle) and b.has_reserved(handle))
  }
}

internal fn History.new(chunk_size: ChunkSize) -> History { History { pool: Pool.new(chunk_size) } }

internal fn History.register(edit self, size: Int, alignment: Int) -> Component {
  @pool.register(size, alignment)
}

internal fn History.mix(edit self, components: [Component]) -> Mix { @pool.mix(components) }

internal fn History.add_scene(edit self) { @scenes.push(Scene.new()) }

internal fn History.drop_scene(edit self, scene: Size) { @scenes[scene] = Scene.new() }

internal fn History.create(edit self, scene: Size, mix: Mix) -> Handle {
  claim not (old @given).has(result) and @given == old @given + [result]

  object = @scenes[scene].create(edit @pool, mix)
  @given.push(object)
  object
}

internal fn History.destroy(edit self, scene: Size, object: Handle) {
  @scenes[scene].destroy(edit @pool, object)
}

internal fn History.add(edit self, scene: Size, object: Handle, component: Component, bytes: [u8]) {
  @scenes[scene].add(edit @pool, object, component, bytes)
}

internal fn History.remove(edit self, scene: Size, object: Handle, component: Component) {
  @scenes[scene].remove(edit @pool, object, component)
}

internal fn History.set(edit self, scene: Size, object: Handle, component: Component, bytes: [u8]) {
  @scenes[scene].set(object, component, bytes)
}

internal data Stopped {}

// This closure stands for any other, since it writes any bytes and may then fail.
internal fn History.update(
  edit self,
  scene: Size,
  component: Component,
  take arrays: List<List<u8>>,
) {
  require scene < @scenes.size

  @scenes[scene].update(component, (values, _) => {
    values.copy_from(arrays.pop() else fail Stopped {})
    if arrays.is_empty() { fail Stopped {} }
  })
}

internal fn History.reset(edit self, scene: Size) { @scenes[scene].reset(edit @pool) }

// A scene ties the directory of its objects to the storage that holds their bytes.

part copying, restoring, proofs/scene

import ./batch { Batch }
import ./cells { zeros }
import ./chunk { lend, show }
import ./copies { Copies }
import ./directory { Directory, Handle, Location }
import ./layout { Component, PoolNumber }
import ./links { is_relinked_cell }
import ./pool { Mix, Pool }
import ./problem { Problem }
import ./storage { Span, Storage, covers }

// About this many cache lines can be loaded in a row in the time that one miss takes.
const lines_per_miss = 16

// Any more wouldn't stay in a second-level cache until they were needed.
const max_lines_to_prefetch = 8192

// A set of objects, which owns the chunks that they're in. It belongs for good to the pool of its
// first object, and panics if it's given a pool with another number.
pub unique type Scene {
  directory: Directory,
  storage: Storage,
  // The number of calls that have changed an object by its handle since the last update.
  recent_changes: Int = 0,
}
  claim @storage.agrees_with(@directory)
  claim @storage.is_packed()
  // Only creating or copying an object can make a handle valid, or reserve one.
  claim every method except [create, copy_all, copy_listed, copy_spans, copy_rows, get] {
    @directory.reserves_no_more_than(old @directory) and every object: Handle {
      if @holds(object) { (old self).holds(object) }
    }
  }
  claim every method except [create, copy_all, copy_listed, get] { @owner() == (old self).owner() }
  // A handle that a scene has given is never given again or revived, whatever pools it meets.
  claim every method except [get] {
    every object: Handle {
      if (old @directory).has_passed(object) {
        @directory.has_passed(object) and if @holds(object) { (old self).holds(object) }
      }
    }
  }

pub fn Scene.new() -> Scene {
  claim every object: Handle { not result.holds(object) and not result.has_reserved(object) }
  claim result.owner() is none and every pool: Pool { result.belongs_to(pool) }

  Scene { directory: Directory.new(), storage: Storage.new() }
}

pub fn Scene.object_count(self) -> Size {
  claim result == @storage.object_count()

  @directory.count
}

pub fn Scene.chunk_count(self) -> Int {
  claim result == @storage.chunks_held()

  @storage.chunk_count
}

pub fn Scene.has(self, object: Handle) -> Bool {
  claim result == @holds(object)

  @find(object) is not none
}

pub fn Scene.mix_of(self, object: Handle) -> Mix? {
  claim result == @mix_held(object)

  @storage.mix_at(try @find(object))
}

// Returns a component's bytes where they lie, so "if edit scene.get(…) is some(bytes)" can change
// them. It returns none if the object is gone or doesn't have the component.
pub fn Scene.get(self, object: Handle, component: Component) -> edit [u8]? {
  location = try @find(object)
  @storage.value(location, component)
}

// Overwrites a component that the object already has.
pub fn Scene.set(edit self, object: Handle, component: Component, bytes: [u8]) fails Problem {
  claim succeeds == ((old self).carries(object, component) and bytes.size == component.size)
  claim every handle: Handle { @mix_held(handle) == (old self).mix_held(handle) }
  claim same_values_except(self, old self, object, component)
  claim if succeeds { @stores(object, component, bytes) }
  claim every pool: Pool {
    if (old self).belongs_to(pool) { @belongs_to(pool) }
  }

  claim if fails { identical(self, old self) }

  location = @locate(object)
  check_size(component, bytes)
  if not @storage.write(location, component, bytes) { fail :component_absent }
  @recent_changes += 1
}

// Creates an object whose components are all zeros.
pub fn Scene.create(edit self, edit pool: Pool, mix: Mix) -> ignorable Handle {
  claim (old self).accepts(old pool) and @owner() == pool.number
  claim @has(result) and same_objects_except(self, old self, result)
  claim not (old self).has(result) and others_keep_values(self, old self, result)
  claim @directory.has_passed(result) and (old pool).layout_of(mix) is not none
  claim @mix_held(result) == mix and pool.extends(old pool)
  claim if (old self).belongs_to(old pool) {
    @belongs_to(pool)
      and @directory.has_drawn(pool, old @directory, old pool, result)
      and every component: Component {
        if @cell(result, component) is some(cell) { cell == zeros(component.stride) }
      }
  }

  @storage.check_pool_number(pool)
  pool.check_mix(mix)
  @storage.set_owner(pool)
  if @directory.is_full() { @storage.grow_directory(edit @directory) }
  location = @storage.make_room(edit pool, mix)
  object = @directory.insert(edit pool, location)
  @storage.insert(location, object)
  object
}

pub fn Scene.destroy(edit self, edit pool: Pool, object: Handle) fails Problem {
  claim (old self).accepts(old pool)
  claim succeeds == (old self).has(object)
  claim not @has(object) and pool.extends(old pool)
  claim if (old self).belongs_to(old pool) { @belongs_to(pool) }
  claim same_objects_except(self, old self, object) and others_keep_values(self, old self, object)
  claim if fails { identical(self, old self) }

  @storage.check_pool_number(pool)
  hole = @storage.hole_at(pool, @locate(object))
  @storage.remove(edit @directory, edit pool, object, hole, to: none)
  @recent_changes += 1
}

// Gives an object another component, which moves it to a chunk of its new mix.
pub fn Scene.add(edit self, edit pool: Pool, object: Handle, component: Component, bytes: [u8])
    fails Problem {
  claim (old self).accepts(old pool)
  claim every handle: Handle { @has(handle) == (old self).has(handle) }
  claim if fails { identical(self, old self) }
  claim pool.extends(old pool)
  claim if (old self).belongs_to(old pool) { @belongs_to(pool) }
  claim if succeeds { (old pool).has_component(component) }
  claim succeeds
    == ((old self).can_toggle(old pool, object, component)
      and not (old self).carries(object, component)
      and bytes.size == component.size)
  claim if succeeds {
    @has_toggled(old self, pool, object, component) and @stores(object, component, bytes)
  }

  @storage.check_pool_number(pool)
  location = @locate(object)
  check_size(component, bytes)
  if @storage.has(location, component) { fail :component_present }

  moved_to = @toggle(edit pool, object, location, component)
  if not @storage.write(moved_to, component, bytes) { panic("the component was just added") }
}

// Takes a component from an object, which moves it to a chunk of its new mix. An object that loses
// its last component still exists.
pub fn Scene.remove(edit self, edit pool: Pool, object: Handle, component: Component)
    fails Problem {
  claim (old self).accepts(old pool)
  claim every handle: Handle { @has(handle) == (old self).has(handle) }
  claim if fails { identical(self, old self) }
  claim pool.extends(old pool)
  claim if (old self).belongs_to(old pool) { @belongs_to(pool) }
  claim succeeds == (old self).carries(object, component)
  claim if succeeds { @has_toggled(old self, pool, object, component) }

  @storage.check_pool_number(pool)
  location = @locate(object)
  if not @storage.has(location, component) { fail :component_absent }

  @toggle(edit pool, object, location, component)
}

// Moves an object to the mix that differs from its own by one component, and says where it is.
fn Scene.toggle(
  edit self,
  edit pool: Pool,
  object: Handle,
  from: Location,
  component: Component,
) -> ignorable Location fails Problem {
  proved require @accepts(pool) and @directory.location_of(object) == from
  claim every handle: Handle { @holds(handle) == (old self).holds(handle) }
  claim if succeeds { @directory.location_of(object) == result } else { identical(self, old self) }
  claim pool.extends(old pool)
  claim if (old self).belongs_to(old pool) { @belongs_to(pool) }
  claim succeeds == (old self).can_toggle(old pool, object, component)
  claim if succeeds { @has_toggled(old self, pool, object, component) }

  hole = @storage.hole_at(pool, from)

  // Only this can fail, so it comes before any change.
  mix = pool.toggled(hole.mix, component)

  to = @storage.make_room(edit pool, mix)
  @storage.move(edit @directory, edit pool, object, hole, to, component)
  @recent_changes += 1
  to
}

// Calls visit for each chunk that has the component, with a dense slice of its values. The value
// of `batch.handles[i]` starts at `i * component.stride`. It stops at the first call that fails.
pub fn Scene.scan<E>(self, component: Component, visit: fn([u8], Batch) fails E) fails E {
  // An object's chunk is shown once if it has the component, and otherwise never.
  claim if succeeds {
    every object: Handle {
      if @directory.location_of(object) is some(at) {
        show(at.chunk).calls.size == Int(@carries(object, component))
      }
    }
  } except [visit]

  claim before show(number, values, batch, _) {
    @storage.is_batch(number, component, values, batch)
  } except [visit]

  @storage.scan(component, visit)
}

// Like scan, but visit can change the values while it reads other components from the batch.
pub fn Scene.update<E>(edit self, component: Component, visit: fn(edit [u8], Batch) fails E)
    fails E {
  claim every object: Handle { @mix_held(object) == (old self).mix_held(object) }
  claim other_components_stay(self, old self, component)
  claim every pool: Pool {
    if (old self).belongs_to(pool) { @belongs_to(pool) }
  }

  claim if succeeds {
    every object: Handle {
      if (old @directory).location_of(object) is some(at) {
        lend(at.chunk).calls.size == Int((old self).carries(object, component))
      }
    }
  } except [visit]

  claim before lend(number, values, batch, _) {
    (old @storage).is_batch(number, component, values, batch)
  } except [visit]

  @prefetch_if_busy()
  @storage.update(component, visit)
}

// Scenes that take turns push each other out of the cache, and a call by handle then waits for
// several misses, one after another. So a scene that had enough of those calls in its last step
// loads what they need in bulk. That costs a bounded amount for each call.
fn Scene.prefetch_if_busy(edit self) {
  lines = @directory.lines_to_prefetch() + @storage.lines_to_prefetch()
  if lines <= max_lines_to_prefetch and lines / lines_per_miss < @recent_changes {
    @storage.prefetch()
    @directory.prefetch()
  }

  @recent_changes = 0
}

// Destroys every object, and returns the chunks to the pool. Its time depends on the number of
// chunks and mixes, and not on the number of objects.
pub fn Scene.reset(edit self, edit pool: Pool) {
  spec total_chunks = (old pool).free_chunk_count() + (old self).chunk_count()

  claim (old self).accepts(old pool)
  claim @object_count() == 0 and every object: Handle { not @has(object) }
  claim @chunk_count() == 0 and pool.free_chunk_count() == total_chunks
  claim pool.extends(old pool) and every object: Handle { not @holds(object) }
  claim if (old self).belongs_to(old pool) { @belongs_to(pool) }

  @storage.check_pool_number(pool)
  @storage.clear(edit pool)
  @directory.clear()
}

fn Scene.find(self, object: Handle) -> Location? {
  claim result == @directory.location_of(object)

  location = try @directory.find(object)
  if @directory.is_exact() or @storage.handle_at(location) == object { location } else { none }
}

fn Scene.locate(self, object: Handle) -> Location fails Problem {
  @find(object) else fail :no_such_object
}

fn check_size(component: Component, bytes: [u8]) fails Problem {
  if bytes.size != component.size { fail :wrong_size(component.size, bytes.size) }
}

// What `has` returns.
internal spec fn Scene.holds(self, object: Handle) -> Bool {
  @directory.location_of(object) is not none
}

// What `mix_of` returns.
internal spec fn Scene.mix_held(self, object: Handle) -> Mix? {
  @storage.mix_of_chunk((try @directory.location_of(object)).chunk)
}

// Whether `get` finds a value.
internal spec fn Scene.carries(self, object: Handle, component: Component) -> Bool {
  @directory.location_of(object) is some(at)
    and @storage.layout_at(at) is some(layout)
    and layout.has(component)
}

// What `get` returns, followed by its padding.
internal spec fn Scene.cell(self, object: Handle, component: Component) -> [u8]? {
  @storage.cell(try @directory.location_of(object), component)
}

spec fn Scene.stores(self, object: Handle, component: Component, bytes: [u8]) -> Bool {
  @cell(object, component) is some(cell) and bytes.is_prefix_of(cell)
}

internal spec fn Scene.has_reserved(self, handle: Handle) -> Bool {
  @directory.has_reserved(handle)
}

// The number of the pool of its first object.
internal spec fn Scene.owner(self) -> PoolNumber? { @storage.owner }

internal spec fn Scene.accepts(self, pool: Pool) -> Bool { @storage.accepts(pool) }

// This is true of any pool that a scene accepts, so long as no other pool has its number.
// history.stet proves that.
internal spec fn Scene.belongs_to(self, pool: Pool) -> Bool {
  @storage.belongs_to(pool) and @directory.is_numbered_by(pool)
}

spec fn Scene.can_toggle(self, pool: Pool, object: Handle, component: Component) -> Bool {
  @mix_held(object) is some(mix) and pool.can_toggle(mix, component)
}

// Whether just one object has changed its mix, and by just this component.
spec fn Scene.has_toggled(
  self,
  before: Scene,
  pool: Pool,
  object: Handle,
  component: Component,
) -> Bool {
  same_objects_except(self, before, object)
    and same_values_except(self, before, object, component)
    and before.mix_held(object) is some(from)
    and @mix_held(object) is some(to)
    and pool.differ_by(from, to, component)
}

// Whether an object is still here, with the mix and the values that it had.
spec fn Scene.is_unchanged(self, object: Handle, before: Scene) -> Bool {
  @holds(object)
    and @mix_held(object) == before.mix_held(object)
    and every component: Component { @cell(object, component) == before.cell(object, component) }
}

// Whether every other handle is valid in both scenes or in neither, and has the same mix.
spec fn same_objects_except(a: Scene, b: Scene, changed: Handle) -> Bool {
  every other: Handle { other == changed or a.mix_held(other) == b.mix_held(other) }
}

spec fn others_keep_values(a: Scene, b: Scene, changed: Handle) -> Bool {
  every object: Handle {
    every component: Component {
      object == changed or a.cell(object, component) == b.cell(object, component)
    }
  }
}

spec fn same_values_except(a: Scene, b: Scene, owner: Handle, changed: Component) -> Bool {
  every object: Handle {
    every component: Component {
      (object == owner and component == changed)
        or a.cell(object, component) == b.cell(object, component)
    }
  }
}

spec fn other_components_stay(a: Scene, b: Scene, changed: Component) -> Bool {
  every object: Handle {
    every component: Component {
      component == changed or a.cell(object, component) == b.cell(object, component)
    }
  }
}

// A scene ties the directory of its objects to the tables that hold their bytes.

import ./batch { Batch }
import ./directory { Directory, Handle, Location }
import ./layout { Component }
import ./pool { Mix, Pool }
import ./problem { Problem }
import ./table { Table }

// A set of objects, which owns the chunks that they're in. Always use it with the same pool.
pub unique type Scene {
  directory: Directory,
  tables: List<Table> = [],
  // Each mix's position in tables, by its id.
  table_of_mix: List<u32?> = [],
}
  // No mix has a second table, which could have a second partly filled chunk.
  claim every position, rows in @tables {
    rows.mix.id < @table_of_mix.size
      and @table_of_mix[rows.mix.id] is some(known)
      and known == position
  }

pub fn Scene.new() -> Scene { Scene { directory: Directory.new() } }

pub fn Scene.object_count(self) -> Size { @directory.count() }

pub fn Scene.chunk_count(self) -> Int {
  claim result == chunks_in(@tables)

  @tables.sum(rows => rows.chunk_count())
}

pub fn Scene.has(self, object: Handle) -> Bool { @directory.find(object) is not none }

pub fn Scene.mix_of(self, object: Handle) -> Mix? {
  location = try @directory.find(object)
  @tables[location.table].mix
}

// Returns a component's bytes where they lie, so "if edit scene.get(…) is some(bytes)" can change
// them. It returns none if the object is gone or doesn't have the component.
pub fn Scene.get(self, object: Handle, component: Component) -> edit [u8]? {
  location = try @directory.find(object)
  @tables[location.table].value(location.row, component)
}

// Overwrites a component that the object already has.
pub fn Scene.set(edit self, object: Handle, component: Component, bytes: [u8]) fails Problem {
  claim if fails { identical(self, old self) }

  location = @locate(object)
  check_size(component, bytes)
  edit value = @tables[location.table].value(location.row, component) else fail :component_absent
  value.copy_from(bytes)
}

// Creates an object whose components are all zeros.
pub fn Scene.create(edit self, edit pool: Pool, mix: Mix) -> ignorable Handle {
  claim @has(result) and same_objects_except(self, old self, result)
  claim (old pool).last_serial < result.serial <= pool.last_serial

  position = @table_for(pool, mix)
  edit rows = @tables[position]
  object = @directory.insert(pool.next_serial(), Location { table: position, row: rows.next_row() })
  rows.zero_row(rows.push(edit pool, object))
  object
}

pub fn Scene.destroy(edit self, edit pool: Pool, object: Handle) fails Problem {
  claim succeeds == (old self).has(object)
  claim not @has(object) and same_objects_except(self, old self, object)
  claim if fails { identical(self, old self) }

  @vacate(edit pool, @locate(object))
  @directory.remove(object)
}

// Gives an object another component, which moves it to a chunk of its new mix.
pub fn Scene.add(edit self, edit pool: Pool, object: Handle, component: Component, bytes: [u8])
    fails Problem {
  claim every handle: Handle { @has(handle) == (old self).has(handle) }
  claim if fails { identical(self, old self) }

  location = @locate(object)
  check_size(component, bytes)
  if @tables[location.table].layout.has(component) { fail :component_present }

  @toggle(edit pool, object, location, component)
  edit value = @get(object, component) else panic("the component was just added")
  value.copy_from(bytes)
}

// Takes a component from an object, which moves it to a chunk of its new mix. An object that loses
// its last component still exists.
pub fn Scene.remove(edit self, edit pool: Pool, object: Handle, component: Component)
    fails Problem {
  claim every handle: Handle { @has(handle) == (old self).has(handle) }
  claim if fails { identical(self, old self) }

  location = @locate(object)
  if not @tables[location.table].layout.has(component) { fail :component_absent }

  @toggle(edit pool, object, location, component)
}

// Moves an object to the mix that differs from its own by one component.
fn Scene.toggle(edit self, edit pool: Pool, object: Handle, from: Location, component: Component)
    fails Problem {
  // Only this can fail, so it comes before any change.
  mix = pool.toggled(@tables[from.table].mix, component)

  position = @table_for(pool, mix)
  row = @tables[position].push(edit pool, object)
  @tables.edit_two(position, from.table, (target, source) => target.copy_row(row, source, from.row))
  @directory.relocate(object, Location { table: position, row })
  @vacate(edit pool, from)
}

// Calls visit for each chunk that has the component, with a dense slice of its values. The value
// of `batch.handles[i]` starts at `i * component.stride`. It stops at the first call that fails.
pub fn Scene.scan<E>(self, component: Component, visit: fn([u8], Batch) fails E) fails E {
  for rows in @tables { rows.scan(component, visit) }
}

// Like scan, but visit can change the values while it reads other components from the batch.
pub fn Scene.update<E>(edit self, component: Component, visit: fn(edit [u8], Batch) fails E)
    fails E {
  for edit rows in @tables { rows.update(component, visit) }
}

// Destroys every object, and returns the chunks to the pool. Its time depends on the number of
// chunks and mixes, and not on the number of objects.
pub fn Scene.reset(edit self, edit pool: Pool) {
  spec total_chunks = (old pool).free_chunk_count() + chunks_in(old @tables)

  claim @object_count() == 0 and every object: Handle { not @has(object) }
  claim @chunk_count() == 0 and pool.free_chunk_count() == total_chunks

  while @tables.pop() is some(rows) {
    invariant pool.free_chunk_count() + chunks_in(@tables) == total_chunks

    @table_of_mix[rows.mix.id] = none
    rows.release(edit pool)
  }

  @directory.clear()
}

fn Scene.locate(self, object: Handle) -> Location fails Problem {
  @directory.find(object) else fail :no_such_object
}

// Removes a row, and records the new location of the object that fills the hole.
fn Scene.vacate(edit self, edit pool: Pool, hole: Location) {
  if @tables[hole.table].swap_remove(edit pool, hole.row) is some(filler) {
    @directory.relocate(filler, hole)
  }
}

// Returns the position of a mix's table, and adds the table if there isn't one.
fn Scene.table_for(edit self, pool: Pool, mix: Mix) -> u32 {
  @table_of_mix.grow_to(Int(mix.id) + 1, none)
  if @table_of_mix[mix.id] is some(known) { return known }

  position = u32(@tables.size)
  @tables.push(Table.new(pool, mix))
  @table_of_mix[mix.id] = position
  position
}

fn check_size(component: Component, bytes: [u8]) fails Problem {
  if bytes.size != component.size { fail :wrong_size(component.size, bytes.size) }
}

spec fn chunks_in(tables: [Table]) -> Int { tables.sum(rows => rows.chunk_count()) }

spec fn same_objects_except(a: Scene, b: Scene, changed: Handle) -> Bool {
  every other: Handle { other == changed or a.has(other) == b.has(other) }
}

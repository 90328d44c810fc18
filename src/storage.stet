// Packs a scene's objects into chunks. Each mix has a chain of them, and all but its last are full.

part scans, spans, storage_rules, proofs/scans, proofs/storage

import ./batch { Batch }
import ./cells { zeros }
import ./chunk {
  Chunk, Rank, cell_at, differ_only_in_bytes, differ_only_in_handles, lend, max_rows, show,
}
import ./copies { Copies }
import ./directory { Directory, Handle, Location }
import ./layout { Column, Component, Layout, PoolNumber }
import ./links { is_relinked_cell }
import ./pool { Mix, Pool }
import ./rows { Fill }

// Mixes share a hint if their ids are the same modulo this.
const hint_count = 64

// The numbers of a mix's first and last chunks, which are none while it has no objects.
type Chain { first: u32? = none, last: u32? = none }

// A row that an object is about to leave, and the last row of its mix, whose object will fill it.
// They may be the same row.
internal data Hole { mix: Mix, at: Location, last: Location }

internal type Storage {
  // The pool of the first object. It's kept for good, even by `clear`.
  internal readonly owner: PoolNumber? = none,
  // The chunks of every mix are in one list, so that a Location leads straight to its bytes.
  chunks: List<Chunk> = [],
  // How many of those have bytes from the pool.
  internal readonly chunk_count: Int = 0,
  // The numbers of the chunks that have been released.
  vacant: List<u32> = [],
  // A chain for each mix that has been used since the last reset, in the order of their first use.
  chains: Map<Mix, Chain> = Map(),
  // Where a mix's chain is likely to be among those. A hint may be stale, or another mix's.
  hints: [u32; hint_count] = [0; hint_count],
}

internal fn Storage.new() -> Storage {
  claim result.is_packed() and result.is_blank() and result.owner is none

  Storage {}
}

internal fn Storage.mix_at(self, location: Location) -> Mix { @chunks[location.chunk].mix }

internal fn Storage.handle_at(self, location: Location) -> Handle {
  @chunks[location.chunk].handles[location.row]
}

// Doubles a directory's slots, and tells it again where each object is.
internal fn Storage.grow_directory(self, edit directory: Directory) {
  proved require @agrees_with(directory)
  claim directory.count == old directory.count and directory.has_grown_from(old directory)
  claim every object: Handle {
    directory.location_of(object) == (old directory).location_of(object)
  }

  spec before = directory
  directory.grow()
  for number, chunk in @chunks {
    invariant is_placed_up_to(directory, before, number, 0)

    for row, object in chunk.handles {
      invariant is_placed_up_to(directory, before, number, row)

      location = Location { chunk: u32(number), row: u32(row) }
      prove @object_at(location) == object and before.location_of(object) == location
      proof directory.growing_adds_no_clash(before, object)
      directory.place(object, location)
    }
  }
}

internal fn Storage.has(self, location: Location, component: Component) -> Bool {
  @chunks[location.chunk].layout.has(component)
}

internal fn Storage.value(self, location: Location, component: Component) -> edit [u8]? {
  @chunks[location.chunk].value(location.row, component)
}

// Overwrites an object's value, or returns false if it lacks the component.
internal inline fn Storage.write(
  edit self,
  location: Location,
  component: Component,
  bytes: [u8],
) -> Bool {
  proved require @is_packed() and @object_at(location) is not none
  claim differ_only_in_bytes(@chunks, old @chunks) and @is_packed() and @has_same_objects(old self)
  claim result == @has(location, component) and (result or identical(self, old self))
  claim if (old self).cell(location, component) is not none {
    @cell(location, component) is some(cell) and bytes.is_prefix_of(cell) and every at: Location {
      every other: Component {
        (at == location and other == component) or @cell(at, other) == (old self).cell(at, other)
      }
    }
  }

  @chunks[location.chunk].write(location.row, component, bytes)
}

internal inline fn Storage.check_pool_number(self, pool: Pool) {
  claim @accepts(pool)

  if @owner is some(owner) and owner != pool.number { panic("the scene is another pool's") }
}

internal inline fn Storage.set_owner(edit self, pool: Pool) {
  proved require @accepts(pool)

  @owner = pool.number
}

// A pool's routes and new chunks only suit a chunk if it has the same layout for that mix. The
// owner's number doesn't settle that, since a caller may give two pools the same one.
internal inline fn Storage.check_layout(self, pool: Pool, number: u32) {
  proved require @has_one_pool() and @accepts(pool)
  claim @is_laid_out_at(number, pool)

  if not @chunks[number].layout.matches(pool.layout(@chunks[number].mix).value) {
    panic("a scene has to be used with only one pool")
  }
}

// Returns where a mix's next object goes. The caller has to put one there.
internal inline fn Storage.make_room(edit self, edit pool: Pool, mix: Mix) -> Location {
  proved require @is_packed() and @owner == pool.number and mix.pool == pool.number
  claim @has_room_at(result) and @mix_at(result) == mix and @has_same_objects(old self)
  claim @keeps_mixes_of(old self) and pool.differs_only_in_chunks(old pool)
  claim if (old self).is_laid_out_by(old pool) { @is_laid_out_by(pool) }
  claim @keeps_bytes_of(old self)
  claim result.row <= @object_count() and @is_laid_out_at(result.chunk, pool)

  if @last_chunk(mix) is some(last) {
    @check_layout(pool, last)
    row = @chunks[last].handles.size
    if row < @chunks[last].ready_rows { return Location { chunk: last, row: u32(row) } }
  }

  @prepare_rows(edit pool, mix)
}

fn Storage.prepare_rows(edit self, edit pool: Pool, mix: Mix) -> Location {
  proved require @is_packed() and @owner == pool.number and mix.pool == pool.number
  proved require if @chains.get(mix)?.last is some(last) { @is_laid_out_at(last, pool) }
  claim @has_room_at(result) and @mix_at(result) == mix and @has_same_objects(old self)
  claim @keeps_mixes_of(old self) and pool.differs_only_in_chunks(old pool)
  claim if (old self).is_laid_out_by(old pool) { @is_laid_out_by(pool) }
  claim @keeps_bytes_of(old self) and @is_laid_out_at(result.chunk, pool)

  number = if @last_chunk(mix) is some(last) and not @chunks[last].is_full() {
    last
  } else {
    @extend_chain(edit pool, mix)
  }

  @chunks[number].prepare_rows()
  Location { chunk: number, row: u32(@chunks[number].handles.size) }
}

// Stores an object whose values are all zeros.
internal fn Storage.insert(edit self, location: Location, object: Handle) {
  proved require @has_room_at(location)
  claim @is_packed() and @object_count() == (old self).object_count() + 1
  claim every at: Location {
    @object_at(at) == if at == location { some(object) } else { (old self).object_at(at) }
  }

  claim nodes_of(@chunks) == nodes_of(old @chunks)
  claim differ_only_in_handles(@chunks, old @chunks)

  @chunks[location.chunk].handles.push(object)
}

// Begins taking an object out of its row, which `move` or `remove` finishes. It changes nothing, so
// the caller can still be refused.
internal inline fn Storage.hole_at(self, pool: Pool, at: Location) -> Hole {
  proved require @is_packed() and @accepts(pool) and @object_at(at) is not none
  claim result.at == at and @can_fill(result) and @is_laid_out_at(at.chunk, pool)

  @check_layout(pool, at.chunk)
  mix = @mix_at(at)
  chunk = @last_chunk(mix) else panic("a mix with an object has a chunk")
  Hole { mix, at, last: Location { chunk, row: u32(@chunks[chunk].handles.size - 1) } }
}

// Takes an object that gains or loses a component out of its row, and sends its values to `to`.
internal inline fn Storage.move(
  edit self,
  edit directory: Directory,
  edit pool: Pool,
  object: Handle,
  hole: Hole,
  to: Location,
  component: Component,
) {
  proved require @can_take_out(directory, object, hole, to)
  proved require @is_laid_out_at(hole.at.chunk, pool) and @is_laid_out_at(to.chunk, pool)
  proved require pool.leads_to(hole.mix, component, @mix_at(to))
  claim @is_packed() and @has_taken_out(old self, object, hole, to)
  claim @agrees_with(directory) and has_followed(directory, old directory, hole, to)
  claim (old self).keeps_mixes_of(self) and pool.differs_only_in_caches(old pool)
  claim @has_moved_values(old self, hole.at, to, hole.last)
  claim if (old self).spare_rows_are_zeros() { @spare_rows_are_zeros() }

  @fill_hole(edit directory, object, hole, to)

  // The bytes come last. They're seldom in the cache, and the caller can run on while they load.
  spec shifted = self
  spec fill = Fill { chunks: @chunks, hole: hole.at, last: hole.last }
  pool.with_route(hole.mix, component, @mix_at(to), route => {
    prove fill.is_sound() and fill.can_send(route, to)
    rows.move(edit @chunks, route, to, hole.at, hole.last)
  })

  proof @bytes_are_ignored(shifted)
  prove @has_moved_values(old self, hole.at, to, hole.last)
  prove if (old self).spare_rows_are_zeros() { @spare_rows_are_zeros() }

  @free_room(edit pool, hole.last)
}

// Takes an object out of its row, and drops its values. It goes to `to` without them, or is
// destroyed if that's none.
internal inline fn Storage.remove(
  edit self,
  edit directory: Directory,
  edit pool: Pool,
  object: Handle,
  hole: Hole,
  to: Location?,
) {
  proved require @can_take_out(directory, object, hole, to) and @is_laid_out_at(hole.at.chunk, pool)
  claim @is_packed() and @has_taken_out(old self, object, hole, to)
  claim @agrees_with(directory) and has_followed(directory, old directory, hole, to)
  claim (old self).keeps_mixes_of(self) and pool.differs_only_in_chunks(old pool)
  claim if (old self).spare_rows_are_zeros() { @spare_rows_are_zeros() }
  claim every at: Location {
    every component: Component {
      if @object_at(at) is not none {
        @cell(at, component)
          == (old self).cell(if at == hole.at { hole.last } else { at }, component)
      }
    }
  }

  @fill_hole(edit directory, object, hole, to)
  spec shifted = self
  rows.remove(edit @chunks, pool.layout(hole.mix).value, hole.at, hole.last)
  proof @bytes_are_ignored(shifted)
  prove if (old self).spare_rows_are_zeros() { @spare_rows_are_zeros() }

  @free_room(edit pool, hole.last)
}

// Gives an object's row to its mix's last object, both here and in the directory. The object itself
// goes to `to`, or is forgotten if that's none. The caller has to move the bytes.
inline fn Storage.fill_hole(
  edit self,
  edit directory: Directory,
  object: Handle,
  hole: Hole,
  to: Location?,
) {
  proved require @can_take_out(directory, object, hole, to)
  claim differ_only_in_handles(@chunks, old @chunks)
  claim @is_packed_except(hole.last.chunk)
    and @chunks[hole.last.chunk].handles.size == hole.last.row
  claim @has_taken_out(old self, object, hole, to)
  claim @agrees_with(directory) and has_followed(directory, old directory, hole, to)

  // The filler may be the object itself. So it's placed first, and the object's entry then wins.
  filler = @handle_at(hole.last)
  directory.place(filler, hole.at)
  if to is some(location) {
    directory.place(object, location)
    @insert(location, object)
  } else {
    directory.remove(object)
  }

  @chunks[hole.at.chunk].handles[hole.at.row] = filler
  @chunks[hole.last.chunk].pop_handle()
}

// Every create, destroy and move asks this, so it tries the mix's hint before it hashes.
inline fn Storage.last_chunk(self, mix: Mix) -> u32? {
  claim result == @chains.get(mix)?.last

  at = @hints[mix.id % hint_count]
  if at < @chains.size and @chains.key_at(at) == mix { return @chains.value_at(at).last }
  @chains.get(mix)?.last
}

// Gives a mix a chain, and the next place in the scan order, unless it already has them.
inline fn Storage.list_mix(edit self, mix: Mix) {
  @hints[mix.id % hint_count] = u32(@chains.position_or_insert(mix, Chain {}))
}

// Adds an empty chunk to the end of a mix's chain, and returns its number.
fn Storage.extend_chain(edit self, edit pool: Pool, mix: Mix) -> u32 {
  proved require @is_packed() and @owner == pool.number and mix.pool == pool.number
  proved require if @chains.get(mix)?.last is some(last) {
    @chunks.get(last) is some(chunk) and chunk.is_full() and @is_laid_out_at(last, pool)
  }

  claim @is_packed_except(result) and @has_same_objects(old self)
  claim @chunks[result].mix == mix and @chunks[result].handles.is_empty()
  claim @keeps_mixes_of(old self) and pool.differs_only_in_chunks(old pool)
  claim if (old self).is_laid_out_by(old pool) { @is_laid_out_by(pool) }
  claim @keeps_bytes_of(old self) and @is_laid_out_at(result, pool)

  @list_mix(mix)
  edit chain = @chains[mix]
  chunk =
    Chunk.new(edit pool, mix, chain.last, proof_only(rank_after(nodes_of(@chunks), chain.last)))
  number = @vacant.pop() else u32(@chunks.size)
  if number == u32.max_value() {
    panic("a directory would take this chunk's number for a vacant slot")
  }

  @chunk_count += Int(chunk.has_bytes())
  if number < @chunks.size { @chunks[number] = chunk } else { @chunks.push(chunk) }

  if chain.last is some(last) { @chunks[last].next = number } else { chain.first = number }
  chain.last = number
  number
}

// Frees what a mix no longer needs, now that it has given up its last row.
inline fn Storage.free_room(edit self, edit pool: Pool, last: Location) {
  proved require @is_packed_except(last.chunk) and @chunks[last.chunk].handles.size == last.row
  claim @is_packed() and @has_same_objects(old self) and @keeps_bytes_of(old self)
  claim (old self).keeps_mixes_of(self) and pool.differs_only_in_chunks(old pool)

  if last.row == 0 {
    @shorten_chain(edit pool, last.chunk)
  } else if @chunks[last.chunk].is_sparse() {
    @chunks[last.chunk].trim()
  }
}

// Releases the last chunk of a chain.
fn Storage.shorten_chain(edit self, edit pool: Pool, number: u32) {
  proved require @is_packed_except(number) and @chunks[number].handles.is_empty()
  claim @is_packed() and @has_same_objects(old self) and @keeps_bytes_of(old self)
  claim (old self).keeps_mixes_of(self) and pool.differs_only_in_chunks(old pool)

  edit chain = @chains[@chunks[number].mix]
  chain.last = @chunks[number].previous
  if chain.last is some(last) { @chunks[last].next = none } else { chain.first = none }

  @chunk_count -= Int(@chunks[number].has_bytes())
  @chunks[number].release(edit pool)
  @vacant.push(number)
}

// Gives every chunk back to the pool, without looking at the rows.
internal fn Storage.clear(edit self, edit pool: Pool) {
  proved require @is_packed()
  claim pool.free_chunk_count() == (old pool).free_chunk_count() + (old self).chunks_held()
  claim @is_packed() and @is_blank() and pool.differs_only_in_chunks(old pool)

  for edit chunk in @chunks { chunk.release(edit pool) }
  @chunks.clear()
  @chunk_count = 0
  @vacant.clear()
  @chains.clear()
}

// A chunk's record takes about two cache lines.
internal fn Storage.lines_to_prefetch(self) -> Int { 2 * @chunks.size }

// Loads the records that lead to an object's bytes, but not the bytes.
internal fn Storage.prefetch(self) {
  for number in 0..@chunks.size { @chunks.prefetch(number) }
}

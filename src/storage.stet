// Packs a scene's objects into chunks. Each mix has a chain of them, and all but its last are full.

part proofs/storage

import ./batch { Batch }
import ./cells { zeros }
import ./chunk { Chunk, Rank, cell_at, differ_only_in_bytes, differ_only_in_handles, lend, show }
import ./directory { Directory, Handle, Location }
import ./layout { Column, Component, Layout }
import ./pool { Mix, Pool }
import ./rows { Fill }

// The numbers of a mix's first and last chunks, which are none while it has no objects.
type Chain { first: u32? = none, last: u32? = none, is_listed: Bool = false }

internal type Storage {
  // The chunks of every mix are in one list, so that a Location leads straight to its bytes.
  chunks: List<Chunk> = [],
  // The numbers of the chunks that have been released.
  vacant: List<u32> = [],
  // Each mix's chain, by its id.
  chains: List<Chain> = [],
  // The mixes whose chains are listed, in the order of their first use since the last reset.
  scan_order: List<Mix> = [],
}

internal fn Storage.new() -> Storage {
  claim result.is_packed() and result.is_blank()

  Storage {}
}

internal fn Storage.chunk_count(self) -> Int { @chunks.count(chunk => not chunk.bytes.is_empty()) }

internal fn Storage.mix_at(self, location: Location) -> Mix { @chunks[location.chunk].mix }

internal fn Storage.handle_at(self, location: Location) -> Handle {
  @chunks[location.chunk].handles[location.row]
}

// Doubles a directory's slots, and tells it again where each object is.
internal fn Storage.grow_directory(self, edit directory: Directory) {
  proved require @agrees_with(directory)
  claim directory.count == old directory.count and directory.has_grown_from(old directory)
  claim every object: Handle {
    directory.location_of(object) == (old directory).location_of(object)
  }

  spec before = directory
  directory.grow()
  for number, chunk in @chunks {
    invariant directory.count == before.count and directory.has_grown_from(before)
    invariant is_placed_up_to(directory, before, number, 0)

    for row, object in chunk.handles {
      invariant directory.count == before.count and directory.has_grown_from(before)
      invariant is_placed_up_to(directory, before, number, row)

      location = Location { chunk: u32(number), row: u32(row) }
      prove @object_at(location) == object and before.location_of(object) == location
      proof directory.growing_adds_no_clash(before, object)
      directory.place(object, location)
    }
  }
}

internal fn Storage.has(self, location: Location, component: Component) -> Bool {
  @chunks[location.chunk].layout.has(component)
}

internal fn Storage.value(self, location: Location, component: Component) -> edit [u8]? {
  @chunks[location.chunk].value(location.row, component)
}

// Overwrites an object's value, or returns false if it lacks the component.
internal inline fn Storage.write(
  edit self,
  location: Location,
  component: Component,
  bytes: [u8],
) -> Bool {
  proved require @is_packed() and @object_at(location) is not none
  claim differ_only_in_bytes(@chunks, old @chunks) and @is_packed() and @has_same_objects(old self)
  claim result == @has(location, component) and (result or identical(self, old self))
  claim if (old self).cell(location, component) is not none {
    @cell(location, component) is some(cell) and bytes.is_prefix_of(cell) and every at: Location {
      every other: Component {
        (at == location and other == component) or @cell(at, other) == (old self).cell(at, other)
      }
    }
  }

  @chunks[location.chunk].write(location.row, component, bytes)
}

// Returns where a mix's next object goes. The caller has to put one there, by insert or move.
internal inline fn Storage.make_room(edit self, edit pool: Pool, mix: Mix) -> Location {
  proved require @is_packed()
  claim @has_room_at(result) and @mix_at(result) == mix and @has_same_objects(old self)
  claim @keeps_mixes_of(old self) and pool.differs_only_in_chunks(old pool)
  claim if (old self).is_laid_out_by(old pool) { @is_laid_out_by(pool) }
  claim @keeps_bytes_of(old self)
  claim result.row <= @object_count()

  if @chains.get(mix.id)?.last is some(last) {
    row = @chunks[last].handles.size
    if row < @chunks[last].ready_rows { return Location { chunk: last, row: u32(row) } }
  }

  @prepare_rows(edit pool, mix)
}

fn Storage.prepare_rows(edit self, edit pool: Pool, mix: Mix) -> Location {
  proved require @is_packed()
  claim @has_room_at(result) and @mix_at(result) == mix and @has_same_objects(old self)
  claim @keeps_mixes_of(old self) and pool.differs_only_in_chunks(old pool)
  claim if (old self).is_laid_out_by(old pool) { @is_laid_out_by(pool) }
  claim @keeps_bytes_of(old self)

  number = if @chains.get(mix.id)?.last is some(last) and not @chunks[last].is_full() {
    last
  } else {
    @extend_chain(edit pool, mix)
  }

  @chunks[number].prepare_rows()
  Location { chunk: number, row: u32(@chunks[number].handles.size) }
}

// Stores an object whose values are all zeros.
internal fn Storage.insert(edit self, location: Location, object: Handle) {
  proved require @has_room_at(location)
  claim @is_packed() and @object_count() == (old self).object_count() + 1
  claim every at: Location {
    @object_at(at) == if at == location { some(object) } else { (old self).object_at(at) }
  }

  claim links_of(@chunks) == links_of(old @chunks)
  claim differ_only_in_handles(@chunks, old @chunks)

  @chunks[location.chunk].handles.push(object)
}

// Moves an object that gains or loses a component. Its old mix's last object, which may be the same
// one, takes its place.
internal inline fn Storage.move(
  edit self,
  edit pool: Pool,
  object: Handle,
  component: Component,
  from: Location,
  to: Location,
  last: Location,
) {
  spec is_routed = (old self).belongs_to(old pool)
    and (old pool).has_component(component)
    and (old pool).route_of((old self).mix_at(from), component)?.mix == (old self).mix_at(to)

  proved require @has_room_at(to) and @can_fill(from, last) and @mix_at(to) != @mix_at(from)
  claim @is_packed() and @object_count() == (old self).object_count()
  claim (old self).keeps_mixes_of(self) and pool.differs_only_in_chunks(old pool)
  claim every at: Location {
    @object_at(at)
      == if at == to { some(object) } else { (old self).object_after_fill(at, from, last) }
  }

  claim if is_routed {
    @spare_rows_are_zeros() and @has_moved_values(old self, from, to, last)
  }

  mix = @mix_at(from)
  @insert(to, object)
  @shift_handle(from, last)

  // The bytes come last. They're seldom in the cache, and the caller can run on while they load.
  route = pool.route(mix, component)
  spec shifted = self
  spec fill = Fill { chunks: @chunks, hole: from, last }
  prove if is_routed { fill.is_sound() and fill.can_send(route.value, to) } by {
    pool.route_is_right(mix, component)
  }

  rows.move(edit @chunks, route.value, to, from, last)
  proof @bytes_are_ignored(shifted)
  prove if is_routed {
    @spare_rows_are_zeros() and @has_moved_values(old self, from, to, last)
  }

  if last.row == 0 { @shorten_chain(edit pool, last.chunk) }
}

// Removes an object. Its mix's last object, which may be the same one, takes its place.
internal inline fn Storage.remove(edit self, edit pool: Pool, hole: Location, last: Location) {
  proved require @is_packed() and @can_fill(hole, last)
  claim @is_packed() and @object_count() == (old self).object_count() - 1
  claim (old self).keeps_mixes_of(self) and pool.differs_only_in_chunks(old pool)
  claim every at: Location {
    @object_at(at) == (old self).object_after_fill(at, hole, last)
  }

  claim if (old self).belongs_to(old pool) {
    @spare_rows_are_zeros() and every at: Location {
      every component: Component {
        if @object_at(at) is not none {
          @cell(at, component) == (old self).cell(if at == hole { last } else { at }, component)
        }
      }
    }
  }

  mix = @mix_at(hole)
  @shift_handle(hole, last)
  spec shifted = self
  rows.remove(edit @chunks, pool.layout(mix).value, hole, last)
  proof @bytes_are_ignored(shifted)
  if last.row == 0 { @shorten_chain(edit pool, last.chunk) }
}

inline fn Storage.shift_handle(edit self, hole: Location, last: Location) {
  proved require @is_packed() and @can_fill(hole, last)
  claim differ_only_in_handles(@chunks, old @chunks)
  claim @is_packed_except(last.chunk) and @chunks[last.chunk].handles.size == last.row
  claim @object_count() == (old self).object_count() - 1
  claim every at: Location {
    @object_at(at) == (old self).object_after_fill(at, hole, last)
  }

  @chunks[hole.chunk].handles[hole.row] = @handle_at(last)
  @chunks[last.chunk].handles.pop()
}

// Returns where the last object of the same mix is, which would fill this one's hole.
internal inline fn Storage.filler_of(self, hole: Location) -> Location {
  proved require @is_linked() and @object_at(hole) is not none
  claim @can_fill(hole, result)

  chunk = @chains[@mix_at(hole).id].last else panic("a mix with an object has a chunk")
  Location { chunk, row: u32(@chunks[chunk].handles.size - 1) }
}

// Adds an empty chunk to the end of a mix's chain, and returns its number.
fn Storage.extend_chain(edit self, edit pool: Pool, mix: Mix) -> u32 {
  proved require @is_packed()
  proved require if @chains.get(mix.id)?.last is some(last) {
    @chunks.get(last) is some(chunk) and chunk.is_full()
  }

  claim @is_packed_except(result) and @has_same_objects(old self)
  claim @chunks[result].mix == mix and @chunks[result].handles.is_empty()
  claim @keeps_mixes_of(old self) and pool.differs_only_in_chunks(old pool)
  claim if (old self).is_laid_out_by(old pool) { @is_laid_out_by(pool) }
  claim @keeps_bytes_of(old self)

  @chains.grow_to(Int(mix.id) + 1, Chain {})
  edit chain = @chains[mix.id]
  if not chain.is_listed {
    @scan_order.push(mix)
    chain.is_listed = true
  }

  chunk =
    Chunk.new(edit pool, mix, chain.last, proof_only(rank_after(links_of(@chunks), chain.last)))
  number = @vacant.pop() else u32(@chunks.size)
  if number == u32.max_value() {
    panic("a directory would take this chunk's number for a vacant slot")
  }

  if number < @chunks.size { @chunks[number] = chunk } else { @chunks.push(chunk) }

  if chain.last is some(last) { @chunks[last].next = number } else { chain.first = number }
  chain.last = number
  number
}

// Releases the last chunk of a chain.
fn Storage.shorten_chain(edit self, edit pool: Pool, number: u32) {
  proved require @is_packed_except(number) and @chunks[number].handles.is_empty()
  claim @is_packed() and @has_same_objects(old self) and @keeps_bytes_of(old self)
  claim (old self).keeps_mixes_of(self) and pool.differs_only_in_chunks(old pool)

  edit chain = @chains[@chunks[number].mix.id]
  chain.last = @chunks[number].previous
  if chain.last is some(last) { @chunks[last].next = none } else { chain.first = none }

  @chunks[number].release(edit pool)
  @vacant.push(number)
}

// A chunk that a scan visits, with its mix's position in scan_order and the component's offset.
type Stop { position: Size, chunk: u32, offset: Size }

inline fn Storage.first_stop(self, start: Size, component: Component) -> Stop? {
  proved require @is_packed()
  claim if result is some(stop) { @is_stop(stop, component) }
  claim if @has_one_layout_a_mix() {
    every number: u32 {
      @is_ahead(number, result, component)
        == (@has_array(number, component) and @is_listed_from(start, number))
    }
  }

  for position in start..@scan_order.size {
    invariant if @has_one_layout_a_mix() {
      every number: u32 {
        if @has_array(number, component) {
          @is_listed_from(position, number) == @is_listed_from(start, number)
        }
      }
    }

    proof @first_comes_first(position)
    chunk = @chains[@scan_order[position].id].first else continue
    offset = @chunks[chunk].layout.offset(component) else continue
    return Stop { position, chunk, offset }
  }

  none
}

// A scan looks one stop ahead, so that those values start to load while it visits this one.
inline fn Storage.next_stop(self, stop: Stop, component: Component) -> Stop? {
  proved require @is_packed() and @is_stop(stop, component)
  claim if result is some(next) { @is_stop(next, component) }
  claim if @has_one_layout_a_mix() {
    every number: u32 {
      @is_ahead(number, result, component)
        == (@is_ahead(number, stop, component) and number != stop.chunk)
    }
  }

  proof @next_comes_next(stop.position, stop.chunk)
  next = if @chunks[stop.chunk].next is some(chunk) {
    Stop { ..stop, chunk }
  } else {
    try @first_stop(stop.position + 1, component)
  }

  @chunks[next.chunk].bytes.prefetch(next.offset)
  next
}

internal fn Storage.scan<E>(self, component: Component, visit: fn([u8], Batch) fails E) fails E {
  proved require @is_packed()
  claim if succeeds and @has_one_layout_a_mix() {
    every number: u32 {
      show(number).calls.size == Int(@has_array(number, component))
    }
  } except [visit]

  claim before show(number, values, batch, _) {
    if @has_one_layout_a_mix() { @is_batch(number, component, values, batch) }
  } except [visit]

  var next = @first_stop(0, component)
  while next is some(stop) {
    invariant if next is some(ahead) { @is_stop(ahead, component) }
    invariant if @has_one_layout_a_mix() {
      every number: u32 {
        show(number).calls.size == Int(@is_behind(number, next, component))
      }
    }

    next = @next_stop(stop, component)
    @chunks[stop.chunk].scan(stop.chunk, Column { component, offset: stop.offset }, visit)
  }
}

internal fn Storage.update<E>(edit self, component: Component, visit: fn(edit [u8], Batch) fails E)
    fails E {
  spec earlier = old self

  proved require @is_packed()
  claim differ_only_in_bytes(@chunks, earlier.chunks)
    and @is_packed()
    and @has_same_objects(earlier)
  claim if earlier.can_scan(component) { @differs_only_in(earlier, component) }
  claim if succeeds and earlier.has_one_layout_a_mix() {
    every number: u32 {
      lend(number).calls.size == Int(earlier.has_array(number, component))
    }
  } except [visit]

  claim before lend(number, values, batch, _) {
    if (old self).has_one_layout_a_mix() { (old self).is_batch(number, component, values, batch) }
  } except [visit]

  var next = @first_stop(0, component)
  while next is some(stop) {
    invariant differ_only_in_bytes(@chunks, earlier.chunks) and @is_packed()
    invariant if earlier.can_scan(component) { @differs_only_in(earlier, component) }
    invariant if next is some(ahead) { @is_stop(ahead, component) }
    invariant if earlier.has_one_layout_a_mix() {
      every number: u32 {
        lend(number).calls.size == Int(@is_behind(number, next, component))
          and if @is_ahead(number, next, component) {
            @chunks[number].bytes == earlier.chunks[number].bytes
          }
      }
    }

    next = @next_stop(stop, component)
    @update_chunk(stop.chunk, Column { component, offset: stop.offset }, visit)
  }
}

inline fn Storage.update_chunk<E>(
  edit self,
  number: u32,
  column: Column,
  visit: fn(edit [u8], Batch) fails E,
) fails E {
  proved require @is_packed() and number < @chunks.size and @chunks[number].is_in_use()
  claim differ_only_in_bytes(@chunks, old @chunks) and @is_packed()
  claim every other, chunk in @chunks {
    other == number or chunk.bytes == (old @chunks)[other].bytes
  }

  claim if (old self).can_scan(column.component)
      and @chunks[number].layout.offset(column.component) == column.offset {
    @differs_only_in(old self, column.component)
  } by {
    @chunks[number].other_values_stay(
      (old @chunks)[number],
      column.component,
      0,
      @chunks[number].handles.size,
    )
  }

  @chunks[number].update(number, column, visit)
}

// Gives every chunk back to the pool, without looking at the rows.
internal fn Storage.clear(edit self, edit pool: Pool) {
  proved require @is_packed()
  claim pool.free_chunk_count() == (old pool).free_chunk_count() + (old self).chunk_count()
  claim @is_packed() and @is_blank() and pool.differs_only_in_chunks(old pool)

  for edit chunk in @chunks { chunk.release(edit pool) }
  for at, mix in @scan_order {
    invariant every id, chain in @chains {
      (not chain.is_listed and chain.first is none and chain.last is none)
        or any later in at..@scan_order.size { @scan_order[later].id == id }
    }

    @chains[mix.id] = Chain {}
  }

  @chunks.clear()
  @vacant.clear()
  @scan_order.clear()
}

// A chunk's record takes about two cache lines, and a chain less than one.
internal fn Storage.lines_to_prefetch(self) -> Int { 2 * @chunks.size + @chains.size }

// Loads the records that lead to an object's bytes, but not the bytes.
internal fn Storage.prefetch(self) {
  for number in 0..@chunks.size { @chunks.prefetch(number) }
  for id in 0..@chains.size { @chains.prefetch(id) }
}

internal spec fn Storage.object_at(self, at: Location) -> Handle? {
  (try @chunks.get(at.chunk)).handles.get(at.row)
}

internal spec fn Storage.object_count(self) -> Int { @chunks.sum(chunk => chunk.handles.size) }

internal spec fn Storage.is_blank(self) -> Bool { @chunks.is_empty() }

internal spec fn Storage.has_same_objects(self, other: Storage) -> Bool {
  @object_count() == other.object_count()
    and every at: Location { @object_at(at) == other.object_at(at) }
}

// Whether the directory counts the objects that are stored, and knows where each of them is. It has
// one location for a handle, so no object is stored twice.
internal spec fn Storage.agrees_with(self, directory: Directory) -> Bool {
  @object_count() == directory.count
    and (every at: Location {
      if @object_at(at) is some(object) { directory.location_of(object) == at }
    })
    and every object: Handle {
      if directory.location_of(object) is some(at) { @object_at(at) == object }
    }
}

// Whether each mix has one chain, in which no chunk is empty and all but the last are full.
internal spec fn Storage.is_packed(self) -> Bool {
  @is_linked() and every chunk in @chunks {
    chunk.is_sound() and not (chunk.is_in_use() and chunk.handles.is_empty())
  }
}

// The same, except that one chunk, which is the last of its chain, may be empty.
spec fn Storage.is_packed_except(self, last: u32) -> Bool {
  @is_linked() and @is_last(last) and every number, chunk in @chunks {
    chunk.is_sound() and (number == last or not (chunk.is_in_use() and chunk.handles.is_empty()))
  }
}

spec fn Storage.is_last(self, number: u32) -> Bool {
  number < @chunks.size and @chunks[number].is_in_use() and @chunks[number].next is none
}

internal spec fn Storage.has_room_at(self, at: Location) -> Bool {
  @is_packed_except(at.chunk)
    and at.row == @chunks[at.chunk].handles.size
    and at.row < @chunks[at.chunk].ready_rows
}

// Whether `last` is the last object of the mix that has one at `hole`.
internal spec fn Storage.can_fill(self, hole: Location, last: Location) -> Bool {
  @object_at(hole) is not none
    and @is_last(last.chunk)
    and @chunks[last.chunk].mix == @chunks[hole.chunk].mix
    and @chunks[last.chunk].handles.size == last.row + 1
}

internal spec fn Storage.object_after_fill(
  self,
  at: Location,
  hole: Location,
  last: Location,
) -> Handle? {
  if at == last { none } else if at == hole { @object_at(last) } else { @object_at(at) }
}

// Whether each chunk has the layout that this pool gives its mix.
internal spec fn Storage.is_laid_out_by(self, pool: Pool) -> Bool {
  every chunk in @chunks {
    if chunk.is_in_use() { pool.layout_of(chunk.mix) == chunk.layout.value }
  }
}

// Whether each chunk that the other uses is in use here, for the same mix.
internal spec fn Storage.keeps_mixes_of(self, other: Storage) -> Bool {
  every number, chunk in other.chunks {
    if chunk.is_in_use() {
      number < @chunks.size
        and @chunks[number].is_in_use()
        and @chunks[number].mix == chunk.mix
        and @chunks[number].layout.value == chunk.layout.value
    }
  }
}

internal spec fn Storage.mix_of_chunk(self, number: u32) -> Mix? { @chunks.get(number)?.mix }

internal spec fn Storage.layout_at(self, at: Location) -> Layout? {
  (try @chunks.get(at.chunk)).layout.value
}

// The number of the pool's chunks that a mix has.
internal spec fn Storage.chunks_in(self, mix: Mix) -> Int { chunks_in(@chunks, mix) }

internal spec fn Storage.objects_in(self, mix: Mix) -> Int { objects_in(@chunks, mix) }

spec fn chunks_in(chunks: [Chunk], mix: Mix) -> Int {
  chunks.count(chunk => chunk.mix == mix and not chunk.bytes.is_empty())
}

spec fn objects_in(chunks: [Chunk], mix: Mix) -> Int {
  chunks.sum(chunk => if chunk.mix == mix { chunk.handles.size } else { 0 })
}

internal spec fn Storage.cell(self, at: Location, component: Component) -> [u8]? {
  cell_at(@chunks, at, component)
}

// Whether each row that's ready for a new object holds zeros.
internal spec fn Storage.spare_rows_are_zeros(self) -> Bool {
  every at: Location {
    every component: Component {
      if @object_at(at) is none and @cell(at, component) is some(cell) {
        cell == zeros(component.stride)
      }
    }
  }
}

internal spec fn Storage.belongs_to(self, pool: Pool) -> Bool {
  @is_laid_out_by(pool) and @spare_rows_are_zeros()
}

// Whether no object's values have changed, and no spare row has been soiled.
internal spec fn Storage.keeps_bytes_of(self, before: Storage) -> Bool {
  (if before.spare_rows_are_zeros() { @spare_rows_are_zeros() }) and every at: Location {
    every component: Component {
      if before.object_at(at) is not none { @cell(at, component) == before.cell(at, component) }
    }
  }
}

internal spec fn Storage.has_moved_values(
  self,
  before: Storage,
  from: Location,
  to: Location,
  last: Location,
) -> Bool {
  every at: Location {
    every component: Component {
      cell = @cell(at, component)
      if at == to {
        cell is none or before.cell(from, component) is none or cell == before.cell(from, component)
      } else {
        @object_at(at) is none or cell == before.cell(if at == from { last } else { at }, component)
      }
    }
  }
}

internal spec fn Storage.has_one_layout_a_mix(self) -> Bool {
  every a in @chunks {
    every b in @chunks {
      if a.is_in_use() and b.is_in_use() and a.mix == b.mix { a.layout.value == b.layout.value }
    }
  }
}

internal spec fn Storage.has_array(self, number: u32, component: Component) -> Bool {
  number < @chunks.size and @chunks[number].is_in_use() and @chunks[number].layout.has(component)
}

// Whether a mix's first chunk speaks for the rest, and the component's id means no other component.
internal spec fn Storage.can_scan(self, component: Component) -> Bool {
  @has_one_layout_a_mix() and every chunk in @chunks {
    if chunk.is_in_use() and chunk.layout.has(component) { chunk.layout.value.holds(component) }
  }
}

// Whether these are a chunk's batch, and the used part of its array for a component.
internal spec fn Storage.is_batch(
  self,
  number: u32,
  component: Component,
  values: [u8],
  batch: Batch,
) -> Bool {
  @has_array(number, component)
    and @chunks[number].is_shown_by(batch)
    and @chunks[number].array(component) == values
}

// Whether nothing has changed but objects' values for this component.
internal spec fn Storage.differs_only_in(self, before: Storage, changed: Component) -> Bool {
  every at: Location {
    every component: Component {
      (component == changed and @object_at(at) is not none)
        or @cell(at, component) == before.cell(at, component)
    }
  }
}

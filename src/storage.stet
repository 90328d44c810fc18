// Packs a scene's objects into chunks. Each mix has a chain of them, and all but its last are full.

import ./batch { Batch }
import ./chunk { Chunk }
import ./directory { Directory, Handle, Location }
import ./layout { Column, Component }
import ./pool { Mix, Pool }
import ./rows

// The numbers of a mix's first and last chunks, which are none while it has no objects.
type Chain { first: u32? = none, last: u32? = none, is_listed: Bool = false }

internal type Storage {
  // The chunks of every mix are in one list, so that a Location leads straight to its bytes.
  chunks: List<Chunk> = [],
  // The numbers of the chunks that have been released.
  vacant: List<u32> = [],
  // Each mix's chain, by its id.
  chains: List<Chain> = [],
  // The mixes whose chains are listed, in the order of their first use since the last reset.
  scan_order: List<Mix> = [],
}

internal fn Storage.new() -> Storage { Storage {} }

internal fn Storage.chunk_count(self) -> Int { @chunks.count(chunk => not chunk.bytes.is_empty()) }

internal fn Storage.mix_at(self, location: Location) -> Mix { @chunks[location.chunk].mix }

internal fn Storage.handle_at(self, location: Location) -> Handle {
  @chunks[location.chunk].handles[location.row]
}

internal fn Storage.for_each_object(self, visit: fn(Handle, Location)) {
  for number, chunk in @chunks {
    for row, object in chunk.handles {
      visit(object, Location { chunk: u32(number), row: u32(row) })
    }
  }
}

internal fn Storage.has(self, location: Location, component: Component) -> Bool {
  @chunks[location.chunk].layout.has(component)
}

internal fn Storage.value(self, location: Location, component: Component) -> edit [u8]? {
  @chunks[location.chunk].value(location.row, component)
}

// Returns where a mix's next object goes. The caller has to put one there, by insert or move.
internal inline fn Storage.make_room(edit self, edit pool: Pool, mix: Mix) -> Location {
  if @chains.get(mix.id)?.last is some(last) {
    row = @chunks[last].handles.size
    if row < @chunks[last].ready_rows { return Location { chunk: last, row: u32(row) } }
  }

  @prepare_rows(edit pool, mix)
}

fn Storage.prepare_rows(edit self, edit pool: Pool, mix: Mix) -> Location {
  number = if @chains.get(mix.id)?.last is some(last) and not @chunks[last].is_full() {
    last
  } else {
    @extend_chain(edit pool, mix)
  }

  @chunks[number].prepare_rows()
  Location { chunk: number, row: u32(@chunks[number].handles.size) }
}

// Stores an object whose values are all zeros.
internal fn Storage.insert(edit self, location: Location, object: Handle) {
  @chunks[location.chunk].handles.push(object)
}

// Moves an object that gains or loses a component. Its old mix's last object, which may be the same
// one, is passed to on_fill, and takes its place.
internal inline fn Storage.move(
  edit self,
  edit pool: Pool,
  object: Handle,
  component: Component,
  from: Location,
  to: Location,
  on_fill: fn(Handle),
) {
  mix = @mix_at(from)
  last = @last_of(mix)
  @insert(to, object)
  on_fill(@shift_handle(from, last))

  // The bytes come last. They're seldom in the cache, and the caller can run on while they load.
  route = pool.route(mix, component)
  rows.transfer(edit @chunks, route.kept, to, from, last)
  if not route.dropped.is_empty() { rows.discard(edit @chunks, route.dropped, from, last) }
  if last.row == 0 { @shorten_chain(edit pool, last.chunk) }
}

// Removes an object. Its mix's last object, which may be the same one, is passed to on_fill.
internal inline fn Storage.remove(edit self, edit pool: Pool, hole: Location, on_fill: fn(Handle)) {
  mix = @mix_at(hole)
  last = @last_of(mix)
  on_fill(@shift_handle(hole, last))
  rows.discard(edit @chunks, pool.layout(mix).strips, hole, last)
  if last.row == 0 { @shorten_chain(edit pool, last.chunk) }
}

inline fn Storage.shift_handle(edit self, hole: Location, last: Location) -> Handle {
  filler = @handle_at(last)
  @chunks[hole.chunk].handles[hole.row] = filler
  @chunks[last.chunk].handles.pop()
  filler
}

inline fn Storage.last_of(self, mix: Mix) -> Location {
  chunk = @chains[mix.id].last else panic("a mix with an object has a chunk")
  Location { chunk, row: u32(@chunks[chunk].handles.size - 1) }
}

// Adds an empty chunk to the end of a mix's chain, and returns its number.
fn Storage.extend_chain(edit self, edit pool: Pool, mix: Mix) -> u32 {
  @chains.grow_to(Int(mix.id) + 1, Chain {})
  edit chain = @chains[mix.id]
  if not chain.is_listed {
    @scan_order.push(mix)
    chain.is_listed = true
  }

  chunk = Chunk.new(edit pool, mix, chain.last)
  number = @vacant.pop() else u32(@chunks.size)
  if number < @chunks.size { @chunks[number] = chunk } else { @chunks.push(chunk) }

  if chain.last is some(last) { @chunks[last].next = number } else { chain.first = number }
  chain.last = number
  number
}

// Releases the last chunk of a chain.
fn Storage.shorten_chain(edit self, edit pool: Pool, number: u32) {
  edit chain = @chains[@chunks[number].mix.id]
  chain.last = @chunks[number].previous
  if chain.last is some(last) { @chunks[last].next = none } else { chain.first = none }

  @chunks[number].release(edit pool)
  @vacant.push(number)
}

// A chunk that a scan visits, with its mix's position in scan_order and the component's offset.
type Stop { position: Size, chunk: u32, offset: Size }

inline fn Storage.first_stop(self, start: Size, component: Component) -> Stop? {
  for position in start..@scan_order.size {
    chunk = @chains[@scan_order[position].id].first else continue
    offset = @chunks[chunk].layout.offset(component) else continue
    return Stop { position, chunk, offset }
  }

  none
}

// A scan looks one stop ahead, so that those values start to load while it visits this one.
inline fn Storage.next_stop(self, stop: Stop, component: Component) -> Stop? {
  next = if @chunks[stop.chunk].next is some(chunk) {
    Stop { ..stop, chunk }
  } else {
    try @first_stop(stop.position + 1, component)
  }

  @chunks[next.chunk].bytes.prefetch(next.offset)
  next
}

internal fn Storage.scan<E>(self, component: Component, visit: fn([u8], Batch) fails E) fails E {
  var next = @first_stop(0, component)
  while next is some(stop) {
    next = @next_stop(stop, component)
    @chunks[stop.chunk].scan(Column { component, offset: stop.offset }, visit)
  }
}

internal fn Storage.update<E>(edit self, component: Component, visit: fn(edit [u8], Batch) fails E)
    fails E {
  var next = @first_stop(0, component)
  while next is some(stop) {
    next = @next_stop(stop, component)
    @chunks[stop.chunk].update(Column { component, offset: stop.offset }, visit)
  }
}

// Gives every chunk back to the pool, without looking at the rows.
internal fn Storage.clear(edit self, edit pool: Pool) {
  claim pool.free_chunk_count() == (old pool).free_chunk_count() + (old self).chunk_count()

  for edit chunk in @chunks { chunk.release(edit pool) }
  for mix in @scan_order { @chains[mix.id] = Chain {} }
  @chunks.clear()
  @vacant.clear()
  @scan_order.clear()
}

// A chunk's record takes about two cache lines, and a chain less than one.
internal fn Storage.lines_to_prefetch(self) -> Int { 2 * @chunks.size + @chains.size }

// Loads the records that lead to an object's bytes, but not the bytes.
internal fn Storage.prefetch(self) {
  for number in 0..@chunks.size { @chunks.prefetch(number) }
  for id in 0..@chains.size { @chains.prefetch(id) }
}

// Whether the directory counts the objects that are stored, and knows where each of them is.
internal spec fn Storage.agrees_with(self, directory: Directory) -> Bool {
  @chunks.sum(chunk => chunk.handles.size) == directory.count and every number, chunk in @chunks {
    every row, object in chunk.handles {
      directory.find(object) is some(found) and found.chunk == number and found.row == row
    }
  }
}

// Whether each chunk is full to its layout's capacity, unless it's its mix's last or is released.
internal spec fn Storage.is_packed(self) -> Bool {
  every number, chunk in @chunks {
    is_last = @chains.get(chunk.mix.id)?.last is some(last) and last == number
    if chunk.handles.is_empty() {
      chunk.bytes.is_empty()
    } else {
      is_last or chunk.layout.capacity == chunk.handles.size
    }
  }
}

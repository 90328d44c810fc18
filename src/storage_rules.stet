// The words of the storage's claims: what it holds, its invariants, and what an edit leaves alone.

part of storage

internal spec fn Storage.object_at(self, at: Location) -> Handle? {
  (try @chunks.get(at.chunk)).handles.get(at.row)
}

internal spec fn Storage.cell(self, at: Location, component: Component) -> [u8]? {
  cell_at(@chunks, at, component)
}

internal spec fn Storage.mix_of_chunk(self, number: u32) -> Mix? { @chunks.get(number)?.mix }

internal spec fn Storage.layout_at(self, at: Location) -> Layout? {
  (try @chunks.get(at.chunk)).layout.value
}

internal spec fn Storage.object_count(self) -> Int { @chunks.sum(chunk => chunk.handles.size) }

internal spec fn Storage.is_blank(self) -> Bool { @chunks.is_empty() }

// The number of the pool's chunks that are here.
internal spec fn Storage.chunks_held(self) -> Int {
  @chunks.count(chunk => not chunk.bytes.is_empty())
}

// The number of those that a mix has.
internal spec fn Storage.chunks_in(self, mix: Mix) -> Int { chunks_in(@chunks, mix) }

internal spec fn Storage.objects_in(self, mix: Mix) -> Int { objects_in(@chunks, mix) }

spec fn chunks_in(chunks: [Chunk], mix: Mix) -> Int {
  chunks.count(chunk => chunk.mix == mix and not chunk.bytes.is_empty())
}

spec fn objects_in(chunks: [Chunk], mix: Mix) -> Int {
  chunks.sum(chunk => if chunk.mix == mix { chunk.handles.size } else { 0 })
}

// Whether the directory counts the objects that are stored, and knows where each of them is. It has
// one location for a handle, so no object is stored twice.
internal spec fn Storage.agrees_with(self, directory: Directory) -> Bool {
  @object_count() == directory.count
    and (every at: Location {
      if @object_at(at) is some(object) { directory.location_of(object) == at }
    })
    and every object: Handle {
      if directory.location_of(object) is some(at) { @object_at(at) == object }
    }
}

// Whether the storage's records are true, and each mix has one layout and one chain, in which no
// chunk is empty and all but the last are full.
internal spec fn Storage.is_packed(self) -> Bool {
  @has_true_records() and @has_one_layout_per_mix() and every chunk in @chunks {
    chunk.is_sound() and not (chunk.is_in_use() and chunk.handles.is_empty())
  }
}

// The same, except that one chunk, which is the last of its chain, may be empty.
spec fn Storage.is_packed_except(self, last: u32) -> Bool {
  @has_true_records()
    and @has_one_layout_per_mix()
    and @is_last(last)
    and every number, chunk in @chunks {
      chunk.is_sound() and (number == last or not (chunk.is_in_use() and chunk.handles.is_empty()))
    }
}

// Whether all that it records about its chunks is right: their chains, their pool and their count.
spec fn Storage.has_true_records(self) -> Bool {
  @is_chained() and @has_one_pool() and @chunk_count == @chunks_held()
}

// Whether every mix here is the owner's.
internal spec fn Storage.has_one_pool(self) -> Bool {
  owner = @owner else return @chunks.is_empty() and @chains.is_empty()
  (every chunk in @chunks { chunk.mix.pool == owner })
    and every mix, _ in @chains { mix.pool == owner }
}

spec fn Storage.has_one_layout_per_mix(self) -> Bool {
  every a in @chunks {
    every b in @chunks {
      if a.is_in_use() and b.is_in_use() and a.mix == b.mix { a.layout.value == b.layout.value }
    }
  }
}

internal spec fn Storage.accepts(self, pool: Pool) -> Bool {
  @owner is none or @owner == pool.number
}

internal spec fn Storage.belongs_to(self, pool: Pool) -> Bool {
  @is_laid_out_by(pool) and @spare_rows_are_zeros()
}

// Whether each chunk has the layout that this pool gives its mix.
internal spec fn Storage.is_laid_out_by(self, pool: Pool) -> Bool {
  every chunk in @chunks {
    if chunk.is_in_use() { pool.layout_of(chunk.mix) == chunk.layout.value }
  }
}

spec fn Storage.is_laid_out_at(self, number: u32, pool: Pool) -> Bool {
  @chunks.get(number) is some(chunk) and pool.layout_of(chunk.mix) == chunk.layout.value
}

// Whether each row that's ready for a new object holds zeros.
internal spec fn Storage.spare_rows_are_zeros(self) -> Bool {
  every at: Location {
    every component: Component {
      if @object_at(at) is none and @cell(at, component) is some(cell) {
        cell == zeros(component.stride)
      }
    }
  }
}

spec fn Storage.is_last(self, number: u32) -> Bool {
  number < @chunks.size and @chunks[number].is_in_use() and @chunks[number].next is none
}

internal spec fn Storage.has_room_at(self, at: Location) -> Bool {
  @is_packed_except(at.chunk)
    and at.row == @chunks[at.chunk].handles.size
    and at.row < @chunks[at.chunk].ready_rows
}

// Whether a hole has an object of its mix, and names that mix's last one.
internal spec fn Storage.can_fill(self, hole: Hole) -> Bool {
  @object_at(hole.at) is not none
    and @is_last(hole.last.chunk)
    and @chunks[hole.at.chunk].mix == hole.mix
    and @chunks[hole.last.chunk].mix == hole.mix
    and @chunks[hole.last.chunk].handles.size == hole.last.row + 1
}

internal spec fn Storage.has_same_objects(self, other: Storage) -> Bool {
  @object_count() == other.object_count()
    and every at: Location { @object_at(at) == other.object_at(at) }
}

// Whether each chunk that the other uses is in use here, for the same mix.
internal spec fn Storage.keeps_mixes_of(self, other: Storage) -> Bool {
  every number, chunk in other.chunks {
    if chunk.is_in_use() {
      number < @chunks.size
        and @chunks[number].is_in_use()
        and @chunks[number].mix == chunk.mix
        and @chunks[number].layout.value == chunk.layout.value
    }
  }
}

// Whether no object's values have changed, and no spare row has been soiled.
internal spec fn Storage.keeps_bytes_of(self, before: Storage) -> Bool {
  (if before.spare_rows_are_zeros() { @spare_rows_are_zeros() }) and every at: Location {
    every component: Component {
      if before.object_at(at) is not none { @cell(at, component) == before.cell(at, component) }
    }
  }
}

// Whether an object is in the hole, and any row that it's going to is the next of another mix.
internal spec fn Storage.can_take_out(
  self,
  directory: Directory,
  object: Handle,
  hole: Hole,
  to: Location?,
) -> Bool {
  @agrees_with(directory)
    and @object_at(hole.at) == object
    and @can_fill(hole)
    and if to is some(at) {
      @has_room_at(at) and at.row <= @object_count() and @mix_at(at) != hole.mix
    } else {
      @is_packed()
    }
}

// Whether an object has gone to `to` or been destroyed, its hole is filled, and no other has moved.
internal spec fn Storage.has_taken_out(
  self,
  before: Storage,
  object: Handle,
  hole: Hole,
  to: Location?,
) -> Bool {
  @object_count() == before.object_count() - Int(to is none) and every at: Location {
    @object_at(at) == if at == to { some(object) } else { before.object_after_fill(at, hole) }
  }
}

spec fn Storage.object_after_fill(self, at: Location, hole: Hole) -> Handle? {
  if at == hole.last {
    none
  } else if at == hole.at {
    @object_at(hole.last)
  } else {
    @object_at(at)
  }
}

// Whether the directory has that hole's object at `to`, its filler in its place, and no other
// change.
internal spec fn has_followed(
  now: Directory,
  before: Directory,
  hole: Hole,
  to: Location?,
) -> Bool {
  now.has_same_numbers(before) and every object: Handle {
    at = before.location_of(object)
    now.location_of(object)
      == if at == hole.at { to } else if at == hole.last { hole.at } else { at }
  }
}

internal spec fn Storage.has_moved_values(
  self,
  before: Storage,
  from: Location,
  to: Location,
  last: Location,
) -> Bool {
  every at: Location {
    every component: Component {
      cell = @cell(at, component)
      if at == to {
        cell is none or before.cell(from, component) is none or cell == before.cell(from, component)
      } else {
        @object_at(at) is none or cell == before.cell(if at == from { last } else { at }, component)
      }
    }
  }
}

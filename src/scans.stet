// Walks the chains, in scan order, for a scan or an update.

part of storage

// A chunk that a scan visits, with its mix's position among the chains and the component's offset.
type Stop { position: Size, chunk: u32, offset: Size }

inline fn Storage.first_stop(self, start: Size, component: Component) -> Stop? {
  proved require @is_packed()
  claim if result is some(stop) { @is_stop(stop, component) }
  claim every number: u32 {
    @is_ahead(number, result, component)
      == (@has_array(number, component) and @is_listed_from(start, number))
  }

  for position in start..@chains.size {
    // No mix that has been skipped has a chunk with the component.
    invariant every number: u32 {
      if @has_array(number, component) {
        @is_listed_from(position, number) == @is_listed_from(start, number)
      }
    }

    proof @first_comes_first(position)
    chunk = @chains.value_at(position).first else continue
    offset = @chunks[chunk].layout.offset(component) else continue
    return Stop { position, chunk, offset }
  }

  none
}

// A scan looks one stop ahead, so that those values start to load while it visits this one.
inline fn Storage.next_stop(self, stop: Stop, component: Component) -> Stop? {
  proved require @is_packed() and @is_stop(stop, component)
  claim if result is some(next) { @is_stop(next, component) }
  claim every number: u32 {
    @is_ahead(number, result, component)
      == (@is_ahead(number, stop, component) and number != stop.chunk)
  }

  next = if @chunks[stop.chunk].next is some(chunk) {
    Stop { ..stop, chunk }
  } else {
    try @first_stop(stop.position + 1, component)
  }

  @chunks[next.chunk].bytes.prefetch(next.offset)
  next
}

internal fn Storage.scan<E>(self, component: Component, visit: fn([u8], Batch) fails E) fails E {
  proved require @is_packed()
  claim if succeeds {
    every number: u32 {
      show(number).calls.size == Int(@has_array(number, component))
    }
  } except [visit]

  claim before show(number, values, batch, _) {
    @is_batch(number, component, values, batch)
  } except [visit]

  proof @lists_every_chunk()
  var next = @first_stop(0, component)
  while next is some(stop) {
    invariant every number: u32 {
      show(number).calls.size == Int(@is_behind(number, next, component))
    }

    next = @next_stop(stop, component)
    @chunks[stop.chunk].scan(stop.chunk, Column { component, offset: stop.offset }, visit)
  }
}

internal fn Storage.update<E>(edit self, component: Component, visit: fn(edit [u8], Batch) fails E)
    fails E {
  spec earlier = old self

  proved require @is_packed()
  claim differ_only_in_bytes(@chunks, earlier.chunks)
    and @is_packed()
    and @has_same_objects(earlier)
  claim @differs_only_in(earlier, component)
  claim if succeeds {
    every number: u32 {
      lend(number).calls.size == Int(earlier.has_array(number, component))
    }
  } except [visit]

  claim before lend(number, values, batch, _) {
    (old self).is_batch(number, component, values, batch)
  } except [visit]

  proof @lists_every_chunk()
  var next = @first_stop(0, component)
  while next is some(stop) {
    invariant if next is some(ahead) { @is_stop(ahead, component) }
    invariant every number: u32 {
      lend(number).calls.size == Int(@is_behind(number, next, component))
        and if @is_ahead(number, next, component) {
          @chunks[number].bytes == earlier.chunks[number].bytes
        }
    }

    next = @next_stop(stop, component)
    @update_chunk(stop.chunk, Column { component, offset: stop.offset }, visit)
  }
}

inline fn Storage.update_chunk<E>(
  edit self,
  number: u32,
  column: Column,
  visit: fn(edit [u8], Batch) fails E,
) fails E {
  proved require @is_packed() and number < @chunks.size and @chunks[number].is_in_use()
  claim differ_only_in_bytes(@chunks, old @chunks) and @is_packed()
  claim every other, chunk in @chunks {
    other == number or chunk.bytes == (old @chunks)[other].bytes
  }

  claim if @chunks[number].layout.offset(column.component) == column.offset {
    @differs_only_in(old self, column.component)
  } by {
    @chunks[number].other_values_stay(
      (old @chunks)[number],
      column.component,
      0,
      @chunks[number].handles.size,
    )
  }

  @chunks[number].update(number, column, visit)
}

internal spec fn Storage.has_array(self, number: u32, component: Component) -> Bool {
  number < @chunks.size and @chunks[number].is_in_use() and @chunks[number].layout.has(component)
}

// Whether these are a chunk's batch, and the used part of its array for a component.
internal spec fn Storage.is_batch(
  self,
  number: u32,
  component: Component,
  values: [u8],
  batch: Batch,
) -> Bool {
  @has_array(number, component)
    and @chunks[number].is_shown_by(batch)
    and @chunks[number].array(component) == values
}

// Whether nothing has changed but objects' values for this component.
internal spec fn Storage.differs_only_in(self, before: Storage, changed: Component) -> Bool {
  every at: Location {
    every component: Component {
      (component == changed and @object_at(at) is not none)
        or @cell(at, component) == before.cell(at, component)
    }
  }
}

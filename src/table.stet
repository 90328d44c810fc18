// Stores a scene's objects of one mix. Each object is a row, and the rows fill the chunks in order.

import ./batch { Batch }
import ./directory { Handle }
import ./layout { Column, Component, Layout }
import ./pool { Mix, Pool }

// A row's number is a u32.
const max_rows = 1 << 32

type RowCount = Size where it >= 1

// If the mix has no bytes, all of the rows share one empty list, which stands in for a chunk and
// doesn't come from the pool.
internal type Table {
  internal readonly mix: Mix,
  internal readonly layout: Frozen<Layout>,
  rows_per_chunk: RowCount,
  // Each row's handle. They're kept outside the chunks, so that they take no room from components.
  handles: List<Handle>,
  chunks: List<List<u8>>,
}
  // Every row has a place, and the last chunk has at least one. So the other chunks are full.
  claim (@chunks.size - 1) * @rows_per_chunk < @handles.size <= @chunks.size * @rows_per_chunk
  claim if @layout.capacity is some(capacity) { @rows_per_chunk == capacity }

internal fn Table.new(pool: Pool, mix: Mix) -> Table {
  rows_per_chunk = pool.capacity(mix) else max_rows
  Table { mix, layout: pool.layout(mix), rows_per_chunk, handles: [], chunks: [] }
}

internal fn Table.chunk_count(self) -> Size {
  if @layout.has_bytes() { @chunks.size } else { 0 }
}

// Returns which chunk a row is in, and its index in that chunk's arrays.
fn Table.locate(self, row: u32) -> (Size, Size) {
  (Int(row) / @rows_per_chunk, Int(row) % @rows_per_chunk)
}

// Returns a row's bytes for a component, without their padding.
internal fn Table.value(self, row: u32, component: Component) -> edit [u8]? {
  column = try @layout.column(component)
  (chunk, index) = @locate(row)
  start = column.start_of(index)
  @chunks[chunk][start..start + column.component.size]
}

// Adds a row at the end. Its bytes are left over from earlier objects, so the caller has to write
// all of them.
internal fn Table.push(edit self, edit pool: Pool, handle: Handle) -> ignorable u32 {
  claim result == old @handles.size and @handles == old @handles + [handle]

  row = @next_row()
  if @handles.size == @chunks.size * @rows_per_chunk {
    @chunks.push(if @layout.has_bytes() { pool.take_chunk() } else { [] })
  }

  @handles.push(handle)
  row
}

internal fn Table.next_row(self) -> u32 { u32(@handles.size) }

internal fn Table.zero_row(edit self, row: u32) {
  (chunk, index) = @locate(row)
  edit bytes = @chunks[chunk]
  for column in @layout.columns { cell(edit bytes, column, index).fill(0) }
}

// Fills a row from a row of another mix. Components that the source lacks become zeros.
internal fn Table.copy_row(edit self, row: u32, source: Table, source_row: u32) {
  (to_chunk, to_index) = @locate(row)
  (from_chunk, from_index) = source.locate(source_row)
  edit to = @chunks[to_chunk]
  from = source.chunks[from_chunk]
  for column in @layout.columns {
    edit value = cell(edit to, column, to_index)
    if source.layout.column(column.component) is some(from_column) {
      value.copy_from(cell(from, from_column, from_index))
    } else {
      value.fill(0)
    }
  }
}

// Removes a row. If the last row had to fill the hole, it returns that one's handle.
internal fn Table.swap_remove(edit self, edit pool: Pool, row: u32) -> Handle? {
  require row < @handles.size
  claim @handles.size == old @handles.size - 1 and result == @handles.get(row)
  claim every at, handle in @handles {
    handle == (old @handles)[if at == row { @handles.size } else { at }]
  }

  last_row = u32(@handles.size - 1)
  if row != last_row { @overwrite_row(row, last_row) }

  @handles.swap_remove(row)
  if @handles.size == (@chunks.size - 1) * @rows_per_chunk {
    emptied = @chunks.pop() else panic("the removed row was in a chunk")
    if @layout.has_bytes() { pool.return_chunk(emptied) }
  }

  @handles.get(row)
}

fn Table.overwrite_row(edit self, to_row: u32, from_row: u32) {
  (to_chunk, to_index) = @locate(to_row)
  (from_chunk, from_index) = @locate(from_row)
  columns = @layout.columns
  if to_chunk == from_chunk {
    edit bytes = @chunks[to_chunk]
    for column in columns {
      bytes.copy_items(
        column.start_of(from_index),
        column.start_of(to_index),
        column.component.stride,
      )
    }
  } else {
    @chunks.edit_two(to_chunk, from_chunk, (to, from) => {
      for column in columns {
        cell(edit to, column, to_index).copy_from(cell(from, column, from_index))
      }
    })
  }
}

internal fn Table.scan<E>(self, component: Component, visit: fn([u8], Batch) fails E) fails E {
  column = @layout.column(component) else return
  for number, chunk in @chunks {
    handles = @handles.chunk_up_to(number, @rows_per_chunk)
    (start, end) = column.span_of(handles.size)
    batch = Batch { handles, layout: @layout, before: chunk, lent_size: 0, after: [] }
    visit(chunk[start..end], batch)
  }
}

internal fn Table.update<E>(edit self, component: Component, visit: fn(edit [u8], Batch) fails E)
    fails E {
  column = @layout.column(component) else return
  for number, edit chunk in @chunks {
    handles = @handles.chunk_up_to(number, @rows_per_chunk)
    (start, end) = column.span_of(handles.size)
    chunk.edit_split(end, (front, after) => front.edit_split(start, (before, values) => {
      batch = Batch { handles, layout: @layout, before, lent_size: values.size, after }
      visit(edit values, batch)
    }))
  }
}

// Gives every chunk back to the pool, without looking at the rows.
internal fn Table.release(take self, edit pool: Pool) {
  claim pool.free_chunk_count() == (old pool).free_chunk_count() + (old self).chunk_count()

  if not @layout.has_bytes() { return }
  for chunk in take @chunks { pool.return_chunk(chunk) }
}

// One value in a chunk, with its padding.
fn cell(chunk: [u8], column: Column, index: Size) -> edit [u8] {
  start = column.start_of(index)
  chunk[start..start + column.component.stride]
}

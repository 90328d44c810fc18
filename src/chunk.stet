// A chunk that a scene is using. Each of its objects is a row, with a value in every column.

part proofs/chunk

import ./batch { Batch }
import ./cells { cell_is_inside, cell_of, is_same_outside, other_cells_stay, zeros }
import ./copies { Copies }
import ./directory { Handle, Location }
import ./layout { Column, Component, Layout, Strip }
import ./links { Links, is_relinked, is_relinked_cell }
import ./pool { Mix, Pool }

// A row's number is a u32.
internal const max_rows = 1 << 32

// The fewest handles that a chunk makes room for.
const first_handles = 16

// A chunk keeps its room for handles until it has had over this many times as many as it has left.
// That room doubles as it grows, so it can come to 64 bytes an object. README.md's bound of 112
// bytes an object rests on this.
const max_peak_ratio = 4

// Rows are zeroed in batches, which start small so that a mix of one object stays cheap.
const min_batch = 2
const max_batch = 64

// If the mix has no bytes, an empty list stands in for them, which doesn't come from the pool.
internal data Chunk {
  bytes: List<u8>,
  layout: Frozen<Layout>,
  // Each row's handle. They're kept apart, so that they take no room from components.
  handles: List<Handle> = [],
  // The most handles that it has had since it was made or trimmed, which tells how much room it
  // keeps for them. It only catches up with the list when a handle goes.
  peak_handles: Size = 0,
  capacity: Size,
  // The unused rows before this one hold zeros. Later ones hold whatever the pool gave.
  ready_rows: Size = 0,
  mix: Mix,
  // The scene's numbers for the chunks of the same mix that come before and after this one.
  previous: u32?,
  next: u32? = none,
  // It's none once the chunk has been released.
  rank: ProofOnly<Rank?>,
}

// The number of chunks that come before one in its mix's chain.
internal spec data Rank { value: Int }

internal fn Chunk.new(edit pool: Pool, mix: Mix, previous: u32?, rank: ProofOnly<Rank?>) -> Chunk {
  proved require mix.pool == pool.number and rank is not none
  claim result.is_sound() and result.handles.is_empty() and result.ready_rows == 0
  claim result.mix == mix
    and pool.layout_of(mix) == result.layout.value
    and pool.differs_only_in_chunks(old pool)
  claim result.previous == previous and result.next is none and result.rank == rank

  bytes: List<u8> = if pool.layout(mix).has_bytes() { pool.take_chunk() } else { [] }
  capacity = pool.capacity(mix) else max_rows
  var chunk = Chunk { bytes, layout: pool.layout(mix), capacity, mix, previous, rank }

  // A mix that has filled one chunk is likely to fill another.
  chunk.handles.reserve_exact(
    if previous is none { min(capacity, first_handles) } else { capacity }
  )
  chunk
}

// Gives the bytes back to the pool, without looking at the rows.
internal fn Chunk.release(edit self, edit pool: Pool) {
  @handles = []
  @rank = proof_only(none)
  if @has_bytes() { pool.return_chunk(@bytes.take()) }
}

internal fn Chunk.has_bytes(self) -> Bool { not @bytes.is_empty() }

internal inline fn Chunk.pop_handle(edit self) {
  @peak_handles = max(@peak_handles, @handles.size)
  @handles.pop()
}

// Whether most of its room for handles is now unused. That doesn't matter after a full chunk, since
// the mix still has at least as many objects as this one has rows.
internal inline fn Chunk.is_sparse(self) -> Bool {
  // Each half is hard to predict, so they share one branch.
  (@peak_handles > max_peak_ratio * @handles.size + first_handles) & (@previous is none)
}

// Frees the room for handles that have gone.
internal fn Chunk.trim(edit self) {
  @handles.shrink_to_fit()
  @peak_handles = @handles.size
}

internal fn Chunk.is_full(self) -> Bool { @handles.size == @capacity }

// Returns a row's bytes for a component, without their padding.
internal fn Chunk.value(self, row: u32, component: Component) -> edit [u8]? {
  start = (try @layout.offset(component)) + Int(row) * component.stride
  @bytes[start..start + component.size]
}

// Overwrites a row's value, or returns false if the chunk lacks the component.
internal inline fn Chunk.write(edit self, row: u32, component: Component, bytes: [u8]) -> Bool {
  claim result == @layout.has(component) and (result or identical(self, old self))
  claim identical(self, Chunk { ..old self, bytes: @bytes }) and @bytes.size == old @bytes.size
  claim if (old self).is_sound() and (old self).cell(row, component) is not none {
    @cell(row, component) is some(cell) and bytes.is_prefix_of(cell) and every at: Size {
      every other: Component {
        (at == row and other == component) or @cell(at, other) == (old self).cell(at, other)
      }
    }
  }

  edit value = @value(row, component) else return false
  value.copy_from(bytes)
  proof if @is_sound() and @cell(row, component) is not none and component.stride > 0 {
    @other_values_stay(old self, component, row, row + 1)
    @cell_is_in_place(row, component)
  }

  true
}

internal fn Chunk.prepare_rows(edit self) {
  proved require @is_sound() and @is_in_use()
  claim identical(self, Chunk { ..old self, bytes: @bytes, ready_rows: @ready_rows })
  claim @is_sound() and (@ready_rows == @capacity or @ready_rows > old @ready_rows)
  claim every row: Size {
    every component: Component {
      if @cell(row, component) is some(cell) {
        cell == ((old self).cell(row, component) else zeros(component.stride))
      }
    }
  }

  end = min(@capacity, @ready_rows + @ready_rows.clamp(min_batch, max_batch))
  proof @layout.value.strips_match_components()
  zero_rows(edit @bytes, @layout.value, @ready_rows, end)
  @ready_rows = end
}

inline fn zero_rows(edit bytes: [u8], layout: Layout, start: Size, end: Size) {
  proved require bytes.size == layout.byte_count() and end <= (layout.capacity else end)
  claim are_zeroed(bytes, old bytes, layout, layout.strips, start, end)

  for at, strip in layout.strips {
    invariant are_zeroed(bytes, old bytes, layout, layout.strips[..at], start, end)

    spec before = bytes
    bytes[strip.start_of(start)..strip.start_of(end)].fill(0)
    proof {
      other_cells_stay(layout, bytes, before, strip, start, end)
      prove every row in start..end { cell_of(bytes, strip, row) == zeros(strip.stride) } by {
        cell_is_inside(layout, bytes, strip, row)
      }
    }
  }
}

// Overwrites some rows from a chunk with the same layout. Any that are unused become ready.
internal fn Chunk.copy_rows(edit self, to: Size, source: Chunk, from: Size, count: Size) {
  proved require @is_sound() and @is_in_use() and to <= @handles.size and to + count <= @capacity
  proved require source.is_sound() and source.is_in_use() and from + count <= source.handles.size
  proved require source.layout.value == @layout.value
  claim identical(self, Chunk { ..old self, bytes: @bytes, ready_rows: @ready_rows })
  claim @is_sound() and @ready_rows == max(old @ready_rows, to + count)
  claim every row: Size {
    every component: Component {
      @cell(row, component)
        == if to <= row < to + count {
          source.cell(from + row - to, component)
        } else {
          (old self).cell(row, component)
        }
    }
  }

  proof @layout.value.strips_match_components()
  copy_cells(edit @bytes, source.bytes, @layout.value, to, from, count)
  @ready_rows = max(@ready_rows, to + count)
}

inline fn copy_cells(
  edit bytes: [u8],
  source: [u8],
  layout: Layout,
  to: Size,
  from: Size,
  count: Size,
) {
  proved require bytes.size == layout.byte_count() and source.size == bytes.size
  proved require if layout.capacity is some(capacity) { max(to, from) + count <= capacity }
  claim are_copied(bytes, old bytes, source, layout, layout.strips, to, from, count)

  for at, strip in layout.strips {
    invariant are_copied(bytes, old bytes, source, layout, layout.strips[..at], to, from, count)

    spec before = bytes
    values = source[strip.start_of(from)..strip.start_of(from + count)]
    bytes[strip.start_of(to)..strip.start_of(to + count)].copy_from(values)
    proof {
      other_cells_stay(layout, bytes, before, strip, to, to + count)
      prove every row in to..to + count {
        cell_of(bytes, strip, row) == cell_of(source, strip, from + row - to)
      } by {
        cell_is_inside(layout, bytes, strip, row)
        cell_is_inside(layout, source, strip, from + row - to)
      }
    }
  }
}

// Redirects the links in some rows, for every component.
internal fn Chunk.relink(edit self, pool: Pool, start: Size, end: Size, copies: Copies) {
  proved require @is_sound() and end <= @handles.size
  claim identical(self, Chunk { ..old self, bytes: @bytes }) and @bytes.size == old @bytes.size
  claim every row: Size {
    every component: Component {
      (now, before) = (@cell(row, component), (old self).cell(row, component))
      if start <= row < end {
        is_relinked_cell(now, before, pool.link_offsets(component), copies)
      } else {
        now == before
      }
    }
  }

  proof @layout.value.lists_its_components()
  for at, column in @layout.columns {
    invariant every row: Size {
      every component: Component {
        (now, before) = (@cell(row, component), (old self).cell(row, component))
        if start <= row < end and any i in 0..at { @layout.columns[i].component == component } {
          is_relinked_cell(now, before, pool.link_offsets(component), copies)
        } else {
          now == before
        }
      }
    }

    spec earlier = self
    strip = Strip { offset: column.offset, stride: column.component.stride }
    relink_array(edit @bytes, strip, pool.links_of(column.component), start, end, copies)
    proof {
      @layout.value.lookup_is_right(column.component)
      @other_values_stay(earlier, column.component, start, end)
    }
  }
}

inline fn relink_array(
  edit bytes: [u8],
  strip: Strip,
  links: Links,
  start: Size,
  end: Size,
  copies: Copies,
) {
  claim is_same_outside(bytes, old bytes, strip, start, end)
  claim every row in start..end {
    is_relinked(cell_of(bytes, strip, row), cell_of(old bytes, strip, row), links.offsets, copies)
  }

  if links.offsets.is_empty() { return }

  for row in start..end {
    invariant is_same_outside(bytes, old bytes, strip, start, row)
    invariant every done in start..row {
      is_relinked(
        cell_of(bytes, strip, done),
        cell_of(old bytes, strip, done),
        links.offsets,
        copies,
      )
    }

    spec before = bytes
    at = strip.start_of(row)
    links.redirect(edit bytes[at..at + strip.stride], copies)
    prove cell_of(before, strip, row) == cell_of(old bytes, strip, row)
    prove every done in start..row { cell_of(bytes, strip, done) == cell_of(before, strip, done) }
  }
}

internal fn Chunk.scan<E>(self, number: u32, column: Column, visit: fn([u8], Batch) fails E)
    fails E {
  (start, end) = column.span_of(@handles.size)
  batch = Batch.new(@handles, @layout.value, before: @bytes, lent_size: 0, after: [])
  show(number, @bytes[start..end], batch, visit)
}

internal fn Chunk.update<E>(
  edit self,
  number: u32,
  column: Column,
  visit: fn(edit [u8], Batch) fails E,
) fails E {
  claim identical(self, Chunk { ..old self, bytes: @bytes })
  claim is_same_outside(
    @bytes,
    old @bytes,
    Strip { offset: column.offset, stride: column.component.stride },
    0,
    @handles.size,
  )

  (start, end) = column.span_of(@handles.size)
  handles = @handles
  layout = @layout
  @bytes.edit_split(end, (front, after) => front.edit_split(start, (before, values) => {
    batch = Batch.new(handles, layout.value, before, lent_size: values.size, after)
    lend(number, edit values, batch, visit)
  }))
}

// A claim can't name a closure's calls, so a scan makes its calls through this, with the chunk's
// number.
internal inline fn show<E>(_number: u32, values: [u8], batch: Batch, visit: fn([u8], Batch) fails E)
    fails E {
  visit(values, batch)
}

// The same, for an update.
internal inline fn lend<E>(
  _number: u32,
  edit values: [u8],
  batch: Batch,
  visit: fn(edit [u8], Batch) fails E,
) fails E {
  visit(edit values, batch)
}

internal spec fn Chunk.is_in_use(self) -> Bool { @rank is not none }

// Whether it has its layout's capacity and size, and is full unless it's the last of its mix.
internal spec fn Chunk.is_sound(self) -> Bool {
  @capacity == (@layout.capacity else max_rows)
    and @handles.size <= @ready_rows <= @capacity
    and if @is_in_use() {
      @bytes.size == @layout.value.byte_count() and (@next is none or @is_full())
    } else {
      @bytes.is_empty() and @handles.is_empty()
    }
}

internal spec fn differ_only_in_bytes(now: [Chunk], before: [Chunk]) -> Bool {
  now.size == before.size and every number in 0..now.size {
    identical(now[number], Chunk { ..before[number], bytes: now[number].bytes })
      and now[number].bytes.size == before[number].bytes.size
  }
}

internal spec fn differ_only_in_handles(now: [Chunk], before: [Chunk]) -> Bool {
  now.size == before.size and every number in 0..now.size {
    (handles, peak_handles) = (now[number].handles, now[number].peak_handles)
    identical(now[number], Chunk { ..before[number], handles, peak_handles })
  }
}

// A row's bytes for a component, with their padding. It's none unless the row is used or ready.
internal spec fn Chunk.cell(self, row: Size, component: Component) -> [u8]? {
  if @is_in_use() and row < @ready_rows and @layout.value.holds(component) {
    cell_of(@bytes, @layout.value.strip_of(component), row)
  } else {
    none
  }
}

internal spec fn cell_at(chunks: [Chunk], at: Location, component: Component) -> [u8]? {
  (try chunks.get(at.chunk)).cell(at.row, component)
}

// Whether a value is aligned, and lies inside the chunk where its layout says.
internal spec fn Chunk.is_in_place(self, row: Size, component: Component) -> Bool {
  cell = @cell(row, component) else return true
  start = @layout.value.strip_of(component).offset + row * component.stride
  @layout.has(component)
    and start % component.alignment == 0
    and start + component.stride <= @bytes.size
    and cell == @bytes[start..start + component.stride]
}

// The used part of a component's array.
internal spec fn Chunk.array(self, component: Component) -> [u8]? {
  start = try @layout.offset(component)
  end = start + @handles.size * component.stride
  if end <= @bytes.size { @bytes[start..end] } else { none }
}

internal spec fn Chunk.is_shown_by(self, batch: Batch) -> Bool {
  skipped = batch.before.size + batch.lent_size
  batch.handles == @handles
    and batch.layout == @layout.value
    and skipped <= @bytes.size
    and batch.before == @bytes[..batch.before.size]
    and batch.after == @bytes[skipped..]
}

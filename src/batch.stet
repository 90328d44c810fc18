import ./directory { Handle }
import ./layout { Component, Layout }

// The objects of one chunk, as a scan sees them. They all have the same mix.
pub type Batch {
  // There's at least one, and they're in the same order as each component's values.
  pub readonly handles: [Handle],
  internal readonly layout: read Layout,
  // The chunk is `before`, then the `lent_size` bytes that an update is editing, and then `after`.
  internal readonly before: [u8],
  internal readonly lent_size: Size,
  internal readonly after: [u8],
}

internal inline fn Batch.new(
  handles: [Handle],
  layout: Layout,
  before: [u8],
  lent_size: Size,
  after: [u8],
) -> Batch {
  Batch { handles, layout, before, lent_size, after }
}

pub fn Batch.has(self, component: Component) -> Bool { @layout.has(component) }

// Returns a component's values, `stride` bytes for each object, or none if these objects lack it.
// It panics if that's the component which an update is editing, unless it's a tag.
pub fn Batch.values(self, component: Component) -> [u8]? {
  (start, end) = (try @layout.column(component)).span_of(@handles.size)
  if end <= @before.size { return @before[start..end] }

  skipped = @before.size + @lent_size
  if start < skipped {
    panic("an update has to read its own component from the slice that it edits")
  }

  @after[start - skipped..end - skipped]
}

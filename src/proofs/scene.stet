part of scene

// One chunk fewer wouldn't hold a mix's objects, and a mix with no bytes has no chunks.
internal proof fn Scene.uses_fewest_chunks(self, pool: Pool, mix: Mix) {
  spec chunks = @storage.chunks_in(mix)

  require @belongs_to(pool)

  claim if pool.layout_of(mix)?.capacity is some(capacity) {
    (chunks - 1) * capacity < @storage.objects_in(mix) <= chunks * capacity
  } else {
    chunks == 0
  }

  @storage.uses_fewest_chunks(pool, mix)
}

// `get` lends a place, so it can't have claims of its own.
internal fn Scene.value_of(self, object: Handle, component: Component) -> [u8]? {
  claim (result is not none) == @carries(object, component)
  claim if @cell(object, component) is some(cell) {
    cell.size == component.stride and result == cell[..component.size]
  }

  proof if @directory.location_of(object) is some(at) { @storage.cell_is_in_place(at, component) }
  @get(object, component)
}

// An object has a value for just those components that its mix has.
internal proof fn Scene.values_follow_the_mix(
  self,
  pool: Pool,
  object: Handle,
  component: Component,
) {
  spec is_in_mix = @mix_held(object) is some(mix)
    and pool.layout_of(mix) is some(layout)
    and layout.holds(component)

  require @belongs_to(pool)

  claim @carries(object, component) == is_in_mix
    and (@cell(object, component) is not none) == is_in_mix
}

internal proof fn Scene.has_nothing_of_another_pool(
  self,
  pool: Pool,
  other: Pool,
  object: Handle,
  component: Component,
) {
  require @belongs_to(pool), other.number != pool.number
  claim if other.has_component(component) { not @carries(object, component) }
  claim if @mix_held(object) is some(mix) { other.layout_of(mix) is none }

  if @mix_held(object) is some(mix) { pool.lays_out_only_its_own(mix, component) }
}

// An edit of what `get` lends does just what `set` would, so it keeps the same rules.
internal fn Scene.set_in_place(edit self, object: Handle, component: Component, bytes: [u8])
    fails Problem {
  claim same as Scene.set

  _ = @locate(object)
  check_size(component, bytes)
  edit value = @get(object, component) else fail :component_absent
  value.copy_from(bytes)
  @recent_changes += 1
}

// A batch lists an object just where the directory has it, so at most once, and beside its own
// bytes.
internal proof fn Scene.batch_lists_its_objects(
  self,
  at: Location,
  component: Component,
  values: [u8],
  batch: Batch,
  object: Handle,
) {
  spec start = at.row * component.stride

  require @storage.is_batch(at.chunk, component, values, batch)

  claim batch.handles.size > 0 and values.size == batch.handles.size * component.stride
  claim (batch.handles.get(at.row) == object) == (@directory.location_of(object) == at)
  claim if batch.handles.get(at.row) == object {
    @cell(object, component) == values[start..start + component.stride]
  }

  @storage.batch_is_dense(at.chunk, component, values, batch, at.row)
}

// Whether these spans have each row that has gained an object, once.
spec fn Scene.has_filled(self, spans: [Span], before: Scene) -> Bool {
  @storage.has_spans(spans) and every at: Location {
    covers(spans, at)
      == (@storage.object_at(at) is not none and before.storage.object_at(at) is none)
  }
}

// A span's handles are those of the objects that the directory has there, each once and in order.
proof fn Scene.lists_objects_at(self, span: Span) {
  spec handles = @storage.handles_in(span)

  require @storage.has_span(span)

  claim every i, object in handles {
    @directory.location_of(object) is some(at)
      and at.chunk == span.chunk
      and at.row == span.start + i
  }

  claim every object: Handle { handles.has(object) == @is_at(span, object) }

  prove every i, object in handles { @storage.object_at(span.location(span.start + i)) == object }
}

// Copies objects from one scene into another.

part of scene

// Copies all of the source's objects into this scene, and returns the handles of their copies. A
// copy's links to any of those objects now name their copies. If this scene is new or has just been
// reset, it then scans in the same order as the source.
pub fn Scene.copy_all(edit self, edit pool: Pool, source: Scene) -> ignorable Copies {
  claim (old self).accepts(old pool) and source.accepts(old pool)
  claim every original: Handle {
    (result.copy_of(original) is not none) == source.holds(original)
  }

  claim @has_copies(source, pool, result) and @has_gained(result, pool, old self, old pool)
  claim if result.duplicates().is_empty() {
    identical(self, old self) and identical(pool, old pool)
  } else {
    @owner() == pool.number
  }

  @storage.check_pool_number(pool)
  source.storage.check_pool_number(pool)
  spans = source.storage.spans()
  if spans.is_empty() { return Copies.new(0) }

  @storage.set_owner(pool)
  @storage.list_mixes_of(source.storage)
  @copy_spans(edit pool, source, spans, source.object_count())
}

// Like copy_all, but for just these objects, in the order that they're first listed. It's refused
// unless the source has them all.
pub fn Scene.copy_listed(
  edit self,
  edit pool: Pool,
  source: Scene,
  objects: [Handle],
) -> ignorable Copies fails Problem {
  claim (old self).accepts(old pool) and source.accepts(old pool)
  claim succeeds == every object in objects { source.holds(object) }
  claim if succeeds {
    every original: Handle {
      (result.copy_of(original) is not none) == objects.has(original)
    }
  }

  claim if succeeds {
    @has_copies(source, pool, result) and @has_gained(result, pool, old self, old pool)
  }

  claim if fails or result.duplicates().is_empty() {
    identical(self, old self) and identical(pool, old pool)
  } else {
    @owner() == pool.number
  }

  @storage.check_pool_number(pool)
  source.storage.check_pool_number(pool)
  spans = source.spans_of(objects)
  if spans.is_empty() { return Copies.new(0) }

  @storage.set_owner(pool)
  @copy_spans(edit pool, source, spans, spans.size)
}

// Returns a span for each object, with no repeats.
fn Scene.spans_of(self, objects: [Handle]) -> List<Span> fails Problem {
  claim succeeds == every object in objects { @holds(object) }
  claim if succeeds {
    @storage.has_spans(result) and result.is_empty() == objects.is_empty()
  }

  claim if succeeds {
    every object: Handle { @is_in(result, object) == objects.has(object) }
  }

  var spans = List<Span>(), seen = Set<Handle>()
  for i, object in objects {
    invariant @storage.has_spans(spans) and spans.is_empty() == (i == 0)
    invariant every other: Handle {
      seen.has(other) == objects[..i].has(other) and @is_in(spans, other) == seen.has(other)
    }

    at = @locate(object)
    if seen.add(object) {
      spans.push(Span { chunk: at.chunk, start: at.row, end: Int(at.row) + 1 })
    }
  }

  spans
}

// The spans have `count` objects in all.
fn Scene.copy_spans(
  edit self,
  edit pool: Pool,
  source: Scene,
  spans: [Span],
  count: Size,
) -> Copies {
  proved require @owner() == pool.number
    and source.accepts(pool)
    and source.storage.has_spans(spans)
  claim every original: Handle {
    (result.copy_of(original) is not none) == source.is_in(spans, original)
  }

  claim @has_copies(source, pool, result) and @has_gained(result, pool, old self, old pool)
  claim result.duplicates().is_empty() == spans.is_empty()

  while not @directory.has_room_for(count) {
    invariant @storage.agrees_with(@directory)
      and @directory.has_only_gained(pool, old @directory, pool)
    invariant every object: Handle {
      @directory.location_of(object) == (old @directory).location_of(object)
    }

    @storage.grow_directory(edit @directory)
  }

  var copies = Copies.new(count), filled = List<Span>()
  for at, span in spans {
    invariant @owner() == pool.number and @has_gained(copies, pool, old self, old pool)
    invariant @has_exact_copies(source, copies) and @has_filled(filled, old self)

    // The spans don't overlap, so none of this one's objects has been copied yet.
    invariant every original: Handle {
      (copies.copy_of(original) is not none) == source.is_in(spans[..at], original)
    }

    var rest = span
    while rest.start < rest.end {
      invariant @has_exact_copies(source, copies) and @has_filled(filled, old self)
      invariant rest.chunk == span.chunk and span.start <= rest.start <= rest.end == span.end
      invariant every original: Handle {
        (copies.copy_of(original) is not none)
          == (source.is_in(spans[..at], original)
            or source.is_at(Span { ..span, end: rest.start }, original))
      }

      spec earlier = @storage
      to = @copy_rows(edit pool, source, rest, edit copies)
      proof @storage.gains_a_span(earlier, filled, to)
      filled.push(to)
      rest.start += to.size()
    }
  }

  proof copies.lists_its_answers()

  // A link may name an object that was copied after its own, so this has to come last.
  @storage.relink(pool, filled, copies)
  prove every object: Handle { @is_in(filled, object) == copies.duplicates().has(object) }
  prove if (old self).belongs_to(old pool) { @belongs_to(pool) }
  copies
}

// Copies as many of a span's objects as fit in one chunk, and returns where they went.
fn Scene.copy_rows(
  edit self,
  edit pool: Pool,
  source: Scene,
  from: Span,
  edit copies: Copies,
) -> Span {
  proved require @owner() == pool.number and source.accepts(pool) and source.storage.has_span(from)
  proved require every original: Handle {
    if source.is_at(from, original) { copies.copy_of(original) is none }
  }

  proved require @has_exact_copies(source, copies)
  claim @storage.has_span(result) and result.size() <= from.size()
  claim every at: Location {
    result.has(at) == (@storage.object_at(at) is not none and (old @storage).object_at(at) is none)
  }

  claim every original: Handle {
    (copies.copy_of(original) is not none)
      == ((old copies).copy_of(original) is not none
        or source.is_at(Span { ..from, end: from.start + result.size() }, original))
  }

  claim @has_exact_copies(source, copies) and @has_only_gained(pool, old self, old pool)
  claim copies.duplicates() == (old copies).duplicates() + @storage.handles_in(result)
  claim every object: Handle {
    @storage.handles_in(result).has(object) == (@holds(object) and not (old self).holds(object))
  }

  to = @storage.copy_values(edit pool, source.storage, from)
  spec filled = @storage
  @storage.insert_all(edit @directory, edit pool, to)
  prove every at: Location {
    every component: Component { @storage.cell(at, component) == filled.cell(at, component) }
  }

  taken = Span { ..from, end: from.start + to.size() }
  proof source.lists_objects_at(taken)
  proof @lists_objects_at(to)
  prove every object: Handle {
    @is_at(to, object) == (@holds(object) and not (old self).holds(object))
  }

  prove @has_only_gained(pool, old self, old pool)
  (originals, duplicates) = (source.storage.handles_in(taken), @storage.handles_in(to))
  prove every i, original in originals { @is_exact_copy(duplicates[i], source, original) }
  copies.extend(originals, duplicates)
  to
}

spec fn Scene.is_at(self, span: Span, object: Handle) -> Bool {
  @directory.location_of(object) is some(at) and span.has(at)
}

spec fn Scene.is_in(self, spans: [Span], object: Handle) -> Bool {
  @directory.location_of(object) is some(at) and covers(spans, at)
}

// Whether each copy is a different object, with its original's mix and its relinked values.
spec fn Scene.has_copies(self, source: Scene, pool: Pool, copies: Copies) -> Bool {
  copies.is_one_to_one() and every original: Handle {
    if copies.copy_of(original) is some(duplicate) {
      @is_copy(duplicate, source, original, pool, copies)
    }
  }
}

spec fn Scene.is_copy(
  self,
  duplicate: Handle,
  source: Scene,
  original: Handle,
  pool: Pool,
  copies: Copies,
) -> Bool {
  @holds(duplicate)
    and @mix_held(duplicate) == source.mix_held(original)
    and every component: Component {
      is_relinked_cell(
        @cell(duplicate, component),
        source.cell(original, component),
        pool.link_offsets(component),
        copies,
      )
    }
}

// The same, before the links have been redirected.
spec fn Scene.has_exact_copies(self, source: Scene, copies: Copies) -> Bool {
  copies.is_one_to_one() and every original: Handle {
    if copies.copy_of(original) is some(duplicate) { @is_exact_copy(duplicate, source, original) }
  }
}

spec fn Scene.is_exact_copy(self, duplicate: Handle, source: Scene, original: Handle) -> Bool {
  @holds(duplicate)
    and @mix_held(duplicate) == source.mix_held(original)
    and every component: Component {
      @cell(duplicate, component) == source.cell(original, component)
    }
}

// Whether the objects that a scene has gained are just these copies, and nothing else has changed.
internal spec fn Scene.has_gained(
  self,
  copies: Copies,
  pool: Pool,
  before: Scene,
  old_pool: Pool,
) -> Bool {
  @has_only_gained(pool, before, old_pool) and every object: Handle {
    copies.duplicates().has(object) == (@holds(object) and not before.holds(object))
  }
}

// Whether every object has the mix and the values that it had, and any others have new handles.
spec fn Scene.has_only_gained(self, pool: Pool, before: Scene, old_pool: Pool) -> Bool {
  pool.extends(old_pool)
    and @directory.has_only_gained(pool, before.directory, old_pool)
    and (if before.belongs_to(old_pool) { @belongs_to(pool) })
    and every object: Handle {
      if before.holds(object) { @is_unchanged(object, before) }
    }
}

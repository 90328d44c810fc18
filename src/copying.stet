// Copies objects from one scene into another.

part of scene

// Copies all of the source's objects into this scene, and returns the handles of their copies. A
// copy's links to any of those objects now name their copies. If this scene is new or has just been
// reset, it then scans in the same order as the source.
pub fn Scene.copy_all(edit self, edit pool: Pool, source: Scene) -> ignorable Copies {
  @storage.check_owner(pool)
  source.storage.check_owner(pool)
  if source.object_count() == 0 { return Copies.new(0) }

  @storage.set_owner(pool)
  @storage.list_mixes_of(source.storage)
  @copy_spans(edit pool, source, source.storage.spans(), source.object_count())
}

// Like copy_all, but for just these objects, in the order that they're first listed. It's refused
// unless the source has them all.
pub fn Scene.copy_listed(
  edit self,
  edit pool: Pool,
  source: Scene,
  objects: [Handle],
) -> ignorable Copies fails Problem {
  @storage.check_owner(pool)
  source.storage.check_owner(pool)
  spans = source.spans_of(objects)
  if spans.is_empty() { return Copies.new(0) }

  @storage.set_owner(pool)
  @copy_spans(edit pool, source, spans, spans.size)
}

// Returns a span for each object, with no repeats.
fn Scene.spans_of(self, objects: [Handle]) -> List<Span> fails Problem {
  var spans = List<Span>(), seen = Set<Handle>()
  for object in objects {
    at = @locate(object)
    if seen.add(object) {
      spans.push(Span { chunk: at.chunk, start: at.row, end: Int(at.row) + 1 })
    }
  }

  spans
}

// The spans have `count` objects in all.
fn Scene.copy_spans(
  edit self,
  edit pool: Pool,
  source: Scene,
  spans: [Span],
  count: Size,
) -> Copies {
  while not @directory.has_room_for(count) { @storage.grow_directory(edit @directory) }

  var copies = Copies.new(count), filled = List<Span>()
  for span in spans {
    var rest = span
    while rest.start < rest.end {
      to = @copy_rows(edit pool, source, rest, edit copies)
      filled.push(to)
      rest.start += to.size()
    }
  }

  // A link may name an object that was copied after its own, so this has to come last.
  @storage.relink(pool, filled, copies)
  copies
}

// Copies as many of a span's objects as fit in one chunk, and returns where they went.
fn Scene.copy_rows(
  edit self,
  edit pool: Pool,
  source: Scene,
  from: Span,
  edit copies: Copies,
) -> Span {
  to = @storage.copy_values(edit pool, source.storage, from)
  @storage.insert_all(edit @directory, edit pool, to)
  copies.extend(source.storage.handles_in(from)[..to.size()], @storage.handles_in(to))
  to
}

// Copies objects from one scene into another.

part of scene

// Copies all of the source's objects into this scene, and returns the handles of their copies. A
// copy's links to any of those objects now name their copies. If this scene is new or has just been
// reset, it then scans in the same order as the source.
pub fn Scene.copy_all(edit self, edit pool: Pool, source: Scene) -> ignorable Copies {
  @storage.check_owner(pool)
  source.storage.check_owner(pool)
  if source.object_count() == 0 { return Copies.new(0) }

  @storage.set_owner(pool)
  @storage.list_mixes_of(source.storage)
  @copy_spans(edit pool, source, source.storage.spans(), source.object_count())
}

// The spans have `count` objects in all.
fn Scene.copy_spans(
  edit self,
  edit pool: Pool,
  source: Scene,
  spans: [Span],
  count: Size,
) -> Copies {
  while not @directory.has_room_for(count) { @storage.grow_directory(edit @directory) }

  var copies = Copies.new(count), filled = List<Span>()
  for span in spans {
    var rest = span
    while rest.start < rest.end {
      to = @copy_rows(edit pool, source, rest, edit copies)
      filled.push(to)
      rest.start += to.end - to.start
    }
  }

  // A link may name an object that was copied after its own, so this has to come last.
  @storage.relink(pool, filled, copies)
  copies
}

// Copies as many of a span's objects as fit in one chunk, and returns where they went.
fn Scene.copy_rows(
  edit self,
  edit pool: Pool,
  source: Scene,
  from: Span,
  edit copies: Copies,
) -> Span {
  to = @storage.copy_values(edit pool, source.storage, from)
  for i in 0..to.end - to.start {
    location = to.location(to.start + i)
    object = @directory.insert(edit pool, location)
    @storage.insert(location, object)
    copies.insert(source.storage.handle_at(from.location(from.start + i)), object)
  }

  to
}

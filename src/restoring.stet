// Puts the objects that a copy made back as their originals are, under the handles that they have.

part of scene

// Gives each of an earlier call's copies the mix and the bytes that its original has now, and
// redirects its links as that call did. It's refused if an original or a copy is gone, since a
// handle never comes back to life.
pub fn Scene.restore(edit self, edit pool: Pool, source: Scene, copies: Copies) fails Problem {
  @storage.check_owner(pool)
  source.storage.check_owner(pool)
  for pair in copies.pairs {
    if not (source.has(pair.original) and @has(pair.duplicate)) { fail :no_such_object }
  }

  for pair in copies.pairs {
    @restore_object(edit pool, pair.duplicate, source, pair.original, copies)
  }
}

fn Scene.restore_object(
  edit self,
  edit pool: Pool,
  duplicate: Handle,
  source: Scene,
  original: Handle,
  copies: Copies,
) {
  from = source.find(original) else panic("`restore` has found every original")
  var to = @find(duplicate) else panic("`restore` has found every copy")
  mix = source.storage.mix_at(from)
  if @storage.mix_at(to) != mix { to = @change_mix(edit pool, duplicate, to, mix) }
  @storage.overwrite(pool, to, source.storage, from, copies)
  @recent_changes += 1
}

// Moves an object to another mix without its values, and says where it is. It goes there in one
// step, since a mix on the way might not fit in a chunk.
fn Scene.change_mix(
  edit self,
  edit pool: Pool,
  object: Handle,
  from: Location,
  mix: Mix,
) -> Location {
  @storage.check_pool(pool, from.chunk)
  to = @storage.make_room(edit pool, mix)
  @storage.insert(to, object)
  last = @storage.filler_of(from)
  @directory.place(@storage.handle_at(last), from)
  @storage.remove(edit pool, from, last)
  @directory.place(object, to)
  to
}

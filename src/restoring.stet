// Puts the objects that a copy made back as their originals are, under the handles that they have.

part of scene

// Gives each of an earlier call's copies the mix and the bytes that its original has now, and
// redirects its links as that call did. It's refused if an original or a copy is gone, since a
// handle never comes back to life.
pub fn Scene.restore(edit self, edit pool: Pool, source: Scene, copies: Copies) fails Problem {
  claim (old self).accepts(old pool) and source.accepts(old pool)
  claim succeeds == every original: Handle {
    if copies.copy_of(original) is some(duplicate) {
      source.holds(original) and (old self).holds(duplicate)
    }
  }

  // Every result of a copy is one to one.
  claim if succeeds and copies.is_one_to_one() { @has_copies(source, pool, copies) }
  claim @has_changed_only(copies.duplicates(), pool, old self, old pool)
  claim if fails or copies.duplicates().is_empty() {
    identical(self, old self) and identical(pool, old pool)
  }

  proof copies.pairs_are_its_answers()
  @storage.check_pool_number(pool)
  source.storage.check_pool_number(pool)
  for pair in copies.pairs {
    if not (source.has(pair.original) and @has(pair.duplicate)) { fail :no_such_object }
  }

  for at, pair in copies.pairs {
    invariant @accepts(pool) and @has_changed_only(copies.duplicates(), pool, old self, old pool)
    invariant if at == 0 { identical(self, old self) and identical(pool, old pool) }
    invariant if copies.is_one_to_one() {
      every done in copies.pairs[..at] {
        @is_copy(done.duplicate, source, done.original, pool, copies)
      }
    }

    @restore_object(edit pool, pair.duplicate, source, pair.original, copies)
  }
}

fn Scene.restore_object(
  edit self,
  edit pool: Pool,
  duplicate: Handle,
  source: Scene,
  original: Handle,
  copies: Copies,
) {
  proved require @accepts(pool) and source.accepts(pool)
  claim @is_copy(duplicate, source, original, pool, copies)
  claim @has_changed_only([duplicate], pool, old self, old pool)

  from = source.find(original) else panic("`restore` has found every original")
  var to = @find(duplicate) else panic("`restore` has found every copy")
  mix = source.storage.mix_at(from)
  if @storage.mix_at(to) != mix { to = @change_mix(edit pool, duplicate, to, mix) }
  @storage.overwrite(pool, to, source.storage, from, copies)
  @recent_changes += 1
}

// Moves an object to another mix without its values, and says where it is. It goes there in one
// step, since a mix on the way might not fit in a chunk.
fn Scene.change_mix(
  edit self,
  edit pool: Pool,
  object: Handle,
  from: Location,
  mix: Mix,
) -> Location {
  proved require @accepts(pool) and @directory.location_of(object) == from
  proved require mix.pool == pool.number and mix != @storage.mix_at(from)
  claim @directory.location_of(object) == result and @mix_held(object) == mix
  claim @has_changed_only([object], pool, old self, old pool)

  hole = @storage.hole_at(pool, from)
  to = @storage.make_room(edit pool, mix)
  @storage.remove(edit @directory, edit pool, object, hole, to)
  prove every other: Handle {
    other == object or @mix_held(other) == (old self).mix_held(other)
  }

  prove others_keep_values(self, old self, object)
  to
}

// Whether the scene has the objects that it had, and any but these have their mixes and values.
spec fn Scene.has_changed_only(
  self,
  changed: [Handle],
  pool: Pool,
  before: Scene,
  old_pool: Pool,
) -> Bool {
  pool.differs_only_in_chunks(old_pool)
    and @directory.has_same_numbers(before.directory)
    and (if before.belongs_to(old_pool) { @belongs_to(pool) })
    and every object: Handle {
      @holds(object) == before.holds(object)
        and if before.holds(object) and not changed.has(object) { @is_unchanged(object, before) }
    }
}

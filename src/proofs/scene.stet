part of scene

// One chunk fewer wouldn't hold a mix's objects, and a mix with no bytes has no chunks.
internal proof fn Scene.uses_fewest_chunks(self, pool: Pool, mix: Mix) {
  spec chunks = @storage.chunks_in(mix)

  require @belongs_to(pool)

  claim if pool.layout_of(mix)?.capacity is some(capacity) {
    (chunks - 1) * capacity < @storage.objects_in(mix) <= chunks * capacity
  } else {
    chunks == 0
  }

  @storage.uses_fewest_chunks(pool, mix)
}

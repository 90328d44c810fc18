part of storage

spec fn Storage.is_chunk_of(self, number: u32, mix: Mix) -> Bool {
  number < @chunks.size and @chunks[number].is_in_use() and @chunks[number].mix == mix
}

spec fn Storage.rank_of(self, number: u32) -> Int {
  if number < @chunks.size { node_of(@chunks[number]).rank } else { 0 }
}

spec fn Storage.is_listed_from(self, start: Int, number: u32) -> Bool {
  any position, mix in @chains.keys() { position >= start and @is_chunk_of(number, mix) }
}

spec fn Storage.is_listed_before(self, end: Int, number: u32) -> Bool {
  any position, mix in @chains.keys() { position < end and @is_chunk_of(number, mix) }
}

// Whether each span has all the objects of a different chunk.
spec fn Storage.are_whole_chunks(self, spans: [Span]) -> Bool {
  every j, span in spans {
    @has_span(span)
      and span.start == 0
      and span.end == @chunks[span.chunk].handles.size
      and every i in 0..j { spans[i].chunk != span.chunk }
  }
}

spec fn Storage.is_stop(self, stop: Stop, component: Component) -> Bool {
  stop.position < @chains.size
    and @is_chunk_of(stop.chunk, @chains.keys()[stop.position])
    and @chunks[stop.chunk].layout.offset(component) == stop.offset
}

// Whether a scan whose next stop is this one has yet to visit a chunk.
spec fn Storage.is_ahead(self, number: u32, next: Stop?, component: Component) -> Bool {
  stop = next else return false
  is_in_chain = stop.position < @chains.size
    and @is_chunk_of(number, @chains.keys()[stop.position])
    and @rank_of(number) >= @rank_of(stop.chunk)
  @has_array(number, component) and (is_in_chain or @is_listed_from(stop.position + 1, number))
}

spec fn Storage.is_behind(self, number: u32, next: Stop?, component: Component) -> Bool {
  @has_array(number, component) and not @is_ahead(number, next, component)
}

proof fn Storage.lists_every_chunk(self) {
  require @is_chained()
  claim every number: u32 {
    if number < @chunks.size and @chunks[number].is_in_use() { @is_listed_from(0, number) }
  }
}

proof fn Storage.first_comes_first(self, position: Size) {
  spec mix = @chains.keys()[position]

  require @is_chained(), position < @chains.size

  claim @chains.has(mix) and if @chains[mix].first is some(first) { @is_chunk_of(first, mix) }
  claim every number: u32 {
    if @is_chunk_of(number, mix) {
      @chains.get(mix)?.first is some(first) and @rank_of(first) <= @rank_of(number)
    }
  }
}

internal proof fn Storage.batch_is_dense(
  self,
  number: u32,
  component: Component,
  values: [u8],
  batch: Batch,
  row: u32,
) {
  spec at = Location { chunk: number, row }

  require @is_packed(), @is_batch(number, component, values, batch)

  claim batch.handles.size > 0 and batch.handles.get(row) == @object_at(at)
  claim values.size == batch.handles.size * component.stride
  claim if row < batch.handles.size {
    @cell(at, component) == values[row * component.stride..(row + 1) * component.stride]
  }
}

// What a batch gives for another component is just what a scan of that one would have.
internal proof fn Storage.batch_has_other_arrays(
  self,
  number: u32,
  component: Component,
  values: [u8],
  batch: Batch,
  other: Component,
) {
  require @is_batch(number, component, values, batch)
  claim batch.has(other) == @has_array(number, other)
  claim if batch.values(other) returns found {
    if found is some(array) { @is_batch(number, other, array, batch) } else { not batch.has(other) }
  }
}

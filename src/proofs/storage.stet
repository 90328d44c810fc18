part of storage

// A chunk's place in its chain. The rules on chains read only these, so other edits can't break
// them.
spec data Node { is_used: Bool, mix: Mix, rank: Int, previous: u32?, next: u32? }

spec fn node_of(chunk: Chunk) -> Node {
  Node {
    is_used: chunk.is_in_use(),
    mix: chunk.mix,
    rank: if chunk.rank is some(rank) { rank.value } else { 0 },
    previous: chunk.previous,
    next: chunk.next,
  }
}

spec fn nodes_of(chunks: [Chunk]) -> [Node] {
  opaque

  claim result.size == chunks.size and every i, node in result { node == node_of(chunks[i]) }

  chunks.map(chunk => node_of(chunk))
}

spec fn rank_after(nodes: [Node], previous: u32?) -> Rank {
  Rank {
    value: if previous is some(number) and number < nodes.size {
      nodes[number].rank + 1
    } else {
      0
    },
  }
}

// Whether the chains and the vacant numbers are right about the chunks.
spec fn Storage.is_chained(self) -> Bool {
  @chunks.size <= u32.max_value()
    and are_chained(nodes_of(@chunks))
    and have_ends(nodes_of(@chunks), @chains)
    and are_vacant(nodes_of(@chunks), @vacant)
}

// Whether the chunks of each mix are chained both ways in the order of their ranks.
spec fn are_chained(nodes: [Node]) -> Bool {
  opaque
  every i, a in nodes {
    if a.is_used {
      (a.next else 0) < nodes.size and (a.previous else 0) < nodes.size and every j, b in nodes {
        is_sibling = b.is_used and b.mix == a.mix
        (if a.next is some(next) and next == j { is_sibling and b.rank == a.rank + 1 })
          and (if a.previous is some(previous) and previous == j {
            is_sibling and b.rank == a.rank - 1
          })
          and if is_sibling and i != j {
            b.rank != a.rank and (if b.rank > a.rank { a.next } else { a.previous }) is not none
          }
      }
    }
  }
}

// Whether each chain knows the first and the last chunk of its mix.
spec fn have_ends(nodes: [Node], chains: Map<Mix, Chain>) -> Bool {
  opaque
  (every node in nodes {
    if node.is_used { chains.get(node.mix)?.last is not none }
  })
    and every mix, chain in chains {
      (chain.first is none) == (chain.last is none)
        and (if chain.first is some(first) {
          is_of_mix(nodes, first, mix) and nodes[first].previous is none
        })
        and if chain.last is some(last) { is_of_mix(nodes, last, mix) and nodes[last].next is none }
    }
}

spec fn is_of_mix(nodes: [Node], number: u32, mix: Mix) -> Bool {
  number < nodes.size and nodes[number].is_used and nodes[number].mix == mix
}

spec fn are_vacant(nodes: [Node], vacant: [u32]) -> Bool {
  opaque
  every i, number in vacant {
    number < nodes.size and not nodes[number].is_used and every j in 0..i { vacant[j] != number }
  }
}

proof fn Storage.bytes_are_ignored(self, before: Storage) {
  require differ_only_in_bytes(@chunks, before.chunks)
  claim nodes_of(@chunks) == nodes_of(before.chunks) and @has_same_objects(before)
}

// Whether a directory has just those of the earlier one's objects that come before this row.
spec fn is_placed_up_to(directory: Directory, before: Directory, chunk: Int, row: Int) -> Bool {
  every object: Handle {
    is_done = before.location_of(object) is some(at)
      and (at.chunk < chunk or (at.chunk == chunk and at.row < row))
    directory.location_of(object) == if is_done { before.location_of(object) } else { none }
  }
}

// Of any two chunks that a mix has, at least one is full, and neither is empty.
internal proof fn Storage.one_chunk_has_room(self, a: Size, b: Size) {
  require @is_packed(), a < b < @chunks.size, @chunks[a].mix == @chunks[b].mix
  require @chunks[a].is_in_use(), @chunks[b].is_in_use()
  claim @chunks[a].is_full() or @chunks[b].is_full()
  claim not @chunks[a].handles.is_empty() and not @chunks[b].handles.is_empty()
}

internal proof fn Storage.uses_fewest_chunks(self, pool: Pool, mix: Mix) {
  require @is_packed(), @is_laid_out_by(pool)
  claim if pool.layout_of(mix)?.capacity is some(capacity) {
    (@chunks_in(mix) - 1) * capacity < @objects_in(mix) <= @chunks_in(mix) * capacity
  } else {
    @chunks_in(mix) == 0
  }

  if pool.layout_of(mix)?.capacity is some(capacity) {
    last = @chunks.find_where(
      chunk => chunk.is_in_use() and chunk.mix == mix and not chunk.is_full()
    ) else @chunks.size

    full_chunks_add_up(@chunks, mix, capacity, last)
  }
}

proof fn full_chunks_add_up(chunks: [Chunk], mix: Mix, capacity: Int, last: Int) {
  spec spare = chunks_in(chunks, mix) * capacity - objects_in(chunks, mix)

  require capacity >= 1,
    every number, chunk in chunks {
      count = chunk.handles.size
      chunk.mix != mix
        or if chunk.bytes.is_empty() {
          count == 0
        } else {
          count == capacity or (number == last and 0 < count < capacity)
        }
    }

  claim if last < chunks.size { 0 <= spare < capacity } else { spare == 0 }

  if chunks.size > 0 {
    full_chunks_add_up(chunks[..chunks.size - 1], mix, capacity, last)
  }
}

internal proof fn Storage.cell_is_in_place(self, at: Location, component: Component) {
  require @is_packed(), at.chunk < @chunks.size
  claim @chunks[at.chunk].is_in_place(at.row, component)

  @chunks[at.chunk].cell_is_in_place(at.row, component)
}

// Rows that had no objects can't be in any earlier span.
internal proof fn Storage.gains_a_span(self, before: Storage, spans: [Span], gained: Span) {
  require before.has_spans(spans), @has_span(gained)
  require every at: Location {
    if before.object_at(at) is not none { @object_at(at) is not none and not gained.has(at) }
  }

  claim @has_spans(spans + [gained])

  prove before.object_at(gained.location(gained.start)) is none
  prove every span in spans {
    last = span.location(span.end - 1)
    before.object_at(last) is not none and @object_at(last) is not none and @has_span(span)
  }
}

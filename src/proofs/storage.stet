part of storage

// A chunk's place in its chain. The rules on links read only these, so other edits can't break
// them.
spec data Link { is_used: Bool, mix: u32, rank: Int, previous: u32?, next: u32? }

spec fn link_of(chunk: Chunk) -> Link {
  Link {
    is_used: chunk.is_in_use(),
    mix: chunk.mix.id,
    rank: if chunk.rank is some(rank) { rank.value } else { 0 },
    previous: chunk.previous,
    next: chunk.next,
  }
}

spec fn links_of(chunks: [Chunk]) -> [Link] { chunks.map(chunk => link_of(chunk)) }

spec fn rank_after(links: [Link], previous: u32?) -> Rank {
  Rank {
    value: if previous is some(number) and number < links.size {
      links[number].rank + 1
    } else {
      0
    },
  }
}

internal spec fn Storage.is_linked(self) -> Bool {
  @chunks.size <= u32.max_value()
    and are_chained(links_of(@chunks))
    and have_ends(links_of(@chunks), @chains)
    and are_vacant(links_of(@chunks), @vacant)
    and are_listed(@chains, @scan_order)
}

// Whether the chunks of each mix are linked both ways in the order of their ranks.
spec fn are_chained(links: [Link]) -> Bool {
  opaque
  every i, a in links {
    if a.is_used {
      (a.next else 0) < links.size and (a.previous else 0) < links.size and every j, b in links {
        is_sibling = b.is_used and b.mix == a.mix
        (if a.next is some(next) and next == j { is_sibling and b.rank == a.rank + 1 })
          and (if a.previous is some(previous) and previous == j {
            is_sibling and b.rank == a.rank - 1
          })
          and if is_sibling and i != j {
            b.rank != a.rank and (if b.rank > a.rank { a.next } else { a.previous }) is not none
          }
      }
    }
  }
}

// Whether each chain knows the first and the last chunk of its mix.
spec fn have_ends(links: [Link], chains: [Chain]) -> Bool {
  opaque
  (every link in links {
    if link.is_used { link.mix < chains.size and chains[link.mix].last is not none }
  })
    and every id, chain in chains {
      (chain.first is none) == (chain.last is none)
        and (if chain.first is some(first) {
          chain.is_listed and is_of_mix(links, first, id) and links[first].previous is none
        })
        and if chain.last is some(last) { is_of_mix(links, last, id) and links[last].next is none }
    }
}

spec fn is_of_mix(links: [Link], number: u32, mix: Int) -> Bool {
  number < links.size and links[number].is_used and links[number].mix == mix
}

spec fn are_vacant(links: [Link], vacant: [u32]) -> Bool {
  opaque
  every i, number in vacant {
    number < links.size and not links[number].is_used and every j in 0..i { vacant[j] != number }
  }
}

// Whether the scan order has each listed chain once.
spec fn are_listed(chains: [Chain], order: [Mix]) -> Bool {
  opaque
  (every i, mix in order {
    mix.id < chains.size and chains[mix.id].is_listed and every j in 0..i { order[j] != mix }
  })
    and every id, chain in chains {
      if chain.is_listed {
        any mix in order { mix.id == id }
      }
    }
}

proof fn Storage.bytes_are_ignored(self, before: Storage) {
  require differ_only_in_bytes(@chunks, before.chunks)
  claim links_of(@chunks) == links_of(before.chunks) and @has_same_objects(before)
}

// Whether a directory has just those of the earlier one's objects that come before this row.
spec fn is_placed_up_to(directory: Directory, before: Directory, chunk: Int, row: Int) -> Bool {
  every object: Handle {
    is_done = before.location_of(object) is some(at)
      and (at.chunk < chunk or (at.chunk == chunk and at.row < row))
    directory.location_of(object) == if is_done { before.location_of(object) } else { none }
  }
}

// Maps the handle of each object that one call copied to the handle of its copy.
//
// A scene's objects have different slots in its directory, so they also do in a table with as many
// slots. This one is sized by the objects that are copied, and those that clash go in a Map.

import ./directory { Handle, home_of, slot_of, slots_for }

// What a copy returns. It has its own record of the handles, so its answers never change.
pub type Copies {
  // In the order that the copies were made.
  internal readonly pairs: List<Pair> = [],
  // Positions in `pairs`. Slots are filled in no order, so they're kept small enough to be cached.
  slots: List<u32>,
  clashes: Map<Handle, Handle> = Map(),
}
  claim @slots.size.is_power_of_two()
  claim every slot in @slots { slot == vacant or slot < @pairs.size }
  claim every original, _ in @clashes { @slots[home_of(original, @slots.size)] != vacant }
  claim every pair in @pairs {
    look_up(@pairs, @slots, @clashes, pair.original) == pair.duplicate
  }
  claim every original, duplicate in @clashes { @pairs.has(Pair { original, duplicate }) }

internal data Pair { original: Handle, duplicate: Handle }

const vacant = u32.max_value()

internal fn Copies.new(count: Size) -> Copies {
  claim result.duplicates().is_empty()
    and every original: Handle { result.copy_of(original) is none }

  var copies = Copies { slots: List.filled(slots_for(count), vacant) }
  copies.pairs.reserve_exact(count)
  copies
}

// Returns the handle of an object's copy, or none if that call didn't copy the object.
pub inline fn Copies.get(self, original: Handle) -> Handle? {
  claim result == @copy_of(original)

  pair = try @pairs.get(@slots[slot_of(original, @slots.size)])
  if pair.original == original { pair.duplicate } else { @clashes.get(original) }
}

internal fn Copies.is_empty(self) -> Bool {
  claim result == @duplicates().is_empty()

  @pairs.is_empty()
}

internal fn Copies.extend(edit self, originals: [Handle], duplicates: [Handle]) {
  require originals.size == duplicates.size
  proved require every j, original in originals {
    @copy_of(original) is none and every i in 0..j { originals[i] != original }
  }

  claim @duplicates() == (old self).duplicates() + duplicates
  claim every i, original in originals { @copy_of(original) == duplicates[i] }
  claim every other: Handle {
    originals.has(other) or @copy_of(other) == (old self).copy_of(other)
  }

  for i, original in originals { @insert(original, duplicates[i]) }
}

inline fn Copies.insert(edit self, original: Handle, duplicate: Handle) {
  proved require @copy_of(original) is none
  claim @duplicates() == (old self).duplicates() + [duplicate]
  claim every other: Handle {
    @copy_of(other) == if other == original { some(duplicate) } else { (old self).copy_of(other) }
  }

  edit slot = @slots[slot_of(original, @slots.size)]
  if slot == vacant { slot = u32(@pairs.size) } else { @clashes[original] = duplicate }
  @pairs.push(Pair { original, duplicate })
}

// What `get` returns.
internal spec fn Copies.copy_of(self, original: Handle) -> Handle? {
  opaque
  look_up(@pairs, @slots, @clashes, original)
}

spec fn look_up(
  pairs: [Pair],
  slots: [u32],
  clashes: Map<Handle, Handle>,
  original: Handle,
) -> Handle? {
  pair = try pairs.get(try slots.get(home_of(original, slots.size)))
  if pair.original == original { pair.duplicate } else { clashes.get(original) }
}

internal spec fn Copies.duplicates(self) -> [Handle] {
  opaque
  @pairs.map(pair => pair.duplicate)
}

internal spec fn Copies.is_one_to_one(self) -> Bool {
  every a: Handle {
    every b: Handle { a == b or @copy_of(a) is none or @copy_of(a) != @copy_of(b) }
  }
}

// The duplicates are just the handles that `get` returns.
internal proof fn Copies.lists_its_answers(self) {
  claim every original: Handle {
    if @copy_of(original) is some(duplicate) { @duplicates().has(duplicate) }
  }

  claim every duplicate in @duplicates() {
    any original: Handle { @copy_of(original) == duplicate }
  }
}

internal proof fn Copies.pairs_are_its_answers(self) {
  claim @duplicates().size == @pairs.size
  claim every pair in @pairs {
    @copy_of(pair.original) == pair.duplicate and @duplicates().has(pair.duplicate)
  }

  claim every original: Handle {
    if @copy_of(original) is some(duplicate) { @pairs.has(Pair { original, duplicate }) }
  }
}

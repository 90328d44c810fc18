// Maps the handle of each object that one call copied to the handle of its copy.
//
// A scene's objects have different slots in its directory, so they also do in a table with as many
// slots. This one is sized by the objects that are copied, and those that clash go in a Map.

import ./directory { Handle, slot_of, slots_for }

// What a copy returns. It has its own record of the handles, so its answers never change.
pub type Copies {
  pairs: List<Pair> = [],
  // Positions in `pairs`. Slots are filled in no order, so they're kept small enough to be cached.
  slots: List<u32>,
  clashes: Map<Handle, Handle> = Map(),
}
  claim @slots.size.is_power_of_two()

type Pair { original: Handle, duplicate: Handle }

const vacant = u32.max_value()

internal fn Copies.new(count: Size) -> Copies {
  var copies = Copies { slots: List.filled(slots_for(count), vacant) }
  copies.pairs.reserve_exact(count)
  copies
}

// Returns the handle of an object's copy, or none if that call didn't copy the object.
pub inline fn Copies.get(self, original: Handle) -> Handle? {
  pair = try @pairs.get(@slots[slot_of(original, @slots.size)])
  if pair.original == original { pair.duplicate } else { @clashes.get(original) }
}

internal fn Copies.extend(edit self, originals: [Handle], duplicates: [Handle]) {
  require originals.size == duplicates.size

  for i, original in originals {
    edit slot = @slots[slot_of(original, @slots.size)]
    if slot == vacant { slot = u32(@pairs.size) } else { @clashes[original] = duplicates[i] }
    @pairs.push(Pair { original, duplicate: duplicates[i] })
  }
}

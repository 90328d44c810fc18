// Maps the handle of each object that one call copied to the handle of its copy.
//
// A scene's objects have different slots in its directory, so they also do in a table with as many
// slots. This one is sized by the objects that are copied, and those that clash go in a Map.

import ./directory { Handle, slot_of, slots_for }

// What a copy returns. It has its own record of the handles, so its answers never change.
pub type Copies { slots: List<Pair>, clashes: Map<Handle, Handle> = Map() }
  claim @slots.size.is_power_of_two()

// The original is its serial number, so that a vacant slot takes no more room than a used one.
type Pair { original: Int, duplicate: Handle }

const vacant = Pair { original: -1, duplicate: Handle { serial: 0 } }

internal fn Copies.new(count: Size) -> Copies {
  Copies { slots: List.filled(slots_for(count), vacant) }
}

// Returns the handle of an object's copy, or none if that call didn't copy the object.
pub fn Copies.get(self, original: Handle) -> Handle? {
  pair = @slots[slot_of(original, @slots.size)]
  if pair.original == original.serial { pair.duplicate } else { @clashes.get(original) }
}

internal inline fn Copies.insert(edit self, original: Handle, duplicate: Handle) {
  edit pair = @slots[slot_of(original, @slots.size)]
  if pair.original == vacant.original {
    pair = Pair { original: original.serial, duplicate }
  } else {
    @clashes[original] = duplicate
  }
}

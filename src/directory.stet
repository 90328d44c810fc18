// Maps each of a scene's handles to where its object is now.

// A pool gives each object a serial number that it never gives again, in any scene. Unlike a count
// in each slot, that lets a reset forget every slot at once without reviving an old handle.
internal type Serial = Int where it >= 1

// The serial number of a vacant slot, which no handle has.
const no_serial = 0

// Refers to one object, wherever it moves, and to nothing once that object is gone.
pub type Handle { slot: u32, internal serial: Serial }

pub Handle is Equal

// The scene's number for a chunk, and a row of that chunk.
internal data Location { chunk: u32, row: u32 }

type Slot { serial: Int, location: Location }

internal type Directory { slots: List<Slot>, vacant: List<u32> }
  claim every slot in @vacant { slot < @slots.size and @slots[slot].serial == no_serial }
  claim @vacant.all_distinct(slot => slot)

internal fn Directory.new() -> Directory { Directory { slots: [], vacant: [] } }

internal fn Directory.count(self) -> Size { @slots.size - @vacant.size }

internal fn Directory.find(self, handle: Handle) -> Location? {
  slot = try @slots.get(handle.slot)
  if slot.serial == handle.serial { slot.location } else { none }
}

internal fn Directory.insert(edit self, serial: Serial, location: Location) -> Handle {
  claim result.serial == serial and @find(result) == location
  claim agree_except(self, old self, result)

  entry = Slot { serial, location }
  if @vacant.pop() is some(slot) {
    @slots[slot] = entry
    return Handle { slot, serial }
  }

  @slots.push(entry)
  Handle { slot: u32(@slots.size - 1), serial }
}

internal fn Directory.relocate(edit self, handle: Handle, location: Location) {
  require @find(handle) is not none
  claim @find(handle) == location and agree_except(self, old self, handle)

  @slots[handle.slot].location = location
}

internal fn Directory.remove(edit self, handle: Handle) {
  require @find(handle) is not none
  claim @find(handle) is none and agree_except(self, old self, handle)

  @slots[handle.slot].serial = no_serial
  @vacant.push(handle.slot)
}

// This takes constant time, since a slot owns nothing that would have to be freed.
internal fn Directory.clear(edit self) {
  claim every handle: Handle { @find(handle) is none }

  @vacant.clear()
  @slots.clear()
}

spec fn agree_except(a: Directory, b: Directory, changed: Handle) -> Bool {
  every other: Handle { other == changed or a.find(other) == b.find(other) }
}

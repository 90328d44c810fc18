// Maps each of a scene's handles to where its object is now.
//
// A handle is just a serial number, whose low bits are its slot. The directory goes round its slots
// in laps. Each lap has a fresh run of numbers from the pool, one for each slot, and a new object
// gets the next number whose slot is vacant. So no number is used twice, in any scene.

part proofs/directory

import ./pool { Pool, Serial }

// Refers to one object, wherever it moves, and to nothing once that object is gone.
pub type Handle { internal serial: Serial }

pub Handle is Equal

// Returns 8 bytes that a component can store. They hold one more than the serial number, so that a
// value which was never set names no object.
pub fn Handle.to_bytes(self) -> [u8; 8] {
  claim never panics
  claim Handle.from_bytes(result) == self
  claim result != [0; 8]

  (u64(@serial) + 1).le_bytes()
}

// Returns the handle that has these bytes, or none if no handle could, as for eight zeros or any
// other length. Only a scene can say whether it finds an object.
pub fn Handle.from_bytes(bytes: [u8]) -> Handle? {
  claim never panics
  claim if bytes.size != 8 or bytes.all(byte => byte == 0) { result is none }

  if bytes.size != 8 { return none }
  Handle { serial: try Serial.of(try bytes.load_le64(0).checked_sub(1)) }
}

// The scene's number for a chunk, and a row of that chunk.
internal data Location { chunk: u32, row: u32 }

// The key is the row, XORed with the low 32 bits of the serial number. Another handle for this slot
// differs only in bits that are too high for a row, so it turns the key into an impossible row.
type Slot { chunk: u32, key: u32 }

inline fn Slot.new(handle: Handle, location: Location) -> Slot {
  Slot { chunk: location.chunk, key: location.row ^ u32.wrap(handle.serial) }
}

// What a slot stands for. It has too few bits to say all of this.
type Entry { handle: Handle, location: Location }

const vacant = Slot { chunk: u32.max_value(), key: 0 }
const min_slots = 8

// A cache line has 64 bytes.
const slots_per_line = 8

internal type Directory {
  slots: List<Slot>,
  internal readonly count: Size = 0,
  // Every object's number is at least first_serial, and less than next_serial.
  first_serial: Serial = 0,
  next_serial: Serial = 0,
  end_of_lap: Serial = 0,
  // On the first lap after a reset, this many slots lie ahead. They're vacant whatever they hold.
  unvisited: Size = min_slots,
  entries: ProofOnly<List<Entry?>>,
}
  claim @slots.size >= min_slots and @slots.size.is_power_of_two()
  claim @count <= @next_serial - @first_serial and @count < @slots.size
  claim @end_of_lap == @next_serial or @end_of_lap == @next_serial.round_up(@slots.size)
  claim if @unvisited > 0 {
    @next_serial - @first_serial == @slots.size - @unvisited
      and @end_of_lap - @next_serial == if @unvisited == @slots.size { 0 } else { @unvisited }
  }
  claim @entries.size == @slots.size
  claim every at in 0..@slots.size {
    is_visited = at < @slots.size - @unvisited
    if @entries[at] is some(entry) {
      is_visited
        and at == home_of(entry.handle, @slots.size)
        and @first_serial <= entry.handle.serial < @next_serial
        and @slots[at] == Slot.new(entry.handle, entry.location)
        and entry.location.chunk != vacant.chunk
        and entry.location.row < @slots.size
    } else {
      not is_visited or @slots[at].chunk == vacant.chunk
    }
  }

// Where an object was last placed, or none if it has been removed or forgotten since.
internal spec fn Directory.location_of(self, handle: Handle) -> Location? {
  if @entries.get(home_of(handle, @slots.size)) is some(some(entry)) and entry.handle == handle {
    entry.location
  } else {
    none
  }
}

internal fn Directory.new() -> Directory {
  claim result.count == 0 and result.is_blank()

  Directory { slots: List.filled(min_slots, vacant), entries: proof_only(no_entries(min_slots)) }
}

internal inline fn slot_of(handle: Handle, slot_count: Size) -> Int {
  proved require slot_count.is_power_of_two()
  claim result == home_of(handle, slot_count)

  handle.serial & (slot_count - 1)
}

// If the directory isn't exact, this may be the location of another object.
internal fn Directory.find(self, handle: Handle) -> Location? {
  claim if @location_of(handle) is some(location) { result == location }
  claim if result is some(location) { @location_of(@occupant(handle)) == location }
  claim if @is_exact() { result == @location_of(handle) }

  if not (@first_serial <= handle.serial < @next_serial) { return none }

  proof @check_key(handle)
  slot = @slots[slot_of(handle, @slots.size)]
  row = slot.key ^ u32.wrap(handle.serial)
  if slot.chunk == vacant.chunk or row >= @slots.size { return none }
  Location { chunk: slot.chunk, row }
}

// Whether the 32 bits in a key are enough to tell apart all of the numbers that find accepts.
internal fn Directory.is_exact(self) -> Bool { @next_serial - @first_serial <= 1 << 32 }

// An eighth of the slots stay vacant, so that a lap skips at most seven for each one that it uses.
fn room_in(slot_count: Size) -> Size { slot_count - slot_count / 8 }

// The fewest slots that have room for this many objects.
internal fn slots_for(count: Size) -> Size {
  claim result.is_power_of_two()

  var size = min_slots
  while count > room_in(size) { size *= 2 }
  size
}

internal fn Directory.is_full(self) -> Bool { @count >= room_in(@slots.size) }

internal fn Directory.has_room_for(self, more: Size) -> Bool {
  @count + more <= room_in(@slots.size)
}

// Doubles the slots. That forgets where the objects are, so the caller has to place each again.
internal fn Directory.grow(edit self) {
  claim @count == old @count and @has_grown_from(old self) and @is_blank()

  // If the first lap hasn't begun, it still has to set first_serial, which keeps `find` exact.
  size = 2 * @slots.size
  @unvisited = if @unvisited == @slots.size { size } else { 0 }
  @slots.clear()
  @slots.reserve_exact(size)
  @slots.grow_to(size, vacant)
  @end_of_lap = @next_serial
  @entries = proof_only(no_entries(size))
}

internal inline fn Directory.insert(edit self, edit pool: Pool, location: Location) -> Handle {
  require not @is_full()
  proved require @can_store(location)
  claim (old self).location_of(result) is none and @location_of(result) == location
  claim @count == old @count + 1 and @is_same_except(old self, result) and pool.extends(old pool)
  claim @has_passed(result) and not (old self).has_passed(result)
  claim if (old self).is_numbered_by(old pool) { @has_drawn(pool, old self, old pool, result) }

  loop {
    if @next_serial == @end_of_lap {
      start = pool.take_serials(@slots.size)
      if start < @next_serial { panic("a scene has to be used with only one pool") }
      if @unvisited > 0 { @first_serial = start }
      @next_serial = start
      @end_of_lap = start + @slots.size
    }

    handle = Handle { serial: @next_serial }
    at = slot_of(handle, @slots.size)
    @next_serial += 1
    if @unvisited > 0 { @unvisited -= 1 } else if @slots[at].chunk != vacant.chunk { continue }

    @slots[at] = Slot.new(handle, location)
    @entries = proof_only(@entries.with_item_at(at, Entry { handle, location }))
    @count += 1
    return handle
  }
}

// Records where one of the scene's objects is.
internal fn Directory.place(edit self, handle: Handle, location: Location) {
  proved require @can_store(location) and @has_slot_for(handle)
  claim @location_of(handle) == location and @has_same_numbers(old self)
  claim @count == old @count and @is_same_except(old self, handle)

  at = slot_of(handle, @slots.size)
  @slots[at] = Slot.new(handle, location)
  @entries = proof_only(@entries.with_item_at(at, Entry { handle, location }))
}

internal fn Directory.remove(edit self, handle: Handle) {
  proved require @location_of(handle) is not none
  claim @find(handle) is none and @location_of(handle) is none and @has_same_numbers(old self)
  claim @count == old @count - 1 and @is_same_except(old self, handle)

  at = slot_of(handle, @slots.size)
  @slots[at] = vacant
  @entries = proof_only(@entries.with_item_at(at, none))
  @count -= 1
}

// This visits no slot. The next lap overwrites them, and find ignores those that it hasn't reached.
internal fn Directory.clear(edit self) {
  claim every handle: Handle { @find(handle) is none }
  claim @count == 0 and @is_blank() and @reserves_no_more_than(old self)

  // A lap uses up a number for each slot, so a scene only keeps the slots that it had a use for.
  var size = @slots.size
  while size > min_slots and @count <= room_in(size / 2) { size /= 2 }
  @slots.truncate(size)

  @count = 0
  @first_serial = @next_serial
  @end_of_lap = @next_serial
  @unvisited = size
  @entries = proof_only(no_entries(size))
}

internal fn Directory.lines_to_prefetch(self) -> Size { @slots.size / slots_per_line }

internal fn Directory.prefetch(self) {
  for line in 0..@lines_to_prefetch() { @slots.prefetch(line * slots_per_line) }
}

internal spec fn Directory.has_grown_from(self, before: Directory) -> Bool {
  @slots.size == 2 * before.slots.size
    and @first_serial == before.first_serial
    and @next_serial == before.next_serial
    and @end_of_lap == @next_serial
}

internal spec fn Directory.has_same_numbers(self, before: Directory) -> Bool {
  @first_serial == before.first_serial
    and @next_serial == before.next_serial
    and @end_of_lap == before.end_of_lap
}

internal spec fn Directory.is_blank(self) -> Bool {
  every handle: Handle { @location_of(handle) is none }
}

internal spec fn Directory.is_same_except(self, before: Directory, changed: Handle) -> Bool {
  @slots.size == before.slots.size and every other: Handle {
    other == changed or @location_of(other) == before.location_of(other)
  }
}

internal spec fn Directory.can_store(self, location: Location) -> Bool {
  location.chunk != vacant.chunk and location.row < @slots.size
}

// Whether find accepts a handle's number, and no other object has its slot.
internal spec fn Directory.has_slot_for(self, handle: Handle) -> Bool {
  @first_serial <= handle.serial < @next_serial and @occupant(handle) == handle
}

// The object that has a handle's slot, or that same handle if the slot is vacant.
internal spec fn Directory.occupant(self, handle: Handle) -> Handle {
  if @entries.get(home_of(handle, @slots.size)) is some(some(entry)) {
    entry.handle
  } else {
    handle
  }
}

internal spec fn home_of(handle: Handle, slot_count: Int) -> Int {
  claim if slot_count > 0 { 0 <= result < slot_count }

  if slot_count > 0 { handle.serial % slot_count } else { 0 }
}

spec fn no_entries(count: Size) -> [Entry?] {
  claim result.size == count and every entry in result { entry is none }

  range_list(0, count).map(_ => none)
}

// Whether a handle's number is among those that this lap has yet to reach.
internal spec fn Directory.has_reserved(self, handle: Handle) -> Bool {
  @next_serial <= handle.serial < @end_of_lap
}

// Whether a handle's number has been used or skipped.
internal spec fn Directory.has_passed(self, handle: Handle) -> Bool { handle.serial < @next_serial }

internal spec fn Directory.reserves_no_more_than(self, before: Directory) -> Bool {
  @next_serial >= before.next_serial and @end_of_lap <= before.end_of_lap
}

internal spec fn Directory.is_numbered_by(self, pool: Pool) -> Bool {
  @end_of_lap <= pool.next_serial
}

// Whether a handle, and all that are now reserved, came from the old lap or the pool's unused
// numbers.
internal spec fn Directory.has_drawn(
  self,
  pool: Pool,
  before: Directory,
  old_pool: Pool,
  drawn: Handle,
) -> Bool {
  @is_numbered_by(pool) and drawn.serial < @next_serial and every handle: Handle {
    if handle == drawn or @has_reserved(handle) {
      before.has_reserved(handle) or old_pool.has_unused(handle.serial)
    }
  }
}

// Whether every object is where it was, and any others have numbers that were still to be given.
internal spec fn Directory.has_only_gained(
  self,
  pool: Pool,
  before: Directory,
  old_pool: Pool,
) -> Bool {
  @next_serial >= before.next_serial
    and (if before.is_numbered_by(old_pool) { @is_numbered_by(pool) })
    and every handle: Handle {
      if before.location_of(handle) is some(location) {
        @location_of(handle) == location
      } else if @location_of(handle) is not none or @has_reserved(handle) {
        not before.has_passed(handle)
          and if before.is_numbered_by(old_pool) {
            before.has_reserved(handle) or old_pool.has_unused(handle.serial)
          }
      } else {
        true
      }
    }
}

// Maps each of a scene's handles to where its object is now.
//
// A handle is just a serial number, whose low bits are its slot. The directory goes round its slots
// in laps. Each lap has a fresh run of numbers from the pool, one for each slot, and a new object
// gets the next number whose slot is vacant. So no number is used twice, in any scene.

import ./pool { Pool, Serial }

// Refers to one object, wherever it moves, and to nothing once that object is gone.
pub type Handle { internal serial: Serial }

pub Handle is Equal

// The scene's number for a chunk, and a row of that chunk.
internal data Location { chunk: u32, row: u32 }

// The key is the row, XORed with the low 32 bits of the serial number. Another handle for this slot
// differs only in bits that are too high for a row, so it turns the key into an impossible row.
type Slot { chunk: u32, key: u32 }

const vacant = Slot { chunk: u32.max_value(), key: 0 }
const min_slots = 8

// A cache line has 64 bytes.
const slots_per_line = 8

internal type Directory {
  slots: List<Slot>,
  internal readonly count: Size = 0,
  // Every object's number is at least first_serial, and less than next_serial.
  first_serial: Serial = 0,
  next_serial: Serial = 0,
  end_of_lap: Serial = 0,
  // On the first lap after a reset, this many slots lie ahead. They're vacant whatever they hold.
  unvisited: Size = min_slots,
}
  claim @slots.size >= min_slots and @slots.size.is_power_of_two()
  claim @count <= @next_serial - @first_serial
  claim @end_of_lap == @next_serial or @end_of_lap == @next_serial.round_up(@slots.size)
  claim if @unvisited > 0 {
    @next_serial - @first_serial == @slots.size - @unvisited
      and @end_of_lap - @next_serial == if @unvisited == @slots.size { 0 } else { @unvisited }
  }

internal fn Directory.new() -> Directory { Directory { slots: List.filled(min_slots, vacant) } }

fn Directory.slot_of(self, serial: Serial) -> Int { serial & (@slots.size - 1) }

// If the directory isn't exact, this may be the location of another object.
internal fn Directory.find(self, handle: Handle) -> Location? {
  if not (@first_serial <= handle.serial < @next_serial) { return none }

  slot = @slots[@slot_of(handle.serial)]
  row = slot.key ^ u32.wrap(handle.serial)
  if slot.chunk == vacant.chunk or row >= @slots.size { return none }
  Location { chunk: slot.chunk, row }
}

// Whether the 32 bits in a key are enough to tell apart all of the numbers that find accepts.
internal fn Directory.is_exact(self) -> Bool { @next_serial - @first_serial <= 1 << 32 }

// An eighth of the slots stay vacant, so that a lap skips at most seven for each one that it uses.
fn room_in(slot_count: Size) -> Size { slot_count - slot_count / 8 }

internal fn Directory.is_full(self) -> Bool { @count >= room_in(@slots.size) }

// Doubles the slots. That forgets where the objects are, so the caller has to place each again.
internal fn Directory.grow(edit self) {
  size = 2 * @slots.size
  @slots.clear()
  @slots.reserve_exact(size)
  @slots.grow_to(size, vacant)
  @end_of_lap = @next_serial
  @unvisited = 0
}

internal fn Directory.insert(edit self, edit pool: Pool, location: Location) -> Handle {
  require not @is_full()

  loop {
    if @next_serial == @end_of_lap {
      start = pool.take_serials(@slots.size)
      if @unvisited > 0 {
        @first_serial = start
      } else if start < @next_serial {
        panic("a scene has to be used with only one pool")
      }

      @next_serial = start
      @end_of_lap = start + @slots.size
    }

    handle = Handle { serial: @next_serial }
    @next_serial += 1
    if @unvisited > 0 {
      @unvisited -= 1
    } else if @slots[@slot_of(handle.serial)].chunk != vacant.chunk {
      continue
    }

    @place(handle, location)
    @count += 1
    return handle
  }
}

// Records where one of the scene's objects is.
internal fn Directory.place(edit self, handle: Handle, location: Location) {
  key = location.row ^ u32.wrap(handle.serial)
  @slots[@slot_of(handle.serial)] = Slot { chunk: location.chunk, key }
}

// The handle has to be that of one of the scene's objects.
internal fn Directory.remove(edit self, handle: Handle) {
  claim @find(handle) is none

  @slots[@slot_of(handle.serial)] = vacant
  @count -= 1
}

// This visits no slot. The next lap overwrites them, and find ignores those that it hasn't reached.
internal fn Directory.clear(edit self) {
  claim every handle: Handle { @find(handle) is none }

  // A lap uses up a number for each slot, so a scene only keeps the slots that it had a use for.
  var size = @slots.size
  while size > min_slots and @count <= room_in(size / 2) { size /= 2 }
  @slots.truncate(size)

  @count = 0
  @first_serial = @next_serial
  @end_of_lap = @next_serial
  @unvisited = size
}

internal fn Directory.lines_to_prefetch(self) -> Size { @slots.size / slots_per_line }

internal fn Directory.prefetch(self) {
  for line in 0..@lines_to_prefetch() { @slots.prefetch(line * slots_per_line) }
}

part of directory

// So different handles have different bytes, and no other bytes can stand in for an object's.
internal proof fn Handle.has_one_encoding(self, bytes: [u8]) {
  claim (Handle.from_bytes(bytes) == self) == (bytes == @to_bytes())
}

// Any handle that turns a slot's key into a possible row has the low 32 bits of the slot's owner.
proof fn Directory.check_key(self, handle: Handle) {
  spec at = home_of(handle, @slots.size)

  require @first_serial <= handle.serial < @next_serial

  claim at < @slots.size - @unvisited
  claim if @entries[at] is some(entry) and @slots[at].key ^ u32.wrap(handle.serial) < @slots.size {
    u32.wrap(handle.serial) == u32.wrap(entry.handle.serial)
  }

  if @entries[at] is some(entry) {
    high_bits_show(handle.serial, entry.handle.serial, entry.location.row, @slots.size)
  }
}

proof fn high_bits_show(a: Serial, b: Serial, row: u32, size: Size) {
  require size.is_power_of_two(), row < size, a & (size - 1) == b & (size - 1)
  claim if (row ^ u32.wrap(b)) ^ u32.wrap(a) < size { u32.wrap(a) == u32.wrap(b) } by bits
}

// Objects that had different slots still do when there are twice as many.
internal proof fn Directory.growing_adds_no_clash(self, before: Directory, handle: Handle) {
  require @has_grown_from(before)
  require every other: Handle {
    @location_of(other) is none or before.location_of(other) is not none
  }

  claim if before.location_of(handle) is some(location) {
    @has_slot_for(handle) and @can_store(location)
  }

  other = @occupant(handle)
  halving_keeps_a_clash(handle, other, before.slots.size)
}

proof fn halving_keeps_a_clash(a: Handle, b: Handle, size: Int) {
  require size > 0
  claim if home_of(a, 2 * size) == home_of(b, 2 * size) { home_of(a, size) == home_of(b, size) }
}

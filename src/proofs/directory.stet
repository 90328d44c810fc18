part of directory

// Any handle that turns a slot's key into a possible row has the low 32 bits of the slot's owner.
proof fn Directory.check_key(self, handle: Handle) {
  spec at = home_of(handle, @slots.size)

  require @first_serial <= handle.serial < @next_serial

  claim at < @slots.size - @unvisited
  claim if @entries[at] is some(entry) and @slots[at].key ^ u32.wrap(handle.serial) < @slots.size {
    u32.wrap(handle.serial) == u32.wrap(entry.handle.serial)
  }

  if @entries[at] is some(entry) {
    high_bits_show(handle.serial, entry.handle.serial, entry.location.row, @slots.size)
  }
}

proof fn high_bits_show(a: Serial, b: Serial, row: u32, size: Size) {
  require size.is_power_of_two(), row < size, a & (size - 1) == b & (size - 1)
  claim if (row ^ u32.wrap(b)) ^ u32.wrap(a) < size { u32.wrap(a) == u32.wrap(b) } by bits
}

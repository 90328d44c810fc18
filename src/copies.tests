fn handles(serials: [Int]) -> List<Handle> { serials.map(serial => Handle { serial }) }

test "an empty table gives no handle" {
  expect Copies.new(0).get(Handle { serial: each(0, 1, Int.max_value()) }) is none
}

test "handles that all have one slot keep their own copies" {
  var copies = Copies.new(100)
  copies.extend(handles(List.filled_by(100, i => i << 32)), handles(List.filled_by(100, i => i)))
  for i in 0..100 {
    expect copies.get(Handle { serial: i << 32 }) == Handle { serial: i }
  }

  expect copies.get(Handle { serial: 100 << 32 }) is none
}

test "it agrees with a Map" (serials: Map<u8, u32>) {
  var copies = Copies.new(serials.size)
  for original, serial in serials { copies.extend(handles([original]), handles([serial])) }

  for original in 0..256 {
    expected = serials.get(u8(original)).map(serial => Handle { serial })
    expect copies.get(Handle { serial: original }) == expected
  }
}

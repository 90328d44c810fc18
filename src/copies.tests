test "an empty table gives no handle" {
  expect Copies.new(0).get(Handle { serial: each(0, 1, Int.max_value()) }) is none
}

test "handles that all have one slot keep their own copies" {
  var copies = Copies.new(100)
  for i in 0..100 {
    copies.insert(Handle { serial: i << 32 }, Handle { serial: i })
  }

  for i in 0..100 {
    expect copies.get(Handle { serial: i << 32 }) == Handle { serial: i }
  }

  expect copies.get(Handle { serial: 100 << 32 }) is none
}

test "it agrees with a Map" (serials: Map<u8, u32>) {
  var copies = Copies.new(serials.size)
  for original, serial in serials {
    copies.insert(Handle { serial: original }, Handle { serial })
  }

  for original in 0..256 {
    expected = serials.get(u8(original)).map(serial => Handle { serial })
    expect copies.get(Handle { serial: original }) == expected
  }
}

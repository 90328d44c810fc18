fn pattern(size: Size, first: Int) -> List<u8> {
  List.filled_by(size, i => u8(1 + (first + i) % 255))
}

test "values of every size are moved whole" {
  size = each(0..=300)
  zeros = List.filled(size, u8(0))
  var first = pattern(size, 0), second = pattern(size, 80), third = pattern(size, 160)

  shift_both(edit first, edit second, edit third)
  expect first == pattern(size, 80) and second == pattern(size, 160) and third == zeros

  shift(edit first, edit second)
  expect first == pattern(size, 160) and second == zeros
}

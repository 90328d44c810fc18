const here = Location { chunk: 0, row: 3 }
const there = Location { chunk: 2, row: 0 }

test "a handle follows its object" {
  var directory = Directory.new()
  handle = directory.insert(1, here)
  directory.relocate(handle, there)
  expect directory.find(handle) == there
}

test "a slot is used again, but its old handle finds nothing" {
  var directory = Directory.new()
  first = directory.insert(1, here)
  if each(true, false) { directory.remove(first) } else { directory.clear() }
  expect directory.count() == 0

  second = directory.insert(2, there)
  expect second.slot == first.slot and directory.count() == 1
  expect directory.find(first) is none and directory.find(second) == there
}

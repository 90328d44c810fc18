import random
import sim
import tasks

const here = Location { chunk: 0, row: 3 }
const there = Location { chunk: 2, row: 0 }

test "a handle follows its object" {
  var pool = Pool.new(), directory = Directory.new()
  handle = directory.insert(edit pool, here)
  directory.place(handle, there)
  expect directory.find(handle) == there
}

test "a slot is used again, but its old handle finds nothing" {
  var pool = Pool.new(), directory = Directory.new()
  first = directory.insert(edit pool, here)
  if each(true, false) {
    directory.remove(first)
    for _ in 1..min_slots { directory.remove(directory.insert(edit pool, here)) }
  } else {
    directory.clear()
  }

  expect directory.count == 0

  second = directory.insert(edit pool, there)
  expect slot_of(second, min_slots) == slot_of(first, min_slots) and directory.count == 1
  expect directory.find(first) is none and directory.find(second) == there
}

test "a directory that was once large doesn't go on using up serial numbers" {
  var pool = Pool.new(), directory = Directory.new()
  for _ in 0..10 { directory.grow() }
  for _ in 0..100 {
    directory.clear()
    _ = directory.insert(edit pool, here)
  }

  expect pool.next_serial == 100 * min_slots
}

test "a directory that grows before its first object is still exact" {
  var pool = Pool.new(number: 5), directory = Directory.new()
  directory.grow()
  handle = directory.insert(edit pool, here)
  expect directory.is_exact() and directory.find(handle) == here
}

fn switch_pools() {
  var pool = Pool.new(), other = Pool.new(), directory = Directory.new()
  _ = directory.insert(edit pool, here)
  for _ in 0..min_slots { directory.remove(directory.insert(edit other, there)) }
}

test "a second pool can't make the numbers run backward, which would lose objects" {
  sim.allow_panics(1)
  expect tasks.isolated(() => switch_pools()) fails tasks.StopReport { .. }
}

// This tries every number that the pool has given out, and not only those that became handles.
test "two directories of one pool find their own objects, and nothing else" (seed: u32) {
  var pool = Pool.new(), rng = random.new(seed), created = 0
  var directories = [Directory.new(), Directory.new()]
  var models = [Map<Handle, Location>(), Map<Handle, Location>()]
  for _ in 0..200 {
    number = rng.below(2)
    edit directory = directories[number]
    edit model = models[number]
    location = Location { chunk: u32(rng.below(9)), row: u32(rng.below(max(1, model.size))) }
    match if model.is_empty() { 0 } else { rng.below(40) } {
      0..=21 => {
        if directory.is_full() {
          directory.grow()
          for handle, known in model { directory.place(handle, known) }
        }

        handle = directory.insert(edit pool, location)
        created += 1
        expect not model.has(handle) and pool.next_serial <= 36 * created
        model[handle] = location
      }
      22..=33 => {
        handle = model.keys()[rng.below(model.size)]
        directory.remove(handle)
        _ = model.swap_remove(handle)
      }
      34..=38 => {
        handle = model.keys()[rng.below(model.size)]
        directory.place(handle, location)
        model[handle] = location
      }
      else => {
        directory.clear()
        model.clear()
      }
    }

    expect directory.count == model.size
    for serial in 0..=pool.next_serial {
      expect directory.find(Handle { serial }) == model.get(Handle { serial })
    }
  }
}

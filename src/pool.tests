import sim
import tasks
import ./layout { Strip }
import ./routes { max_routes }

test "a pool's number is 0 unless it's given" {
  expect Pool.new().number == 0 and Pool.new(64).number == 0
  expect Pool.new(number: 1023).number == 1023 and Pool.new(64, 7).number == 7
}

test "no pool can be made with a number or a chunk size that's out of range" {
  sim.allow_panics(1)
  (chunk_size, number) = each((64, -1), (64, 1024), (0, 0))
  expect tasks.isolated(() => Pool.new(chunk_size, number).number) fails tasks.StopReport { .. }
}

test "a mix is a set" {
  var pool = Pool.new()
  position = pool.register(12, 4)
  velocity = pool.register(12, 4)
  both = pool.mix([position, velocity])
  expect pool.mix([velocity, position, velocity]) == both
  expect pool.mix([position]) != pool.mix([velocity])
}

test "a repeat takes no room, so it can't make a mix too large" {
  var pool = Pool.new(chunk_size: 64)
  joints = pool.register(64, 8)
  expect pool.capacity(pool.mix([joints, joints, joints])) == 1
}

test "a mix's layout can be looked up" {
  var pool = Pool.new()
  mass = pool.register(4, 4)
  sensor = pool.register(3, 1)
  position = pool.register(12, 16)
  mix = pool.mix([mass, position])
  late = pool.register(1, 1)
  expect pool.capacity(mix) == 819
  expect pool.offset(mix, position) == 0 and pool.offset(mix, mass) == 819 * 16
  expect pool.offset(mix, sensor) is none and pool.offset(mix, late) is none
}

test "arrays go from the strictest alignment to the loosest, and ties in the order of registration" {
  var pool = Pool.new(chunk_size: 100)
  (a, b) = (pool.register(4, 4), pool.register(12, 4))
  (c, d) = (pool.register(8, 8), pool.register(1, 1))
  mix = pool.mix([d, b, c, a])
  expect pool.capacity(mix) == 4
  expect [c, a, b, d].map(component => pool.offset(mix, component)) == [0, 32, 48, 96]
}

test "the last value of an array needs room for its padding too" {
  var pool = Pool.new(chunk_size: 28)
  expect pool.capacity(pool.mix([pool.register(12, 16)])) == 1
}

test "a mix that's too large is refused each time" {
  var pool = Pool.new(chunk_size: 64)
  parts = [pool.register(40, 8), pool.register(25, 1)]
  expect pool.mix(parts) fails :too_large_for_chunk(64)
  expect pool.mix(parts) fails :too_large_for_chunk(64)
}

test "a returned chunk is used before a new one is made" {
  var pool = Pool.new(chunk_size: 2)
  var chunk = pool.take_chunk()
  chunk[0] = 7
  pool.return_chunk(chunk)
  expect pool.free_chunk_count() == 1
  expect pool.take_chunk() == [7, 0]
  expect pool.take_chunk() == [0, 0]
}

fn mix_two_pools(by_route: Bool) {
  var pool = Pool.new(), other = Pool.new()
  own = pool.register(4, 4)
  foreign = other.register(8, 4)
  _ = if by_route { pool.toggled(pool.mix([own]), foreign) } else { pool.mix([own, foreign]) }
}

test "a mix can't have another pool's component, whose lookup would find the wrong array" {
  sim.allow_panics(1)
  by_route = each(false, true)
  expect tasks.isolated(() => mix_two_pools(by_route)) fails tasks.StopReport { .. }
}

fn use_up_serials(number: PoolNumber, extra: Size) {
  var pool = Pool.new(number: number)
  _ = pool.take_serials(1 << 52)
  for _ in 0..extra { _ = pool.take_serials(1) }
}

test "a pool has 2^52 serial numbers, and panics rather than use the next pool's" {
  sim.allow_panics(1)
  number = each(0, 1, 1023)
  use_up_serials(number, extra: 0)
  expect tasks.isolated(() => use_up_serials(number, extra: 1)) fails tasks.StopReport { .. }
}

test "a new route replaces the oldest, which is planned again when it's needed" {
  var pool = Pool.new()
  parts = List.filled_by(65, _ => pool.register(1, 1))
  for part in parts {
    from = pool.mix([part])
    for component in parts {
      pool.with_route(from, component, pool.toggled(from, component), _ => {})
    }
  }

  (first, empty) = (pool.mix([parts[0]]), pool.mix([]))
  expect pool.routes.slots.size == max_routes
  expect not pool.routes.slots.any(route => route.from == first.id)
  expect pool.toggled(first, parts[0]) == empty

  var found: Route? = none
  pool.with_route(first, parts[0], empty, route => found = route)
  expect (try found).kept.is_empty() and (try found).dropped == [Strip { offset: 0, stride: 1 }]
}

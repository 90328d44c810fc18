// A plain version of a scene, which gives each value a list of its own. Unlike the maps in
// model.tests, it also says what order a scan goes in, and what the padding holds.

import entities { Component, Copies, Handle, Pool, Scene }
import random { Rng }

// The values are padded, and are kept by their component's position in Pair.components.
data Row { handle: Handle, values: Map<Int, List<u8>> }

// Each mix's rows. The mixes are in the order of their first use since the last reset.
type PlainScene { mixes: Map<List<Int>, List<Row>> = Map() }

fn PlainScene.insert(edit self, take row: Row) {
  @mixes.get_or_insert(row.values.keys().sorted(), []).push(row)
}

fn PlainScene.extract(edit self, handle: Handle) -> Row {
  for _, edit rows in @mixes {
    if rows.find_where(row => row.handle == handle) is some(at) { return rows.swap_remove(at) }
  }

  panic("the test only extracts live objects")
}

// A row keeps its place unless its mix changes.
fn PlainScene.replace(edit self, take row: Row) {
  if edit @mixes.get(row.values.keys().sorted()) is some(rows)
      and rows.find_where(other => other.handle == row.handle) is some(at) {
    rows[at] = row
    return
  }

  _ = @extract(row.handle)
  @insert(row)
}

fn PlainScene.rows(self) -> List<Row> { @mixes.values().flat_map(rows => rows) }

// What a copy returned, and each original's handle with its copy's, in the order that they were
// made.
data Copied { copies: Copies, handles: Map<Handle, Handle> }

// Each shape is a component's size and alignment.
data Setup { shapes: List<(Int, Int)>, chunk_size: Int, seed: Int }

data Shape { size: Int, shift: Int } where 0 <= size <= 300 and 0 <= shift <= 6

// Its chunks have room for an object with every component, and some to spare.
fn Setup.generated(drawn: [Shape], spare: u8, seed: u32) -> Setup {
  shapes = drawn.map(shape => (shape.size, 1 << shape.shift))
  largest = shapes.sum(((size, alignment)) => size.round_up(alignment))
  Setup { shapes, chunk_size: 1 + largest + 7 * Int(spare), seed }
}

// The two versions, side by side.
type Pair {
  pool: Pool,
  components: List<Component>,
  scene: Scene,
  plain: PlainScene = PlainScene {},
  live: List<Handle> = [],
  gone: List<Handle> = [],
  copied: List<Copied> = [],
  rng: Rng,
}

// The scene that isn't being changed at the moment, which copies come from.
type Source { scene: Scene, plain: PlainScene = PlainScene {}, live: List<Handle> = [] }

fn Pair.new(setup: Setup, has_links: Bool) -> Pair {
  var pool = Pool.new(setup.chunk_size)
  components = setup.shapes.map(((size, alignment)) => {
    pool.register(size, alignment, if has_links { links_in(size) } else { [] })
  })

  Pair { pool, components, scene: Scene.new(), rng: random.new(setup.seed) }
}

fn Pair.create(edit self) {
  var values = Map<Int, List<u8>>()
  for kind in 0..@rng.below(@components.size + 1) {
    values[kind] = List.filled(@components[kind].stride, u8(0))
  }

  handle = @scene.create(edit @pool, @pool.mix(@components[..values.size]))
  @plain.insert(Row { handle, values })
  @live.push(handle)
}

fn Pair.destroy(edit self) {
  handle = @live.swap_remove(@rng.below(@live.size))
  @scene.destroy(edit @pool, handle)
  _ = @plain.extract(handle)
  @gone.push(handle)
}

fn Pair.toggle(edit self, kind: Int) {
  component = @components[kind]
  var row = @plain.extract(@live[@rng.below(@live.size)])
  if row.values.swap_remove(kind) is none {
    var bytes = List.filled_by(component.size, _ => u8(@rng.below(256)))
    @scene.add(edit @pool, row.handle, component, bytes)
    bytes.grow_to(component.stride, 0)
    row.values[kind] = bytes
  } else {
    @scene.remove(edit @pool, row.handle, component)
  }

  @plain.insert(row)
}

// Gives every value of a component new padding by an update, and then new bytes by its handle.
fn Pair.overwrite(edit self, kind: Int) {
  component = @components[kind]
  padding = u8(@rng.below(256))
  @scene.update(component, (values, batch) => {
    values.fill(padding)

    // The proofs say what this returns, but not that it doesn't panic.
    for other in @components {
      if other != component and batch.has(other) {
        expect batch.values(other)?.size == batch.handles.size * other.stride
      }
    }
  })

  for _, edit rows in @plain.mixes {
    for edit row in rows {
      edit bytes = row.values.get(kind) else continue
      first = @rng.below(256)
      bytes = List.filled_by(component.size, i => u8.wrap(first + i))
      @scene.set(row.handle, component, bytes)
      bytes.grow_to(component.stride, padding)
    }
  }
}

// Where the links are, in the tests that have any.
fn links_in(size: Int) -> List<Int> {
  if size >= 17 { [size - 8, 1] } else if size >= 8 { [size - 8] } else { [] }
}

// Points every link at an object of either scene, or at one that's gone.
fn Pair.link(edit self, source: Source) {
  choices = @live + source.live + @gone.last_items(3)
  for _, edit rows in @plain.mixes {
    for edit row in rows {
      for kind, edit bytes in row.values {
        component = @components[kind]
        for at in links_in(component.size) {
          bytes[at..at + 8].copy_from(choices[@rng.below(choices.size)].to_bytes())
        }

        @scene.set(row.handle, component, bytes[..component.size])
      }
    }
  }
}

fn Pair.copy_all(edit self, source: Source) {
  copies = @scene.copy_all(edit @pool, source.scene)
  if source.live.is_empty() { return }

  for mix, _ in source.plain.mixes { _ = @plain.mixes.get_or_insert(mix, []) }
  @copy_rows(source.plain.rows(), copies)
}

fn Pair.copy_listed(edit self, source: Source) {
  listed =
    List.filled_by(@rng.below(source.live.size + 1), _ => source.live[@rng.below(source.live.size)])
  copies = @scene.copy_listed(edit @pool, source.scene, listed)
  rows = Map.of(source.plain.rows(), row => (row.handle, row))
  @copy_rows(Set.of(listed).map(handle => rows[handle]), copies)
}

fn Pair.copy_rows(edit self, originals: [Row], copies: Copies) {
  handles = Map.of(
    originals,
    row => (row.handle, copies.get(row.handle) else panic("every original has a copy")),
  )
  for original in originals { @plain.insert(@copy_of(original, handles)) }
  @live.extend(handles.values())
  @copied.push(Copied { copies, handles })
}

fn Pair.copy_of(self, original: Row, handles: Map<Handle, Handle>) -> Row {
  var row = Row { ..original, handle: handles[original.handle] }
  for kind, edit bytes in row.values {
    for at in links_in(@components[kind].size) {
      named =
        handles.keys().first_where(other => bytes[at..at + 8] == other.to_bytes()) else continue
      bytes[at..at + 8].copy_from(handles[named].to_bytes())
    }
  }

  row
}

// Puts back one of the latest copies, which may have been into the other scene or lost objects
// since.
fn Pair.restore(edit self, source: Source) {
  Copied { copies, handles } = @rng.choice(@copied.last_items(3)) else return
  if handles.any(
    (original, duplicate) => not source.live.has(original) or not @live.has(duplicate)
  ) {
    expect @scene.restore(edit @pool, source.scene, copies) fails :no_such_object
    return
  }

  @scene.restore(edit @pool, source.scene, copies)
  originals = Map.of(source.plain.rows(), row => (row.handle, row))
  for original, _ in handles { @plain.replace(@copy_of(originals[original], handles)) }
}

fn Pair.trade_places(edit self, edit source: Source) {
  swap(edit @scene, edit source.scene)
  swap(edit @plain, edit source.plain)
  swap(edit @live, edit source.live)
}

fn Pair.reset(edit self) {
  @scene.reset(edit @pool)
  @plain.mixes.clear()
  @gone.append(@live.take())
}

fn Pair.expect_same(self) {
  expect @scene.object_count() == @live.size and not @gone.any(handle => @scene.has(handle))
  for kind, component in @components {
    var expected = List<(List<Handle>, List<u8>)>(), scanned = List<(List<Handle>, List<u8>)>()
    for mix, rows in @plain.mixes {
      if not mix.has(kind) or rows.is_empty() { continue }
      size = mix.sum(member => @components[member].stride)
      for batch in rows.chunks(if size == 0 { rows.size } else { @pool.chunk_size / size }) {
        expected.push((batch.map(row => row.handle), batch.flat_map(row => row.values[kind])))
      }

      for row in rows {
        expect @scene.get(row.handle, component) == row.values[kind][..component.size]
      }
    }

    @scene.scan(component, (values, batch) => scanned.push((copy batch.handles, copy values)))
    expect scanned == expected
  }
}

fn compare(setup: Setup, turns: Int) {
  var pair = Pair.new(setup, has_links: false)
  for turn in 1..=turns {
    kind = pair.rng.below(pair.components.size)
    match if pair.live.is_empty() { 0 } else { pair.rng.below(20) } {
      0..=6 => pair.create()
      7..=10 => pair.destroy()
      11..=18 => pair.toggle(kind)
      else => pair.overwrite(kind)
    }

    if turn % (turns / 10) == 0 { pair.expect_same() }
    if turn == turns / 2 { pair.reset() }
  }
}

test "a scene agrees with the plain version on a robot's components" {
  shapes = [(12, 4), (12, 4), (4, 4), (96, 32), (256, 64), (0, 1), (40, 16), (1, 1)]
  compare(Setup { shapes, chunk_size: each(1024, 16 * 1024), seed: 1 }, turns: 2000)
}

test "it agrees on values of every small size" {
  size = each(0..=70)
  compare(Setup { shapes: [(size, 1), (1, 1)], chunk_size: 5 * size + 7, seed: size }, turns: 100)
}

test "it agrees on generated components" (drawn: [Shape; 3], spare: u8, seed: u32) {
  compare(Setup.generated(drawn, spare, seed), turns: 200)
}

// Two scenes take turns, and copy each other's objects among their other changes.
fn compare_copies(setup: Setup, turns: Int) {
  var pair = Pair.new(setup, has_links: true), source = Source { scene: Scene.new() }
  for _ in 0..turns {
    kind = pair.rng.below(pair.components.size)
    match pair.rng.below(if pair.live.is_empty() { 9 } else { 20 }) {
      0..=3 => pair.create()
      4..=5 => pair.copy_all(source)
      6 => pair.copy_listed(source)
      7..=8 => pair.trade_places(edit source)
      9..=11 => pair.destroy()
      12..=15 => pair.toggle(kind)
      16 => pair.overwrite(kind)
      else => pair.link(source)
    }

    pair.expect_same()
    if pair.live.size > 50 { pair.reset() }
  }
}

fn linked_robot(chunk_size: Int) -> Setup {
  Setup { shapes: [(16, 8), (4, 4), (0, 1), (12, 16), (41, 8), (1, 1)], chunk_size, seed: 1 }
}

test "copies agree with the plain version on a robot's components" {
  compare_copies(linked_robot(chunk_size: each(100, 300, 16 * 1024)), turns: 500)
}

test "they agree on generated components" (drawn: [Shape; 3], spare: u8, seed: u32) {
  set_time_limit(120s)
  compare_copies(Setup.generated(drawn, spare, seed), turns: 80)
}

// A few copies of a robot share a scene. Both they and the robot change, and they're put back.
fn compare_restores(setup: Setup, turns: Int) {
  var pair = Pair.new(setup, has_links: true), source = Source { scene: Scene.new() }
  for _ in 0..6 { pair.create() }
  pair.trade_places(edit source)

  for turn in 0..turns {
    if turn % 10 == 0 or pair.live.is_empty() {
      if pair.rng.below(2) == 0 { pair.copy_all(source) } else { pair.copy_listed(source) }
    }

    is_source_changed = pair.rng.below(4) == 0
    if is_source_changed { pair.trade_places(edit source) }
    kind = pair.rng.below(pair.components.size)
    match if pair.live.is_empty() { 0 } else { pair.rng.below(25) } {
      0 => pair.create()
      1 => pair.destroy()
      2..=13 => pair.toggle(kind)
      14..=15 => pair.overwrite(kind)
      16..=18 => pair.link(source)
      else => pair.restore(source)
    }

    pair.expect_same()
    if is_source_changed { pair.trade_places(edit source) }
    if pair.live.size > 30 { pair.reset() }
  }
}

test "restores agree with the plain version on a robot's components" {
  compare_restores(linked_robot(chunk_size: each(100, 300, 16 * 1024)), turns: 500)
}

test "restores agree on generated components" (drawn: [Shape; 3], spare: u8, seed: u32) {
  set_time_limit(120s)
  compare_restores(Setup.generated(drawn, spare, seed), turns: 50)
}

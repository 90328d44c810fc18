// Runs generated steps on two scenes of one pool, and compares them with plain maps after each.

import entities { Component, Copies, Handle, Pool, PoolNumber, Problem, Scene }
import random

const kinds = 5

// Whole copies back and forth would double the objects every few steps.
const most_to_copy = 40

type Kind = Int where 0 <= it < kinds
type SceneNumber = Int where 0 <= it <= 1
type SmallChunk = Int where 16 <= it <= 96
data Shape { size: Int, shift: Int } where 0 <= size <= 16 and 0 <= shift <= 4

// A u8 picks a handle, which may be of the other scene, of another pool or of an object that's
// gone.
type Step =
  | create([Bool; kinds])
  | destroy(u8)
  | add(u8, Kind)
  | remove(u8, Kind)
  | set(u8, Kind)
  | invert(Kind)
  | reset
  | copy_all
  | copy_listed([u8; 3])
  | restore(u8)

// The bytes of each kind of component that an object has.
type Object = Map<Int, List<u8>>
type Model = Map<Handle, Object>

// What a copy returned, and each original's handle with its copy's.
data Copied { copies: Copies, pairs: List<(Handle, Handle)> }

type Trial {
  shapes: [Shape; kinds],
  components: List<Component>,
  pool: Pool,
  scenes: List<Scene>,
  models: List<Model>,
  gone: List<Handle> = [],
  copied: List<Copied> = [],
  peak_chunks: Int = 0,
  next_byte: u8 = 0,
}

fn Shape.stride(self) -> Int {
  var stride = @size
  while stride % (1 << @shift) != 0 { stride += 1 }
  stride
}

fn Trial.new(shapes: [Shape; kinds], chunk_size: Int, pool_number: PoolNumber = 0) -> Trial {
  var pool = Pool.new(chunk_size, pool_number)
  components = shapes.map(shape => pool.register(shape.size, 1 << shape.shift))
  Trial { shapes, components, pool, scenes: [Scene.new(), Scene.new()], models: [Map(), Map()] }
}

fn Trial.object_size(self, mix: [Int]) -> Int { mix.sum(kind => @shapes[kind].stride()) }

fn Trial.fresh_bytes(edit self, kind: Kind) -> List<u8> {
  List.filled_by(@shapes[kind].size, _ => {
    @next_byte = @next_byte +% 1
    @next_byte
  })
}

// Most picks are of a live object, so that a long run keeps moving things.
fn Trial.picked(self, number: SceneNumber, pick: u8) -> Handle? {
  choices = if pick % 8 == 7 { @gone + @models[1 - number].keys() } else { @models[number].keys() }
  if choices.is_empty() { return none }

  handle = choices[Int(pick) % choices.size]
  expect Handle.from_bytes(handle.to_bytes()) == handle
  handle
}

fn Trial.create(edit self, number: SceneNumber, wanted: [Bool; kinds]) {
  var object = Object(), components = List<Component>()
  for kind in 0..kinds {
    if not wanted[kind] { continue }
    object[kind] = List.filled(@shapes[kind].size, u8(0))
    components.push(@components[kind])
  }

  if @object_size(object.keys()) > @pool.chunk_size {
    expect @pool.mix(components) fails :too_large_for_chunk(_)
    return
  }

  handle = @scenes[number].create(edit @pool, @pool.mix(components))
  expect not @gone.has(handle) and not @models.any(model => model.has(handle))
  @models[number][handle] = object
}

fn Trial.change_scene(
  edit self,
  number: SceneNumber,
  step: Step,
  handle: Handle,
  bytes: [u8],
) -> Problem? {
  edit scene = @scenes[number]
  match step {
    :add(_, kind) => scene.add(edit @pool, handle, @components[kind], bytes)
    :remove(_, kind) => scene.remove(edit @pool, handle, @components[kind])
    :set(_, kind) => scene.set(handle, @components[kind], bytes)
    else => scene.destroy(edit @pool, handle)
  } catch problem {
    return problem
  }

  none
}

fn Trial.change_model(
  edit self,
  number: SceneNumber,
  step: Step,
  handle: Handle,
  bytes: [u8],
) -> Problem? {
  var object = copy (@models[number].get(handle) else return :no_such_object)
  match step {
    :add(_, kind) if object.has(kind) => return :component_present
    :remove(_, kind) | :set(_, kind) if not object.has(kind) => return :component_absent
    :add(_, kind) | :set(_, kind) => object[kind] = bytes
    :remove(_, kind) => _ = object.swap_remove(kind)
    else => {
      _ = @models[number].swap_remove(handle)
      @gone.push(handle)
      return none
    }
  }

  if @object_size(object.keys()) > @pool.chunk_size {
    return :too_large_for_chunk(@pool.chunk_size)
  }

  @replace(number, handle, object)
  none
}

fn Trial.replace(edit self, number: SceneNumber, handle: Handle, take object: Object) {
  // While an object moves, it has a place in both of its mixes.
  if object.keys().sorted() != @models[number][handle].keys().sorted() {
    here = @chunks_needed(@models[number].values() + [object])
    @peak_chunks = max(@peak_chunks, here + @chunks_needed(@models[1 - number].values()))
  }

  @models[number][handle] = object
}

// Copies from the other scene. These components have no links, which plain.tests covers.
fn Trial.copy_into(edit self, number: SceneNumber, listed: [Handle]?) {
  originals = Set.of(listed else @models[1 - number].keys())
  if originals.size > most_to_copy { return }

  is_refused = originals.any(original => not @models[1 - number].has(original))
  copies = @scenes.edit_two(number, 1 - number, (scene, source) => {
    objects = listed else return scene.copy_all(edit @pool, source)
    scene.copy_listed(edit @pool, source, objects)
  }) catch problem {
    expect is_refused and problem == :no_such_object
    return
  }

  expect not is_refused
  for handle in @gone + @models.flat_map(model => model.keys()) {
    expect (copies.get(handle) is not none) == originals.has(handle)
  }

  var pairs = List<(Handle, Handle)>()
  for original in originals {
    handle = copies.get(original) else panic("it has just been found")
    expect not @gone.has(handle) and not @models.any(model => model.has(handle))
    @models[number][handle] = copy @models[1 - number][original]
    pairs.push((original, handle))
  }

  // The peak depends on the order of a restore's moves. That's the order that the copies were made
  // in, and a scene's handles count upward.
  pairs.sort_by(((_, handle)) => handle.to_bytes().load_le64(0))
  @copied.push(Copied { copies, pairs })
}

// The result that's picked may be of a copy into either scene.
fn Trial.restore(edit self, number: SceneNumber, pick: u8) {
  if @copied.is_empty() { return }
  Copied { copies, pairs } = copy @copied[Int(pick) % @copied.size]
  is_refused = pairs.any(((original, handle)) => {
    not @models[1 - number].has(original) or not @models[number].has(handle)
  })

  @scenes.edit_two(
    number,
    1 - number,
    (scene, source) => scene.restore(edit @pool, source, copies),
  ) catch problem {
    expect is_refused and problem == :no_such_object
    return
  }

  expect not is_refused
  for (original, handle) in pairs { @replace(number, handle, @models[1 - number][original]) }
}

fn invert(edit bytes: [u8]) {
  for edit byte in bytes { byte = ~byte }
}

fn Trial.run(edit self, number: SceneNumber, step: Step) {
  match step {
    :create(wanted) => @create(number, wanted)
    :destroy(pick) | :add(pick, _) | :remove(pick, _) | :set(pick, _) => {
      handle = @picked(number, pick) else return
      bytes = if step is :add(_, kind) | :set(_, kind) { @fresh_bytes(kind) } else { List<u8>() }
      expect @change_scene(number, step, handle, bytes)
        == @change_model(number, step, handle, bytes)
    }
    :invert(kind) => {
      @scenes[number].update(@components[kind], (values, _) => invert(edit values))
      for _, edit object in @models[number] {
        if edit object.get(kind) is some(bytes) { invert(edit bytes) }
      }
    }
    :reset => {
      @scenes[number].reset(edit @pool)
      @gone.extend(@models[number].keys())
      @models[number].clear()
    }
    :copy_all => @copy_into(number, none)
    :copy_listed(picks) => @copy_into(number, picks.filter_map(pick => @picked(1 - number, pick)))
    :restore(pick) => @restore(number, pick)
  }

  for i, scene in @scenes {
    @expect_same_objects(scene, @models[i])
    expect scene.chunk_count() == @chunks_needed(@models[i].values())
    for kind in 0..kinds { @expect_dense_scan(scene, @models[i], kind) }
  }

  // No chunk is lost, and none is made while another is free.
  in_use = @scenes.sum(scene => scene.chunk_count())
  @peak_chunks = max(@peak_chunks, in_use)
  expect in_use + @pool.free_chunk_count() == @peak_chunks
}

fn Trial.expect_same_objects(self, scene: Scene, model: Model) {
  expect scene.object_count() == model.size and not @gone.any(handle => scene.has(handle))
  for handle, object in model {
    for kind, component in @components {
      expect copy scene.get(handle, component) == object.get(kind)
    }
  }
}

fn Trial.chunks_needed(self, objects: [Object]) -> Int {
  var counts = Map<List<Int>, Int>(), needed = 0
  for object in objects { counts.increment(object.keys().sorted()) }
  for mix, count in counts {
    size = @object_size(mix)
    if size > 0 { needed += count.ceil_div(@pool.chunk_size / size) }
  }

  needed
}

fn Trial.expect_dense_scan(self, scene: Scene, model: Model, kind: Kind) {
  var seen = Set<Handle>(), mixes_with_room = Set<List<Int>>()
  scene.scan(@components[kind], (values, batch) => {
    expect values.size == batch.handles.size * @shapes[kind].stride()
    expect batch.values(@components[kind]) == values

    for i, handle in batch.handles {
      expect seen.add(handle) and model[handle].has(kind)
      for other, shape in @shapes {
        value =
          batch.values(@components[other]).map(all => copy all[i * shape.stride()..][..shape.size])
        expect value == model[handle].get(other)
      }
    }

    mix = model[batch.handles[0]].keys().sorted()
    if (batch.handles.size + 1) * @object_size(mix) <= @pool.chunk_size {
      expect mixes_with_room.add(mix)
    }
  })

  expect seen.size == model.count((_, object) => object.has(kind))
}

test "scenes agree with plain maps" (
  shapes: [Shape; kinds],
  chunk_size: SmallChunk,
  steps: List<(SceneNumber, Step)>,
) {
  var trial = Trial.new(shapes, chunk_size)
  for (number, step) in steps { trial.run(number, step) }
}

test "a pool treats another's handles as gone, though both take the same steps" (
  shapes: [Shape; kinds],
  first: PoolNumber,
  gap: u16,
  steps: List<(SceneNumber, Step)>,
) {
  second = (first + 1 + gap % 1023) % 1024
  var twin = Trial.new(shapes, 96, first), trial = Trial.new(shapes, 96, second)
  for (number, step) in steps { twin.run(number, step) }

  trial.gone = twin.gone + twin.models.flat_map(model => model.keys())
  for (number, step) in steps { trial.run(number, step) }
}

// Generated lists are short and often reset, so their mixes seldom fill several chunks.
test "they still agree as scenes grow and shrink over a long run" (
  shapes: [Shape; kinds],
  chunk_size: SmallChunk,
  seed: u32,
) {
  set_time_limit(120s)
  var trial = Trial.new(shapes, chunk_size), rng = random.new(seed)
  for turn in 0..400 {
    pick = u8(rng.below(256))
    kind = rng.below(kinds)
    step: Step = match rng.below(100) {
      0..=34 if turn < 250 => :create([true, rng.below(2) == 0, false, false, false])
      0..=39 => :destroy(pick)
      40..=59 => :add(pick, kind)
      60..=79 => :remove(pick, kind)
      80..=95 => :set(pick, kind)
      96 if turn > 300 => :reset
      else => :invert(kind)
    }

    trial.run(Int(rng.below(4) == 0), step)
  }
}

// In a generated list, a copy seldom changes its mix and is then put back.
test "they still agree as copies change and are put back" (
  shapes: [Shape; kinds],
  chunk_size: SmallChunk,
  seed: u32,
) {
  set_time_limit(120s)
  var trial = Trial.new(shapes, chunk_size), rng = random.new(seed)
  for _ in 0..4 {
    trial.run(1, :create([true, rng.below(2) == 0, false, false, false]))
  }

  for _ in 0..3 { trial.run(0, :copy_all) }
  for turn in 0..60 {
    pick = u8(rng.below(256))
    kind = rng.below(kinds)
    step: Step = match rng.below(20) {
      0 if turn > 40 => :destroy(pick)
      0..=7 => :add(pick, kind)
      8..=13 => :remove(pick, kind)
      14..=15 => :invert(kind)
      else => :restore(pick)
    }

    trial.run(Int(rng.below(4) == 0), step)
  }
}

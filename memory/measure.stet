// What a load takes, and what README.md allows it. Keep the figures here the same as those there.
import entities { Mix }
import unix { Process }

// The allocator gets memory in large pieces, so a peak can rise by this much for nothing.
const allocator_step = 4_000_000

// What a load worked out, the bytes that it took, and the most that it may take.
pub data Report { answer: Text, taken: Int, allowed: Int }

// The most memory that the program has had so far.
pub fn peak() -> Int {
  :ok(_, _, bytes) = Process.resource_usage() else panic("the system doesn't report memory")
  bytes
}

// The mixes that a load has met.
pub type Tally { mixes: Set<Mix> = Set(), members: Int = 0, largest: Int = 0 }

pub fn Tally.new() -> Tally { Tally {} }

pub fn Tally.mix_count(self) -> Size { @mixes.size }

pub fn Tally.add(edit self, mix: Mix, member_count: Int) {
  if @mixes.add(mix) { @members += member_count }
  @largest = max(@largest, member_count)
}

pub fn Tally.pool_bound(self, registered: Size) -> Int {
  4_000_000 + 140_000 * @largest + (400 + 32 * registered) * @mixes.size + 80 * @members
}

// The most that a scene has had at once, or for `used_mixes`, between two resets. A mix whose
// objects have no bytes counts as one chunk.
pub data SceneUse { used_mixes: Size, chunks: Size, objects: Size }

// This leaves out the bytes of the pool's chunks.
pub fn scenes_bound(scenes: [SceneUse]) -> Int {
  allocator_step
    + scenes.sum(use => 1024 + 128 * use.used_mixes + 768 * use.chunks + 112 * use.objects)
}

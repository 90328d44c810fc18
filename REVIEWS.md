# Reviews

## 2027-01-08, at 9497489: no bug found
I called the package from a separate program, in an optimized build.

- **Against a model of my own:** 3,000 runs of 1,500 random steps on three scenes, with chunks of 1 byte to 16 KiB, unaligned links, tags and late registration. They made 650,000 restores, some with stale results or the wrong scenes. Bytes, links, scans, chunk counts and refusals all agreed, and a restore with nothing to move kept the scan order.
- **Edges:** the largest and smallest sizes, alignments and link offsets, pool number 1,023, and a copy and a restore among handles more than 2^32 apart. README.md's three whole programs print what they say.
- **Times:** one robot's fall and restore took 1.2 µs among 4 robots, 500 or 500,000. Copying and restoring every 64th to 4,096th of 16 million objects, whose handles clash, cost up to about five times as much an object as copying and restoring consecutive ones.
- I didn't try the limit of 2^32 objects, which needs more memory than I had.

### For the owner to decide
README.md or NOTES.md names each of these gaps, except the last. I tried them all.

1. **One destroyed part stops a whole robot from being put back.** Copy two bodies of mass 3, set one copy's mass to 7, and destroy the other. `restore` is refused with `:no_such_object`, and the mass stays 7. The ticket asks for "whatever the episode has done to it", but rules 7 and 9 say that a gone object's handle finds nothing. This is the open question in NOTES.md. Until it's settled, such a robot has to be copied again, and its controller's handles are lost.
2. **With two pools that have no number, a mixed-up restore overwrites data without warning.** Both have the number 0, so the ticket's "if either scene belongs to another pool, it panics" doesn't apply. Each of these calls succeeded:
   - Given the other pool's scene as its source, a restore turned a copy's mass into that scene's heat, 999. Both components had 4 bytes, and were registered first.
   - Given the result of a copy in the other pool, it turned a floor of mass 100, which was never a copy, into the robot's body of mass 3.
   - Given the other pool, whose joint was registered with no links, it left the copy's link naming the original.
3. **Alignment is only from the chunk's start.** A value aligned to 4,096 lay at an address 256 past a multiple of that. Those aligned to 16, 32 and 64 were aligned in memory in that run, but nothing promises it. That matters if a slice is ever handed to a device or to C.
4. **Padding is never shared or left off.** A component of 12 bytes aligned to 16 and one of 4 aligned to 4 are refused as a mix for a 16-byte chunk, though one object's bytes would fit. A 28-byte chunk holds one of the first, and not two. That's one reading of the spec's "largest whole number of objects its aligned layout permits".
5. **A scene's memory grows with its pool's mixes, even those that it doesn't use.** With 65,536 mixes of 16 tags, 1,000 scenes that each had one object of the last mix took 600 MB. README.md gives only the pool's cost for each mix.

## 2027-01-08, at ffbacc8: no wrong answer, but mixes take far more memory than README.md says
I looked where the first review didn't, from callers that I haven't committed. All of these were right:

- **As a dependency:** `stet add`, `stet prove deps` and `stet release` of a program with nested scans, closures that fail or wait, and handles, mixes and components as keys.
- **On four threads:** 32 scenes of one pool updated at once while all scanned another, and 1,024 numbered pools that each copied and restored 500 robots.
- **Other targets:** the package's own tests, as far as they run as JavaScript (107) and as Wasm (90).
- **Misuse:** duplicating a scene, copying it into itself, destroying during a scan, keeping what `get` lends across a reset, and forging a component or a batch don't compile. Writing too much through `get` panics.
- **Replays:** in 2,000 runs of five generations of copies, a scene and its copy kept the same scan order through matching adds, removes, destroys, copies and 107,000 restores.
- **Sizes and times:** a destroy, a copy and a restore in chunks of 5 GiB, with links past 2^32 bytes; 200,000 episodes in under 14 MB; and the benchmark before and after the ticket, whose best times of 60 runs are within 2%.

### Bug
**A pool's mixes can take over 20 times the memory that README.md allows for.**

- **Input:** in `Pool.new()`, register 16 components of 4 bytes, aligned to 4, and create one object with none. Ten million times, pick one at random, and add it if it's absent or remove it if it's present.
- **Right answer:** about 21 MB at most. README.md says that each mix "keeps up to about 20 bytes for every component that was registered before those it has or gains", and there are only 65,536 mixes. It gives no other cost for a mix. The owner accepted that a pool never forgets one because "README.md's note of the cost is enough" (the ticket at f4f599a).
- **What it did:** it peaked at about 460 MB, or 7 KB a mix, and 30 million steps took no more. Just naming the 65,536 mixes took 87 MB. An object with 8 fixed components of 12 bytes and 16 changing tags took 435 MB, where the note allows 31 MB. With 24 changing components, a million steps took 2.3 GB and two million took 4.5 GB.

### For the owner to decide
**`chunk_count` gets slower as the scene grows, and README.md doesn't say so.** That matters to a caller who asks after each `create`, to keep within a memory budget. A million objects of 108 bytes then took 3.5 s in place of 0.09 s, and a million of 1,024 bytes took 84 s in place of 0.3 s. I don't count it as a bug, since the spec's scenes have thousands of objects, and 10,000 took under 5 ms.

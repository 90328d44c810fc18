# Reviews

## 2027-01-08, at 9497489: no bug found
I called the package from a separate program, in an optimized build.

- **Against a model of my own:** 3,000 runs of 1,500 random steps on three scenes, with chunks of 1 byte to 16 KiB, unaligned links, tags and late registration. They made 650,000 restores, some with stale results or the wrong scenes. Bytes, links, scans, chunk counts and refusals all agreed, and a restore with nothing to move kept the scan order.
- **Edges:** the largest and smallest sizes, alignments and link offsets, pool number 1,023, and a copy and a restore among handles more than 2^32 apart. README.md's three whole programs print what they say.
- **Times:** one robot's fall and restore took 1.2 µs among 4 robots, 500 or 500,000. Copying and restoring every 64th to 4,096th of 16 million objects, whose handles clash, cost up to about five times as much an object as copying and restoring consecutive ones.
- I didn't try the limit of 2^32 objects, which needs more memory than I had.

### For the owner to decide
README.md or NOTES.md names each of these gaps, except the last. I tried them all.

1. **One destroyed part stops a whole robot from being put back.** Copy two bodies of mass 3, set one copy's mass to 7, and destroy the other. `restore` is refused with `:no_such_object`, and the mass stays 7. The ticket asks for "whatever the episode has done to it", but rules 7 and 9 say that a gone object's handle finds nothing. This is the open question in NOTES.md. Until it's settled, such a robot has to be copied again, and its controller's handles are lost.
2. **With two pools that have no number, a mixed-up restore overwrites data without warning.** Both have the number 0, so the ticket's "if either scene belongs to another pool, it panics" doesn't apply. Each of these calls succeeded:
   - Given the other pool's scene as its source, a restore turned a copy's mass into that scene's heat, 999. Both components had 4 bytes, and were registered first.
   - Given the result of a copy in the other pool, it turned a floor of mass 100, which was never a copy, into the robot's body of mass 3.
   - Given the other pool, whose joint was registered with no links, it left the copy's link naming the original.
3. **Alignment is only from the chunk's start.** A value aligned to 4,096 lay at an address 256 past a multiple of that. Those aligned to 16, 32 and 64 were aligned in memory in that run, but nothing promises it. That matters if a slice is ever handed to a device or to C.
4. **Padding is never shared or left off.** A component of 12 bytes aligned to 16 and one of 4 aligned to 4 are refused as a mix for a 16-byte chunk, though one object's bytes would fit. A 28-byte chunk holds one of the first, and not two. That's one reading of the spec's "largest whole number of objects its aligned layout permits".
5. **A scene's memory grows with its pool's mixes, even those that it doesn't use.** With 65,536 mixes of 16 tags, 1,000 scenes that each had one object of the last mix took 600 MB. README.md gives only the pool's cost for each mix.

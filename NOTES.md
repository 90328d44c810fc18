# Notes

## Open questions about the spec
- **Will a program have more than one pool?** If so, pools need an identity. Today each numbers its handles, mixes and components from 0, so a handle from one pool's scene can find an object in another's. `Pool.new` could take a number from its caller, or use the Random port. README.md says what's detected without that.

## Rules that must always hold
1. A chunk holds as many objects as its aligned layout has room for.
2. Every value is aligned, lies inside its chunk, and shares no byte with another.
3. A mix has at most one partly filled chunk in a scene, and no empty one.
4. Moving an object keeps its handle and the bytes of its remaining components, and changes no other object.
5. A scan meets each object that has the component exactly once, in slices with no holes.
6. A reset returns all of the scene's chunks without visiting its objects, and leaves other scenes alone.
7. In its own pool's scenes, a handle never finds any object but its own, even after a destroy or a reset.
8. The wrong pool, or another pool's component, never tears a value or overwrites another object's.

## Other rules
- Every value is padded to its alignment, the last of an array included. So 12 bytes aligned to 16 take 16, and a 28-byte chunk holds one of them.
- Alignment is measured from the chunk's start. Nothing is promised about where the chunk itself lies.
- A reset returns chunks to the pool, and not to the operating system.
- A pool never forgets a mix.
- Adding a component that an object already has is refused, and so is removing or setting one that it lacks.
- An object may have no components, or only tags. Such objects use no chunk, their mix's capacity is none, and a scan gives all of one mix in a single batch.
- The order of a mix's components, and any repeats, don't matter.
- Components can be registered at any time.
- A chunk's arrays go from the strictest alignment to the loosest, and ties go in the order of registration.
- A chunk returns to the pool as soon as it's empty. A move takes its new chunk before it returns the old one.
- A scan's order is the same for the same calls, but changes as objects move.
- If an update's closure fails, the changes that it has already made stay.
- A pool has 2^63 serial numbers for handles, and panics if they run out. It skips some, but on average uses at most a few dozen for each object.
- A scene panics if it would need more than 2^32 - 1 chunks.

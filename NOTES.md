# Notes

## Rules that must always hold
1. A chunk holds as many objects as its aligned layout has room for.
2. Every value is aligned, lies inside its chunk, and shares no byte with another.
3. A mix has at most one partly filled chunk in a scene, and no empty one, even after a copy or a restore.
4. Moving an object keeps its handle and the bytes of its remaining components, and changes no other object.
5. A scan meets each object that has the component exactly once, in slices with no holes.
6. A reset returns all of the scene's chunks without visiting its objects, and leaves other scenes alone.
7. So long as pools have different numbers, a handle never finds any object but its own, in any scene, even after a destroy or a reset.
8. The wrong pool, or another pool's component, never tears a value or overwrites another object's, even if the pools have the same number.
9. A handle that's kept as bytes finds its object through every move, and finds nothing once that object is gone. No other bytes find it, and eight zeros never name an object.
10. Pools with different numbers never take each other's components, mixes or scenes for their own.
11. A copy has exactly its original's components and bytes, except that each link to an object copied with it names that object's copy.
12. Copying changes no object that already exists, and an original's handle never finds its copy, nor the other way round.
13. After a restore that succeeds, rule 11 holds of each copy that it was given and its original as it is now, and the copy has kept its handle.
14. A restore changes no other object's components or bytes, in either scene. One that's refused changes nothing.
15. A restore is refused with `:no_such_object` if one of its copies has been destroyed, or their scene has been reset. Rules 7 and 9 have no exception for it.
16. A pool and its scenes never keep more memory for mixes than README.md says, however long objects go on changing.
17. After any call, a scene's chunk count is exactly the number of the pool's chunks that it holds, and asking visits none of them.

## Other rules
- Every value is padded to its alignment, the last of an array included. So 12 bytes aligned to 16 take 16, and a 28-byte chunk holds one of them.
- Alignment is measured from the chunk's start. Nothing is promised about where the chunk itself lies.
- A reset returns chunks to the pool, and not to the operating system.
- A pool never forgets a mix.
- Adding a component that an object already has is refused, and so is removing or setting one that it lacks.
- An object may have no components, or only tags. Such objects use no chunk, their mix's capacity is none, and a scan gives all of one mix in a single batch.
- The order of a mix's components, and any repeats, don't matter.
- Until an object is first created in it or copied into it, a scene accepts any pool.
- An `add` with no such object or the wrong number of bytes is refused for that, even if the component is another pool's.
- Components can be registered at any time.
- A bad size or alignment is reported before a bad link. Of several bad links, the problem names the lowest, and of two that overlap, the higher.
- Links aren't part of what makes two components equal. So among pools with the same number, a copy or a restore goes by the links of the pool that it's given.
- A chunk's arrays go from the strictest alignment to the loosest, and ties go in the order of registration.
- A chunk returns to the pool as soon as it's empty. A move takes its new chunk before it returns the old one.
- A scan's order is the same for the same calls, but changes as objects move.
- A copy fills the target's partly filled chunks, then the pool's free ones, and only then new ones. It keeps its original's padding.
- Mixes that are new to a copy's target come after the others in its scans. A whole copy brings them in the source's order, even those that are empty there, and a list in the order that they're met.
- A restore takes the copies in the order that they were made. One with the wrong mix moves straight to the end of the right one, and its old mix's last object fills the hole. Each gets its original's padding.
- If an update's closure fails, the changes that it has already made stay.
- A pool has 2^52 serial numbers for handles, and panics if they run out. It skips some, but on average uses at most a few dozen for each object.
- A scene panics if it would need more than 2^32 - 1 chunks.

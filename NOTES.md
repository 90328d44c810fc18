# Notes

## Rules that must always hold
1. A chunk holds as many objects as its aligned layout has room for.
2. Every value is aligned, lies inside its chunk, and shares no byte with another.
3. A mix has at most one partly filled chunk in a scene, and no empty one.
4. Moving an object keeps its handle and the bytes of its remaining components.
5. A move, a copy or a restore changes the components and bytes of just the objects that it moves, makes or puts back. Every other object stays as it is, in every scene, and a restore that's refused changes nothing.
6. A scan meets each object that has the component exactly once, in slices with no holes.
7. A reset returns all of the scene's chunks without visiting its objects, and leaves other scenes alone.
8. So long as pools have different numbers, a handle finds its own object through every move, and never any other in any scene, not even that object's copy or original. Once the object has been destroyed or its scene reset, the handle finds nothing, so a restore of such a copy is refused with `:no_such_object`. The same goes for a handle that's kept as bytes. No other bytes find its object, and eight zeros never name one.
9. Pools with different numbers never take each other's components, mixes or scenes for their own.
10. The wrong pool, or another pool's component, never tears a value or overwrites another object's, even if the pools have the same number.
11. Once it's made, and after each restore that succeeds, a copy has exactly the components and bytes that its original has then, except that each link to an object copied with it names that object's copy. A restore keeps the copy's handle.
12. A pool and its scenes never keep more memory for mixes than README.md says, however long objects go on changing.
13. After any call, a scene's chunk count is exactly the number of the pool's chunks that it holds, and asking visits none of them.

## Other rules
- An array's last value is padded too. So a 28-byte chunk holds one value of 12 bytes aligned to 16, and not two.
- A chunk's arrays go from the strictest alignment to the loosest, and ties go in the order of registration.
- An object may have no components, or only tags. Its mix's capacity is then none, and a scan gives all of that mix in a single batch.
- Components can be registered at any time.
- A bad size or alignment is reported before a bad link. Of several bad links, the problem names the lowest, and of two that overlap, the higher.
- An `add` or a `set` reports a missing object first, and then the wrong number of bytes, even if the component is another pool's or would be refused too.
- Links aren't part of what makes two components equal. So among pools with the same number, a copy or a restore goes by the links of the pool that it's given.
- A move takes its new chunk before it returns the old one.
- A scan's order is the same for the same calls, but changes as objects move.
- A copy fills the target's partly filled chunks before it takes any from the pool.
- Mixes that are new to a copy's target come after the others in its scans. A whole copy brings them in the source's order, even those that are empty there, and a list in the order that they're met.
- A restore takes the copies in the order that they were made. One with the wrong mix moves straight to the end of the right one.
- If an update's closure fails, the changes that it has already made stay.
- A pool panics if its 2^52 serial numbers for handles run out. It skips some, but on average uses at most a few dozen for each object.
- A scene panics if it would need more than 2^32 - 1 chunks.

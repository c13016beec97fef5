# Notes

## Open questions about the spec
- **Which way does the traveler look?** The spec doesn't say. Here the road bends round the village,
  and every view looks in at it, with all the landmarks inside the frame. So the order depends only
  on where you stand. A road between the buildings would need a heading for each spot.
- **Are fences landmarks?** Here they are. Each one encloses a plot, so that it can't vanish when
  it's seen end on. A fence isn't a building, so it can only hide another fence.
- **Must every two views of a hard sheet differ by one swap?** Three orders can't all be one swap
  from each other. So each view has at least one twin that's one swap away.

## Rules that must always hold
1. Each view matches exactly one lettered spot, by the order of its visible landmarks alone.
2. I never need a landmark that's hidden, even in part, behind a nearer building.
3. On a hard sheet, every view has a twin that differs from it by only one swapped pair.
4. A picture shows what I'd really see from its spot on the map.
5. The key gives the right letters, and its sight lines rule out every other spot.
6. The same seed and options give the same sheet and key.

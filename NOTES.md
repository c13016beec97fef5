# Notes

## Open questions about the spec
- **Which way does the traveler look?** The spec doesn't say. Here the road bends round the village,
  and every view looks in at it, with all the landmarks inside the frame. So the order depends only
  on where you stand. A road between the buildings would need a heading for each spot.
- **Are fences landmarks?** Here they are. Each one encloses a plot, so that it can't vanish when
  it's seen end on. A fence isn't a building, so it can only hide another fence.
- **Must every two views of a hard sheet differ by one swap?** Three orders can't all be one swap
  from each other. So each view has at least one twin that's one swap away.
- **Should heights decide what's hidden?** Here they don't, so the key may call a landmark obscured
  that you can see over the top of another. On 1 default key in 20, it's a fence in plain sight, as in
  view 1 of seed 3. No answer depends on it. Counting heights in the search would change the seeds'
  puzzles.
- **Should a view with two landmarks out of sight be refused?** About 1 default sheet in 500 has one,
  such as view 3 of seed 9089. It can still be solved, so it's kept. Refusing it would give those
  seeds new puzzles, whose keys wouldn't fit sheets that are already printed.
- **Is A4 the only paper?** Here it is. On US Letter, Chromium prints a sheet on two pages.

## Rules that must always hold
1. Each view matches exactly one lettered spot, by the order of its visible landmarks alone.
2. I never need a landmark that's hidden, even in part, behind a nearer building.
3. On a hard sheet, every view has a twin that differs from it by only one swapped pair.
4. A picture shows what I'd really see from its spot on the map.
5. The key gives the right letters, and its sight lines rule out every other spot.
6. The same seed and options give the same sheet and key.

## Other rules
- A village has at least one tower, one barn and one fence, and no two landmarks are alike.
- A landmark is hidden if something nearer stands on the sight line to its middle, even if its top or
  its edge shows. Heights don't count.
- The key lists a landmark as obscured if it's hidden, or if buildings cover over two thirds of its
  width. If less is covered, it's listed in the order but never used in a reason.
- A view has at most one hidden landmark, and none on a hard sheet. Another may be nearly out of
  sight, in a slit between two buildings, so easy and medium sheets say that "some may be hidden".
- The middles of two visible landmarks are at least 2° apart in a view.
- Stretches are found at the road's points, so one that fits between two of them has no ticks of its
  own. They're about 1.5 m apart, and further where the road swings away.
- Spots are at least 12 m apart, and are lettered in their order along the road.
- A view may fall in its own letter's place, though they never all do.
- A name on the map is nearer to its own landmark than to any other, if any side has room for that.
- All the views on a page have one lens, and are seen from 4.5 m up.
- Trees and hills are only scenery, and never stand in front of a landmark.
- `--sheet` and `--key` replace files that exist. The sheet is written first. If the key's file is
  the one that the sheet was saved or printed to, it keeps the sheet, and the exit code is 2.
- The exit code is 1 if a page can't be written, and 2 for wrong options.

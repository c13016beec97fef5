# Notes

## Open questions about the spec
- **Is a tab or a line separator inside a name, if only invisible characters are beyond it?** Here it
  is, since a name keeps those as typed. So `Ben`, U+2028 and then a zero-width space is a bad line,
  as it is with a tab or a form feed, though `Ben` and U+2028 alone is a pupil.

## Rules that must always hold
1. Each view matches exactly one lettered spot, by the order of its visible landmarks alone.
2. I never need a landmark that's hidden, even in part, behind a nearer building.
3. On a hard sheet, every view has a twin that differs from it by only one swapped pair. The twin
   may be the spare spot.
4. A picture shows what I'd really see from its spot on the map.
5. The key gives the right letters, and its sight lines rule out every other spot.
6. The same seed and options give the same sheet and key. A variant is the same whoever is listed,
   and however many variants are asked for.
7. If I copy from another variant of my level, by view number or by picture, I get none right.
8. Rules 1 to 5 hold for every pupil's sheet, and the marking list gives its true answers.
9. Without `--class`, `--variant` or `--answers`, a seed's sheet and key are byte for byte what they
   were before there were variants, unless it has `--spare`.
10. With `--spare`, exactly one lettered spot has no view, and the key rules it out for every view.
    Nothing on the sheet shows which it is.
11. All the pupils at one level get the same pictures.
12. Without `--spare`, every page and marking list is byte for byte what it was before that option,
    unless the class list has invisible characters or line separators.
13. I never get a marking list unless I gave its seed or saved its sheets in the same run.
14. Invisible characters never make a pupil, or change who gets which level or variant.
15. If a run exits 0, every page that I asked for is where I sent it.

## Other rules
- The road bends round the village, and every view looks in at it, with all the landmarks in frame.
- A fence is a landmark, and encloses a plot. It isn't a building, so it can only hide another fence.
- A village has at least one tower, one barn and one fence, and no two landmarks are alike.
- A landmark is hidden if something nearer stands on the sight line to its middle, even if its top or
  its edge shows. Heights don't count.
- The key lists a landmark as obscured if it's hidden, or if buildings cover over two thirds of its
  width. If less is covered, it's listed in the order but never used in a reason.
- A view has at most one hidden landmark, and none on a hard sheet. Another may be nearly out of
  sight, in a slit between two buildings, so easy and medium sheets say that "some may be hidden".
- The middles of two visible landmarks are at least 2° apart in a view.
- Stretches are found at the road's points, so one that fits between two of them has no ticks of its
  own. They're about 1.5 m apart, and further where the road swings away.
- Spots are at least 12 m apart, and variant 1 letters them in their order along the road.
- A view may fall in its own letter's place, though they never all do, in any variant. Only variant 1
  with `--spare` can have answers that rise all the way, as A B D does.
- Between two variants of a level, no picture has the same number or the same letter, and no view
  number has the same answer. Two levels have different pictures, but their letters can agree.
- With `--spare`, two variants may give the spare one letter, which is no view's answer. Only variants
  2 and 3 of a sheet with four spots do.
- With `--spare`, the views keep the size and the lens that they have without it.
- A name on the map is nearer to its own landmark than to any other, if any side has room for that.
- All the views on a page have one lens, and are seen from 4.5 m up.
- Trees and hills are only scenery, and never stand in front of a landmark.
- A single SVG page is A4. A class's pages are a little smaller, so that they fit US Letter too.
- In a class list, tabs and no-break spaces round a name or a level count as spaces. A level is in
  lower case, and a colon with no level after it makes a bad line.
- Unicode's line and paragraph separators count as spaces there too. Inside a name they make a bad
  line, as a tab or a form feed does.
- A character in a name is one that a person sees, so é is one however it's stored, and so is a
  joined emoji.
- A line of just invisible characters and spaces is blank, and before a colon they're a missing name.
  One inside a level's word makes a bad line.
- Spaces between a name and an invisible character beside it are kept as typed. They don't count in
  its length, and take no room on the page.
- A line that isn't UTF-8 is a bad line, and doesn't make the list unreadable.
- A bad line is reported even if the list also has too many pupils.
- A long name is set smaller to fit its line, and is never cut short.
- `--sheet` and `--key` replace files that exist. The sheet is written first. If the key's file is
  the one that the sheet was saved or printed to, it keeps the sheet, and the exit code is 2. That
  includes a key that's sent to standard output or standard error.
- A class's key has its marking list even without `--seed` or `--sheet`, since its sheets are printed.
- The marking list is printed last. If it would land in the sheet's file or the key's, both pages
  are still saved, the list isn't printed, and the exit code is 2.
- The exit code is 1 if a page can't be written or the class list can't be read. It's 2 for wrong
  options, a wrong list, or a `--sheet` or `--key` that leads to the list's own file. Nothing is
  written until the options and the list are known to be good.

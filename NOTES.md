# Notes

## Rules that must always hold
1. Each view matches exactly one lettered spot, by the order of its visible landmarks alone.
2. I never need a landmark that's behind a nearer building, even in part.
3. On a hard sheet, every view has a twin that differs from it by only one swapped pair. The twin
   may be the spare spot.
4. A picture shows what I'd really see from its spot on the map.
5. For every pupil's sheet, the key and the marking list give the right letters, and the key's sight
   lines rule out every other spot, including a spare.
6. The same seed and options give the same sheet and key. A variant is the same whoever is listed,
   and however many variants are asked for.
7. All the pupils at one level get the same pictures. If I copy from another variant of my level, by
   view number or by picture, I get none right.
8. With `--spare`, exactly one lettered spot has no view, and nothing on the sheet shows which it is.
9. I never get a marking list unless I gave its seed or saved its sheets in the same run. A class's
   key has its list even without `--seed` or `--sheet`, since that run prints its sheets.
10. Invisible characters never make a pupil, or change who gets which level or variant.
11. If a run exits 0, every page that I asked for is where I sent it.

## Other rules

### The village and its views
- A village has at least one tower, one barn and one fence. A fence encloses a plot.
- The road bends round the village, and every view looks in at it, with all the landmarks in frame.
- All the views on a page have one lens, and are seen from 4.5 m up. With `--spare`, they keep the
  size and the lens that they have without it.
- Spots are at least 12 m apart, and the middles of two visible landmarks are at least 2° apart in a
  view.
- A landmark is *hidden* if something nearer stands on the sight line to its middle, even if its top
  or its edge shows, and otherwise it's *visible*. A fence can only hide another fence.
- A landmark is *obscured* if it's hidden, or if buildings cover over two thirds of its width. The key
  says which are obscured, and numbers the rest in order. One that's covered at all is never used in
  a reason.
- A view may have two that are obscured, though only one is hidden. So easy and medium sheets warn
  that "some may be hidden". A hard sheet has none that's hidden.
- A name on the map is nearer to its own landmark than to any other, if any side has room for that.
- Trees and hills are only scenery, and never stand in front of a landmark.
- The road's points are further apart where it swings away. A stretch that fits between two of them
  has no ticks of its own on the key.

### The answers
- A view may fall in its own letter's place, though they never all do, in any variant.
- Two levels have different pictures, but their letters can agree.
- With `--spare`, two variants may give the spare one letter, which is no view's answer. Only variants
  2 and 3 of a sheet with four spots do.

### The class list
- Tabs, no-break spaces and Unicode's line and paragraph separators count as spaces round a name or a
  level. Inside a name, a tab, a separator or any other control character makes a bad line, even if
  only invisible characters are beyond it.
- A name's length is in characters that a person sees, so é is one however it's stored, and so is a
  joined emoji. Spaces between a name and an invisible character beside it are kept as typed, but
  they don't count and take no room on the page.
- A line of just spaces and invisible characters is blank, and before a colon they're a missing name.
  After a colon there has to be a level, in lower case, with no invisible character inside the word.
- A line that isn't UTF-8 is a bad line, and doesn't make the list unreadable. A bad line is reported
  even if the list also has too many pupils.
- A long name is set smaller to fit its line, and is never cut short.

### Files and exit codes
- Nothing is written until the options and the class list are known to be good. Then the sheet is
  written, then the key, and last the marking list. `--sheet` and `--key` replace files that exist.
- The exit code is 1 if a page can't be written or the class list can't be read. It's 2 for wrong
  options, a wrong list, or a `--sheet` or `--key` that leads to the list's own file.
- If the key would land in the file that the sheet was saved or printed to, that file keeps the sheet,
  and the run stops. The exit code is 2, even if the key was sent to standard output or standard
  error. But it's 1 if the sheet was saved by name and the key was sent to another descriptor, as in
  `--sheet s.svg --key /dev/fd/3 3> s.svg`. The save replaces that descriptor's file, so the key
  can't be written.
- If the marking list would land in the sheet's file or the key's, both pages are still saved, the
  list isn't printed, and the exit code is 2.
- A class's pages are a little smaller than a single SVG page, so that they fit US Letter too.

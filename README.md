# Where Was I Standing

Makes viewpoint puzzles for a geography class. The sheet has a map of a village, with lettered spots
on its road, and a shuffled view from each spot. Pupils match them by the left-to-right order of the
towers, barns and fences. The key draws the sight lines that decide each view. Both are A4 pages in
SVG, which a browser can print.

    stet release -o out/standing

    out/standing --sheet sheet.svg --key key.svg
    out/standing --level hard --spots 4 --seed 7 --key key.svg > sheet.svg

`--spots` is from 3 to 6, and is 6 by default. Without `--seed` you get a new village. The foot of
each page gives its seed, level and number of spots, which make the same sheet and key again.

| `--level` | Landmarks | The views |
|-|-|-|
| `easy` | 5 | Any two differ by three swapped pairs or more. |
| `medium` (the default) | 7 | Any two differ by two swapped pairs or more. |
| `hard` | 6 | Each has a twin that differs from it by just one swapped pair. |

An easy sheet with six spots can take a few seconds to find. The rest take under a second.

## How sure it is
**Checked on every run.** A search proposes a village and its spots, and they're checked before
anything is drawn. It's proved that no puzzle can skip that check, and that in any which passes:
- No two landmarks are of one kind, and there's one view from each spot.
- Every spot is on the road, and no two are in the same stretch of it.
- Each view matches its own spot and no other, going only by the landmarks that are in full view. A
  landmark is in full view if no sight line touches both it and a nearer building, or for a fence, a
  nearer fence.
- Any two spots are told apart by swapped pairs that are in full view from both, and overlap from
  neither. There are at least three on an easy sheet, two on a medium one and one on a hard one.
- On a hard sheet, each spot has a twin from which one pair is swapped and every other pair keeps its
  order, with no landmark's middle hidden from either.

**Proved.**
- The puzzle has the level and the number of spots that the search was asked for, and its level's
  number of landmarks. The views are never in the letters' order.
- No view has the middle of more than one landmark hidden. A landmark whose middle is clear may still
  be nearly out of sight between two buildings. It's only tested that the key calls it obscured, and
  that a hard sheet has none.
- The stretches cover the road. Each has one order at all of its points, which differs from the next
  stretch's.
- The reasons that are worked out for the key rule out every other spot, each by a pair that really
  is swapped there and is in full view from both.

The claims take their words for sight from src/rules.stet, which calls none of the code that it
judges.

**Where the proofs stop.** They're about the plan of the village, and not the pages. Heights don't
count, and of two landmarks, the nearer is the one whose middle is nearer. They don't say that the
search ends, or that what it proposes passes the check. If that ever failed, the program would stop
without drawing anything.

**Only tested.**
- The layout: the landmarks' shapes, that the nearer middle really is in front, and that the whole
  village is ahead of you from anywhere on the road.
- That the search finds a puzzle, that its spots are spaced out and lettered along the road, and that
  a seed repeats.
- The options, saving the files, and that the key never replaces the sheet.
- The pages. A separate reader in the tests solves finished sheets from their SVG alone. It's also
  used to check the headings, labels, legend, north arrows and scale bar, each picture's perspective
  against the map, and the key's letters, numbers, lists, reasons, lines and stretches.

No test judges how the pages look, or the fine detail of the buildings and the scenery.

## The code
In src/, `village` lays out the place, `sight` says what's seen from where, `stretch` divides the
road, `maker` searches, `puzzle` checks and `reason` explains. `sheet` and `key` lay out the pages,
from the drawings in `map` and `picture`. `rules` has the words for the claims, and src/proofs/ has
their lemmas.

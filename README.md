# Where Was I Standing

Makes viewpoint puzzles for a geography class. The sheet has a map of a village, with lettered spots
on its road, and a shuffled view from each spot. Pupils match them by the left-to-right order of the
towers, barns and fences. The key draws the sight lines that decide each view. Both are A4 pages in
SVG, which a browser can print.

    stet release -o out/standing

    out/standing --sheet sheet.svg --key key.svg
    out/standing --level hard --spots 4 --seed 7 --key key.svg > sheet.svg

`--spots` is from 3 to 6, and is 6 by default. Without `--seed` you get a new village. The foot of
each page gives its seed, level and number of spots, which make the same sheet and key again.

| `--level` | Landmarks | The views |
|-|-|-|
| `easy` | 5 | Any two differ by three swapped pairs or more. |
| `medium` (the default) | 7 | Any two differ by two swapped pairs or more. |
| `hard` | 6 | Each has a twin that differs from it by just one swapped pair. |

An easy sheet with six spots can take a few seconds to find. The rest take under a second.

## How sure it is
**Checked on every run.** A search proposes a village and its spots, and they're checked before
anything is drawn. It's proved that no puzzle can skip that check, and that in any which passes:
- There's one view from each spot.
- Each view matches its own spot and no other, going only by the landmarks that are in full view.
- Any two spots are told apart by a pair that's in full view from both, and overlaps from neither.
- On a hard sheet, each spot has a twin from which just one pair is swapped, with nothing hidden
  from either.

**Proved.** The puzzle has the level and the number of spots that the search was asked for. The
reasons that are worked out for the key rule out every other spot, each by a pair that really is
swapped there and is in full view from both.

**Only tested.** Those proofs use the program's own geometry for what's hidden, what overlaps and how
many pairs are swapped, and that's only tested. So are finding the stretches, that the search ends,
that a seed repeats, and all of the drawing and wording. A separate reader in the tests solves
finished sheets from their SVG alone, and checks the key's letters, reasons and lines against them.
The counts of swapped pairs for easy and medium are checked on every run, with no proof.

## The code
In src/, `village` lays out the place, `sight` says what's seen from where, `stretch` divides the
road, `maker` searches, `puzzle` checks and `reason` explains. `sheet` and `key` lay out the pages,
from the drawings in `map` and `picture`.

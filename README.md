# Where Was I Standing

This program makes puzzles that help a geography class connect a map with what a traveler sees. Each
sheet has a map of a village, with lettered spots on its road, and a shuffled view from each spot.
Pupils match the views to the spots by the left-to-right order of the towers, barns and fences. You
get a key that draws the sight lines which decide each view, and a list to mark from.

## Make sheets for a class
Build the program once, in this folder.

    stet release -o out/standing

Write a class list, with a line for each pupil in seating order. A level after a colon is optional.

    cat > class.txt <<'END'
    Amira
    Ben
    Chloé: hard
    Dev
    END

Then make the sheets, the key and the marking list.

    out/standing --class class.txt --seed 7 --sheet sheets.html --key key.html --answers

That prints the marking list. After the seed, it gives each pupil's name, level, variant and answers,
with tabs between them. Amira's first view is from spot E, her second is from spot F, and so on.

    seed 7
    Amira	medium	1	E F D A C B
    Ben	medium	2	C D A B E F
    Chloé	hard	1	A E D B C F
    Dev	medium	1	E F D A C B

Open the two files in a browser, and print them on A4 or US Letter. sheets.html has a named page for
each pupil. key.html has the marking list, and then a key for each variant in use. A browser wouldn't
open them under a name that ends in `.svg`, so that's refused, in upper or lower case.

Pupils at one level share a village and its pictures, and take its *variants* in turn. Each variant
letters the spots and numbers the views differently, so if Ben copies from Amira, he gets none right.

The seed chooses the village. Without `--seed` you get a new one, and the foot of each page gives its
seed, level and number of spots. To make the same pages or list again, give the same class list,
`--seed`, `--level`, `--spots`, `--spare` and `--variants`.

### The class list
The list is UTF-8 text, with 1 to 40 pupils. A name has up to 30 characters.

Pasted text often has invisible characters. They never make a pupil, and are ignored round a level. A
name keeps them, but they take no room on the page, and its length runs from its first visible
character to its last without them. Only those that Unicode calls default-ignorable are treated so.
Any other that looks blank, such as the empty Braille pattern, counts as a character.

## Make one sheet
Without `--class`, the sheet and the key are each one A4 page in SVG, which a browser can print.

    out/standing --sheet sheet.svg --key key.svg
    out/standing --level hard --spots 4 --seed 7 --key key.svg > sheet.svg

## Options
| Option | What it does |
|-|-|
| `--sheet FILE` | Saves the sheet. Without it, the sheet goes to standard output. |
| `--key FILE` | Saves the key. |
| `--answers` | Prints the marking list in place of the sheet, while `--sheet` and `--key` are still saved. It needs `--seed` or `--sheet`, so that the list is for sheets that you have. Without a class, its one row has `-` for a name. |
| `--seed N` | Makes the same village again. |
| `--level NAME` | Sets how alike the views are. In a class, it's for the pupils who have no level. |
| `--spots N` | Sets the number of spots, from 3 to 6. It's 6 by default. |
| `--spare` | Leaves one spot without a view. |
| `--class FILE` | Reads a class list, and makes a page for each pupil. |
| `--variants N` | Sets how many variants each level of a class gets. It's 2 by default. |
| `--variant N` | Makes one variant's SVG sheet and key, without `--class`. Variant 1 is the plain sheet, and the others give their number at the foot. |

For `--variants` and `--variant`, N is from 1 to 4, and less than the number of spots.

### Levels
| `--level` | Landmarks | The views |
|-|-|-|
| `easy` | 5 | Any two differ by three swapped pairs or more. |
| `medium` (the default) | 7 | Any two differ by two swapped pairs or more. |
| `hard` | 6 | Each has a twin that differs from it by just one swapped pair. |

An easy sheet with six spots can take a few seconds to find. The rest take under a second.

### A spare spot
    out/standing --spare --sheet sheet.svg --key key.svg

`--spare` leaves one lettered spot without a view, so that even the last view is a real choice. It
needs four spots or more, and `--spots` counts the spare. The sheet is the plain one without its last
view, and says that one spot has none. The key's line of answers ends with the spare's letter, as in
`spare: D`, and the foot of both says `spare`. On a hard sheet, a view's twin may be the spare spot.

It also works with all the other options. Every variant leaves out the same picture, and the marking
list gives just the views' letters. Variants 2 to 4 have other letters and numbers than they do
without `--spare`, so that copying still gets none right.

## How sure it is
Every puzzle is checked before it's drawn, and it's proved that one which passes is fair. Each view
fits just one spot, and a pupil can tell which without any landmark that's behind a building. A
level's variants are checked in the same way, so that copying from another variant gets none right.

Those proofs are about the plan of the village. That the printed pages show the plan truly, and that
the marking list has the right names and letters, is only tested. The tests do that by solving
finished sheets as a pupil would. Reading your class list and saving your files are only tested too.

The rest of this section gives the details.

### Checked on every run
A search proposes a village and its spots, and they're checked before anything is drawn. It's proved
that no puzzle or variant can skip that check, and that in any which passes:
- No two landmarks are of one kind, and there's one view from each spot but the spare, which has none.
- Every spot is on the road, and no two are in the same stretch of it.
- Each view matches its own spot and no other, going only by the landmarks that are in full view. A
  landmark is in full view if no sight line touches both it and a nearer building, or for a fence, a
  nearer fence.
- Any two spots are told apart by swapped pairs that are in full view from both, and overlap from
  neither. There are at least three on an easy sheet, two on a medium one and one on a hard one.
- On a hard sheet, each spot has a twin from which one pair is swapped and every other pair keeps its
  order, with no landmark's middle hidden from either. The twin may be the spare, which has no view.

A level's variants are also checked against each other on every run. It's proved that any two which
pass:
- Have the same village and spots, and views from the same places.
- Never give a picture the same number or the same letter, or a view number the same answer. So a
  pupil who copies the true answers to the other variant gets none right.

### Proved
- The puzzle has the level and the number of spots that the search was asked for, and its level's
  number of landmarks. It has one spare spot if it was asked for one, and otherwise none.
- The answers are never in alphabetical order, except in variant 1 with a spare. There they may be,
  but only if they skip a letter, as A B D and A B C D F do.
- Each pupil that was read from the list is dealt a puzzle of their level, and each level's pupils
  take the variants in turn. Two pupils at one level have either the very same puzzle, or two variants
  that passed the check above.
- No view has the middle of more than one landmark hidden. A landmark whose middle is clear may still
  be nearly out of sight. If it's between two buildings, it's only tested that the key calls it
  obscured, and that a hard sheet has none. If it's a fence that's partly behind the other fence, the
  key may still number it.
- The road is divided into stretches. The landmarks, hidden or not, keep one order along each, and the
  next stretch has another.
- A marking list's seed is the one that you gave, or else the step that writes that seed's sheets has
  already succeeded. A printed list then needs `--sheet`, while the sheets that go with a class's key
  may have been printed. What that step writes, and that the letters are that seed's, is only tested.
- The reasons that are worked out for the key rule out every other spot, including the spare, each
  by a pair that really is swapped there and is in full view from both.

The claims take their words for sight from src/rules.stet, which calls none of the code that it
judges.

### Where the proofs stop
They're about the plan of the village, and not the pages. Heights don't count, and of two landmarks,
the nearer is the one whose middle is nearer. The road is a row of points about 1.5 m apart, so a
stretch that fits between two of them is missed. The proofs don't say that the search ends, or that
a puzzle or variant passes its check. If one ever failed, the program would stop without drawing
anything.

### Only tested
- The layout: the landmarks' shapes, that the nearer middle really is in front, and that the whole
  village is ahead of you from anywhere on the road.
- That the search finds a puzzle, that its spots are spaced out, that variant 1 letters them along
  the road, and that a seed repeats. Some pages are pinned byte for byte.
- That there are enough variants that pass their check. That's tried for every order of the answers,
  with a spare and without, and so is that each variant keeps its letters and numbers.
- That `--spare` takes just the last view from variant 1's page, that nothing on the sheet shows which
  spot is the spare, and that the key names it.
- That a variant is the same whoever is listed, and however many are asked for.
- The options, reading the class list and saving the files. That includes that neither the key nor
  the marking list lands in the sheet's file, and that `--sheet` and `--key` can't replace the class
  list. It also includes that a run which exits with 0 has put each page where it was sent. What
  another program then does with a piped page is beyond that.
- The marking list, and that each pupil's page has their own name and puzzle, with the same
  pictures as the others at their level. Chromium is used to count the pieces of paper that a class
  prints on, and to measure names with invisible characters. No other browser has been tried.
- The pages. A separate reader in the tests solves finished sheets from their SVG alone. It's also
  used to check the headings, labels, legend, north arrows and scale bar, each picture's perspective
  against the map, and the key's letters, numbers, lists, reasons, lines and stretches.

No test judges how the pages look, or the fine detail of the buildings and the scenery.

## The code
The modules are in src/, with their tests beside them. The scripts in test/ try the built program.
- `village` lays out the place, `sight` says what's seen from where, and `stretch` divides the road.
  `maker` searches for a puzzle, `puzzle` checks it, and `reason` explains its answers.
- `variants` letters and numbers a puzzle again, `roster` reads the class list, and `handout` deals
  the variants. `pupil_name` measures a name and sets it on a page.
- `sheet`, `key` and `marking` lay out the pages, from the drawings in `map` and `picture`. `svg` has
  their elements, and `booklet` puts a class's pages in one HTML file.
- `lesson` picks the pages for one puzzle or for a class. `run`, in `main`, says what's written, in
  what order, and what stops it.
- `rules` has the words for the claims about sight, and src/proofs/ has their lemmas.

To check a change, run `stet prove --thorough` and then `stet test --thorough --scripts`. NOTES.md has
the rules that a change has to keep.

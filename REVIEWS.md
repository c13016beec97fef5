# Reviews

## 2027-01-09, at ff79cfc
One small bug, in reading the class list. No wrong answer, lost file or panic was found.

### Bug: a line that looks blank becomes a pupil with no name
    printf 'Amira\n\342\200\213\nBen\n' > class.txt
    standing --seed 1 --class class.txt --answers --sheet sheets.html

Line 2 holds just a zero-width space, as text that's pasted from a web page can. A byte order mark
(`\357\273\277`) does the same, as when two saved lists are joined and the second starts with a blank
line.

**Right answer.** Either the line is ignored as blank, so that Amira gets variant 1 and Ben variant 2,
or it's refused as `line 2` with exit code 2. A name needs at least one character (the ticket in
18e9a25), and NOTES.md says that a character in a name is one that a person sees.

**What it did.** It exited 0 with no warning, and made three sheets. The second has no name, nor has
its row of the marking list. That row took variant 2, so Amira and Ben, who sit side by side, both got
variant 1, with the answers `D E B C A F`, and can copy every one. With such a line, a list of exactly
40 pupils is refused as having more than 40. A zero-width space followed by `: hard` is accepted too,
though `: hard` is refused.

### For the owner to decide
Each of these keeps to the rules as they're written.
- **The key can number a fence that can hardly be seen.** With `--seed 561 --spots 4 --variant 2`,
  view 3 lists the picket fence as number 3, though the church tower and the rail fence cover over
  nine tenths of its width. Only buildings count towards the two thirds that make it "obscured". It
  was in 2 of 2,000 medium sheets, and no reason used it. Should a nearer fence count too?
- **A marking list doesn't say whether it's for `--spare`.** `--seed 21 --variant 2 --answers` gives
  `D C E A B F`, and with `--spare` it gives `C E B F A`, both under `seed 21`. A teacher who makes the
  list again and forgets the option has only the extra letter to warn them, and would mark five right
  answers wrong. This goes with the first open question in NOTES.md.
- **With a spare, guessing in order can nearly win.** `--seed 670 --level hard --spare` has the answers
  `A B C D F`, so A B C D E gets four of five. The ticket accepts this for variant 1.
- **Printed output can land in the class list.** `--class class.txt >> class.txt` adds the sheets to
  the list and exits 0, as does `--answers` with its rows. Only `--sheet` and `--key` are checked.

### What was tried
- **36,000 sheets and keys** (2,000 easy, 2,000 medium and 32,000 hard), across every number of spots
  and variant, with a spare and without. A new reader solved each from its SVG, and checked the key's
  letters, spare, lists and reasons, and the twins. The slowest took 2.6 s.
- **150 classes of 40,** each with a spare and without. Names, sheets, keys and both marking lists
  agreed. A level had the same pictures, copying got none right, and variant 1 lost only its last view.
  Without `--spare`, every byte matched a build of 19a61b0.
- **The gaps that are named.** In 40,000 hard seeds, at four spots and at six, no landmark was nearly
  out of sight between buildings, and at four the spare was never the only twin of every view. On 1,500
  medium maps, every name was nearest to its own landmark.
- **Class lists** with markup, right-to-left scripts, emoji, invisible characters, UTF-16, bare CRs
  and two million lines. Also the largest and smallest seeds, and options that clash.
- **Files:** one file by two names, the list on standard input, missing folders, and full or closed
  output.
- A sheet, some keys and a marking list were looked at in Chromium.

## 2027-01-09, at 99a2c24
A second review of the same code, which looked where the first didn't: the pages as a browser sets
and prints them, the release build, and copying between levels. Two small bugs, both in reading the
class list. No wrong answer, lost file or panic was found. The bug above is still there.

### Bug 1: two pupils become one if a Unicode line separator is between them
    printf 'Amira\nBen\342\200\250Cara\nDev\n' > class.txt
    standing --seed 1 --class class.txt --answers --sheet sheets.html

That's U+2028, the line break that some editors store for a soft return. U+2029, the paragraph
separator, does the same.

**Right answer.** Either four pupils, or a refusal of `line 2` with exit code 2. Pupils are "one to a
line" and a name "is shown as typed" (the ticket in 18e9a25). A CR, a vertical tab, a form feed or
U+0085 in the same place is refused. The ticket doesn't name these two characters, but no teacher
would mean one pupil by them.

**What it did.** It exited 0 with no warning, and made three sheets for four pupils. The pages have
one pupil called `Ben Cara`, and the printed marking list has the line break inside that row. If the
line ends in `Cara: hard`, their one sheet is hard.

### Bug 2: an invisible character counts towards a name's 30
    printf 'Zoë Anne-Marie Château-Lefèvre\342\200\216\n' > class.txt
    standing --seed 1 --class class.txt --answers

That's the 30-character name from examples.jsonl, followed by a left-to-right mark, as pasted text can
be. A zero-width space does the same, and so does the byte order mark where two lists were joined.

**Right answer.** The name is accepted, since NOTES.md says that a character in a name is one that a
person sees. If such marks aren't allowed, the message should say so.

**What it did.** It exited 2 with `line 1 of the class list: a name has at most 30 characters`. Nothing
is lost, but a teacher who counts them finds 30. Try it along with the first review's bug, which has
the same characters.

### For the owner to decide
Each of these keeps to the rules as they're written.
- **Neighbors at different levels can have all the same answers.** NOTES.md says that their letters
  can agree. With `Amira: easy`, `Ben` and `Cara: hard`, `--seed 2 --spots 3` gives all three `A C B`,
  so copying gets full marks. Two of the three had the same answers in 52% of seeds with three spots,
  14% with four, and 0.5% with six (`--seed 315`). That's about what chance gives.
- **`--answers` without `--seed` prints a list for a village that nobody has.** A teacher who makes
  the sheets, and later runs `--class class.txt --answers`, gets the right names with other letters,
  and exit code 0. Only the seed on the first line shows it. Should it need `--seed` if no page is saved?
- **A level after a full-width colon becomes part of the name.** `Ben：hard`, as a Chinese or Japanese
  keyboard types it, gets a medium sheet with no warning.
- **`--class` with `--sheet sheets.svg` saves HTML under that name,** and Chromium shows an XML error.
  The help for `--sheet` and `--key` says "as SVG", and only the line for `--class` says otherwise.

### What was tried
- **Text as Chromium sets it,** on 2,700 sheets and their keys, at every level and number of spots. No
  words overlapped or ran off the page. A marking list of 40 odd names was looked at too.
- **Crowding on those keys.** No number covered another, a letter or a landmark, or left its frame.
  Every spot that a reason names was at least 1.4 mm from its dashed line, on the correct side.
- **The gap about short stretches.** Wherever a dashed line crossed the road, a tick was within 1 mm,
  and the orange never ran more than 0.5 mm past one.
- **Names on 40,000 maps.** None touched another name or a spot, and each was nearest to its own
  landmark. The closest call was the rail fence of seed 1279, by 0.2 mm.
- **Printing** a class of 40 with all 12 keys, on A4 and US Letter, with three sizes of margin. It took
  40 and 13 pieces of paper each time. A single SVG takes one of A4, and two of Letter, as was settled.
- **The release build** gave the same bytes as `stet build` for 100 classes of 40.
- **Files:** hard and dangling links, named pipes, `/dev/fd`, a save that's cut short (the old file was
  kept), a private key file (it stayed private), odd and long names, and the program's own output as
  the class list (it's refused).

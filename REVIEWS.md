# Reviews

## 2027-01-09, at ff79cfc
One small bug, in reading the class list. No wrong answer, lost file or panic was found.

### Bug: a line that looks blank becomes a pupil with no name
    printf 'Amira\n\342\200\213\nBen\n' > class.txt
    standing --seed 1 --class class.txt --answers --sheet sheets.html

Line 2 holds just a zero-width space, as text that's pasted from a web page can. A byte order mark
(`\357\273\277`) does the same, as when two saved lists are joined and the second starts with a blank
line.

**Right answer.** Either the line is ignored as blank, so that Amira gets variant 1 and Ben variant 2,
or it's refused as `line 2` with exit code 2. A name needs at least one character (the ticket in
18e9a25), and NOTES.md says that a character in a name is one that a person sees.

**What it did.** It exited 0 with no warning, and made three sheets. The second has no name, nor has
its row of the marking list. That row took variant 2, so Amira and Ben, who sit side by side, both got
variant 1, with the answers `D E B C A F`, and can copy every one. With such a line, a list of exactly
40 pupils is refused as having more than 40. A zero-width space followed by `: hard` is accepted too,
though `: hard` is refused.

### For the owner to decide
Each of these keeps to the rules as they're written.
- **The key can number a fence that can hardly be seen.** With `--seed 561 --spots 4 --variant 2`,
  view 3 lists the picket fence as number 3, though the church tower and the rail fence cover over
  nine tenths of its width. Only buildings count towards the two thirds that make it "obscured". It
  was in 2 of 2,000 medium sheets, and no reason used it. Should a nearer fence count too?
- **A marking list doesn't say whether it's for `--spare`.** `--seed 21 --variant 2 --answers` gives
  `D C E A B F`, and with `--spare` it gives `C E B F A`, both under `seed 21`. A teacher who makes the
  list again and forgets the option has only the extra letter to warn them, and would mark five right
  answers wrong. This goes with the first open question in NOTES.md.
- **With a spare, guessing in order can nearly win.** `--seed 670 --level hard --spare` has the answers
  `A B C D F`, so A B C D E gets four of five. The ticket accepts this for variant 1.
- **Printed output can land in the class list.** `--class class.txt >> class.txt` adds the sheets to
  the list and exits 0, as does `--answers` with its rows. Only `--sheet` and `--key` are checked.

### What was tried
- **36,000 sheets and keys** (2,000 easy, 2,000 medium and 32,000 hard), across every number of spots
  and variant, with a spare and without. A new reader solved each from its SVG, and checked the key's
  letters, spare, lists and reasons, and the twins. The slowest took 2.6 s.
- **150 classes of 40,** each with a spare and without. Names, sheets, keys and both marking lists
  agreed. A level had the same pictures, copying got none right, and variant 1 lost only its last view.
  Without `--spare`, every byte matched a build of 19a61b0.
- **The gaps that are named.** In 40,000 hard seeds, at four spots and at six, no landmark was nearly
  out of sight between buildings, and at four the spare was never the only twin of every view. On 1,500
  medium maps, every name was nearest to its own landmark.
- **Class lists** with markup, right-to-left scripts, emoji, invisible characters, UTF-16, bare CRs
  and two million lines. Also the largest and smallest seeds, and options that clash.
- **Files:** one file by two names, the list on standard input, missing folders, and full or closed
  output.
- A sheet, some keys and a marking list were looked at in Chromium.

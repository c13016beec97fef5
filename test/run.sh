#!/bin/sh
# Runs the built program, $PROGRAM, on the largest sheet of each level.
set -eu

for level in easy medium hard; do
  "$PROGRAM" --seed 1 --level $level --spots 6 --sheet sheet.svg --key key.svg
  test "$(grep -c 'class="spot"' sheet.svg)" = 6
  test "$(grep -c 'class="view"' sheet.svg)" = 6
  test "$(grep -c 'View [1-6] is from [A-F]' key.svg)" = 6

  "$PROGRAM" --seed 1 --level $level --spots 6 --key again.svg > printed.svg
  cmp printed.svg sheet.svg
  cmp again.svg key.svg
done

# This is the largest class, with every variant of every level.
for seat in 0 1 2 3 4 5 6 7 8 9; do
  for level in easy medium hard hard; do echo "Anne-Marie Chateau-Lefevre no$seat: $level"; done
done > class.txt

"$PROGRAM" --seed 1 --class class.txt --variants 4 --sheet sheets.html --key key.html --answers > list
test "$(grep -c '^<svg xmlns' sheets.html)" = 40
test "$(grep -c '^<svg xmlns' key.html)" = 13
test "$(grep -c 'class="pupil"' key.html)" = 40
test "$(grep -c '[A-F] [A-F] [A-F] [A-F] [A-F] [A-F]$' list)" = 40

# With a spare, each of those pages has all six spots, and five views.
"$PROGRAM" --seed 1 --class class.txt --variants 4 --spare --sheet sheets.html --key key.html --answers > list
test "$(grep -c 'class="spot"' sheets.html)" = 240
test "$(grep -c 'class="view"' sheets.html)" = 200
test "$(grep -c 'class="card"' key.html)" = 60
test "$(grep -c 'spare: [A-F]<' key.html)" = 12
test "$(cut -f 4 list | grep -c '^[A-F] [A-F] [A-F] [A-F] [A-F]$')" = 40

#!/bin/sh
# Runs the built program, $PROGRAM, on the largest sheet of each level.
set -eu

for level in easy medium hard; do
  "$PROGRAM" --seed 1 --level $level --spots 6 --sheet sheet.svg --key key.svg
  test "$(grep -c 'class="spot"' sheet.svg)" = 6
  test "$(grep -c 'class="view"' sheet.svg)" = 6
  test "$(grep -c 'View [1-6] is from [A-F]' key.svg)" = 6

  "$PROGRAM" --seed 1 --level $level --spots 6 --key again.svg > printed.svg
  cmp printed.svg sheet.svg
  cmp again.svg key.svg
done

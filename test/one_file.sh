#!/bin/sh
# Sends the sheet and the key to one file, which a simulated machine can't do by a redirection.
set -eu

"$PROGRAM" --seed 5 > sheet.svg

code=0
"$PROGRAM" --seed 5 --key page.svg > page.svg || code=$?
cmp page.svg sheet.svg
test $code = 2

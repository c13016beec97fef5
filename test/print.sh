#!/bin/sh
# Has a real browser print a class's files, and counts the pieces of paper.
set -eu

count_pieces() {
  rm -f out.pdf
  timeout 60 chromium --headless --no-sandbox --disable-gpu --disable-background-networking \
    --user-data-dir="$PWD/profile" --print-to-pdf=out.pdf "$1" > /dev/null 2>&1
  grep -a -c '/Type /Page$' out.pdf
}

echo '<p>Hello' > plain.html
if [ "$(count_pieces plain.html)" != 1 ]; then
  echo "Chromium can't print here" > "$SKIP_FILE"
  exit 0
fi

printf 'Amira: easy\nBen\nCara\nDev\n' > class.txt
"$PROGRAM" --seed 3 --class class.txt --sheet sheets.html --key key.html

# There are four pupils, and a marking list with three keys. The added rule stands in for the
# choices in the print dialog.
for paper in 'size: A4' 'size: letter' 'size: letter; margin: 20mm'; do
  for file in sheets.html key.html; do
    echo "trying $file with $paper"
    sed "s|</style>|@page { $paper }</style>|" $file > paper.html
    test "$(count_pieces paper.html)" = 4
  done
done

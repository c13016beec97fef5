#!/bin/sh
# Has a real browser set a class's names, and measures where it puts their letters. Some invisible
# characters, such as the Hangul fillers, are given room unless the page prevents it.
set -eu

browse() {
  timeout 60 chromium --headless --no-sandbox --disable-gpu --disable-background-networking \
    --user-data-dir="$PWD/profile" --dump-dom "$1" 2> /dev/null
}

echo '<p>Hello' > plain.html
if ! browse plain.html | grep -q Hello; then
  echo "Chromium can't run here" > "$SKIP_FILE"
  exit 0
fi

# These are U+00AD, U+200B, U+200D, U+200E, U+FE0F, U+FEFF and the four Hangul fillers.
echo Ben > class.txt
for mark in '\302\255' '\342\200\213' '\342\200\215' '\342\200\216' '\357\270\217' '\357\273\277' \
  '\341\205\237' '\341\205\240' '\343\205\244' '\357\276\240'; do
  printf "${mark}B${mark}en$mark\n$mark      Ben      $mark\n"
done >> class.txt

"$PROGRAM" --seed 3 --spots 3 --class class.txt --sheet sheets.html --key key.html

# Every name has to begin and end where the plain one does, to a tenth of a millimeter.
for file in sheets.html key.html; do
  echo "trying $file"
  cat >> $file <<'END'
<script>
const ends = [...document.querySelectorAll('.name')].map(name => [
  name.getStartPositionOfChar(name.textContent.indexOf('B')).x,
  name.getEndPositionOfChar(name.textContent.indexOf('n')).x,
])
const alike = ends.filter(own => own.every((x, i) => Math.abs(x - ends[0][i]) < 0.1))
document.body.textContent = `${alike.length} of ${ends.length} are alike`
</script>
END
  browse $file | grep 'are alike' | tee result
  grep -q '>21 of 21 are alike' result
done

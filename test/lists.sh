#!/bin/sh
# Sends the marking list to a page's file, and a page to the class list's, by links and streams that
# a simulated machine doesn't have. Neither may land there.
#
# A sheet and a key that are sent to one file are left to delivered.sh.
set -eu

"$PROGRAM" --seed 5 --key key.svg > sheet.svg
ln -s page.svg link.svg

run() {
  code=0
  "$PROGRAM" --seed 5 "$@" 2> message || code=$?
  echo $code > code
}

# The marking list doesn't land in a page's file. Both pages are still saved.
expect_no_list() {
  echo "trying $2"
  rm -f page.svg other.svg
  eval "run --answers $2"
  cmp page.svg "$1.svg"
  test -s other.svg
  test "$(cat code)" = 2
  grep -q "marking list and the $1" message
}

for page in page.svg ./page.svg link.svg /dev/stdout; do
  for redirect in '>' '>>'; do
    expect_no_list sheet "--sheet $page --key other.svg $redirect page.svg"
    expect_no_list key "--key $page --sheet other.svg $redirect page.svg"
  done
done

expect_no_list sheet "--sheet /dev/stdout --key other.svg | cat > page.svg"
expect_no_list key "--key /dev/stdout --sheet other.svg | cat > page.svg"

"$PROGRAM" --seed 5 --answers --sheet page.svg --key other.svg > list.txt
cmp page.svg sheet.svg
test "$(head -n 1 list.txt)" = 'seed 5'

# No page lands in the class list, by any name.
echo Amira > class.txt
ln -s class.txt soft.txt
ln class.txt hard.txt
for page in --sheet --key; do
  for file in soft.txt hard.txt '/dev/stdout >> class.txt'; do
    echo "trying $page $file"
    eval "run --class class.txt $page $file"
    test "$(cat code)" = 2
    test "$(cat class.txt)" = Amira
  done
done

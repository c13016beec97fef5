#!/bin/sh
# Sends the sheet and the key to every pair of places, by name and by stream, which a simulated
# machine can't do. A run exits with 0 just when the two end up in different files, and each page is
# then whole and where it was sent. Otherwise the file keeps the sheet.
#
# The marking list and the class list's own file are left to lists.sh.
set -eu

echo Amira > class.txt
ln -s plain plain_link
ln -s out out_link
echo 'standing: the key and the sheet have one file, so only the sheet was saved' > clash

# Each place is a name for the option, and the file that it leads to.
places='plain:plain ./plain:plain plain_link:plain
  out:out ./out:out out_link:out /dev/stdout:out /dev/fd/1:out
  err:err /dev/stderr:err
  extra:extra /dev/fd/3:extra'

# The exit code goes in a file, so that it gets out of a pipeline.
run() {
  code=0
  "$PROGRAM" $options "$@" || code=$?
  echo $code > code
}

try() {
  echo "trying $options $1"
  rm -f plain out err extra
  eval "run $1"
}

expect_both_pages() {
  test "$(cat code)" = 0
  cmp "$1" right_sheet
  cmp "$2" right_key
}

expect_only_the_sheet() {
  test "$(cat code)" = 2
  cmp "$1" right_sheet
  cmp err clash
}

try_pair() {
  sheet_option="--sheet ${sheet%:*}"
  if [ "$sheet" = printed:out ]; then sheet_option=; fi
  try "$sheet_option --key ${key%:*} $redirect out 2$redirect err 3$redirect extra"

  if [ "${sheet#*:}" != "${key#*:}" ]; then
    expect_both_pages "${sheet#*:}" "${key#*:}"
  elif [ "$sheet" = /dev/stderr:err ]; then
    # The message follows the sheet down the same stream.
    test "$(cat code)" = 2
    cat right_sheet clash | cmp - err
  elif [ "$sheet" = err:err ]; then
    # The sheet has replaced the file that the message goes to.
    test "$(cat code)" = 2
    cmp err right_sheet
  elif [ "$sheet $key" = 'extra:extra /dev/fd/3:extra' ]; then
    # The sheet has replaced the descriptor's file, so the key can't be written.
    test "$(cat code)" = 1
    cmp extra right_sheet
    grep -q '^standing: "/dev/fd/3": ' err
  else
    expect_only_the_sheet "${sheet#*:}"
  fi
}

for options in '--seed 5' '--seed 5 --spots 3' '--seed 5 --spots 3 --class class.txt'; do
  "$PROGRAM" $options --sheet right_sheet --key right_key
  for sheet in printed:out $places; do
    for key in $places; do
      for redirect in '>' '>>'; do try_pair; done
    done
  done

  # A pipe can take either page, but not both.
  try '--key plain | cat > out'
  expect_both_pages out plain
  try '--sheet plain --key /dev/stdout | cat > out'
  expect_both_pages plain out
  for sheet_option in '--sheet /dev/stdout' ''; do
    try "$sheet_option --key /dev/stdout 2> err | cat > out"
    expect_only_the_sheet out
  done
done

# Two hard links to one old file are two places, since each page is saved as a new file.
echo old > plain
ln plain twin
run --sheet plain --key twin
expect_both_pages plain twin

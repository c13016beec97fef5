#!/bin/sh
# Sends the sheet and the key to every pair of places, by name and by stream. A run exits with 0 just
# when the two end up in different files, and each page is then whole and where it was sent.
set -eu

echo Amira > class.txt
ln -s out link

# Each place is a name for the option, and the file that it leads to.
places='plain:plain out:out link:out /dev/stdout:out /dev/fd/1:out err:err /dev/stderr:err
  extra:extra /dev/fd/3:extra'

try_pair() {
  echo "trying $options --sheet $sheet --key $key with $redirect"
  rm -f plain out err extra
  sheet_option="--sheet ${sheet%:*}"
  if [ "$sheet" = printed:out ]; then sheet_option=; fi

  code=0
  eval '"$PROGRAM"' "$options $sheet_option --key ${key%:*}" \
    "$redirect out 2$redirect err 3$redirect extra" || code=$?

  if [ "${sheet#*:}" = "${key#*:}" ]; then
    # The sheet is kept, though a message may follow it.
    test $code != 0
    head -c "$(wc -c < right_sheet)" "${sheet#*:}" | cmp - right_sheet
  else
    test $code = 0
    cmp "${sheet#*:}" right_sheet
    cmp "${key#*:}" right_key
  fi
}

for options in '--seed 5 --spots 3' '--seed 5 --spots 3 --class class.txt'; do
  "$PROGRAM" $options --sheet right_sheet --key right_key
  for sheet in printed:out $places; do
    for key in $places; do
      for redirect in '>' '>>'; do try_pair; done
    done
  done
done

# Two hard links to one old file are two places, since each page is saved as a new file.
echo old > plain
ln plain twin
"$PROGRAM" $options --sheet plain --key twin
cmp plain right_sheet
cmp twin right_key

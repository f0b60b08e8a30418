#!/bin/sh
# The output never replaces the file that it's read from, however that's given and whatever it's
# called. A fake machine can't redirect its input.
set -eu
printf 'test,idea,subject,recipients,clicks\nMay,control,A,100,3\nMay,Q,B,100,6\n' > plain.csv
{ echo 'Exported on 7 January'; cat plain.csv; } > titled.csv
: > in.csv
ln in.csv hard.csv
ln -s in.csv soft.csv

# Each of these gives in.csv to the program, and passes on its own arguments.
named() { "$PROGRAM" in.csv "$@"; }
linked() { "$PROGRAM" soft.csv "$@"; }
redirected() { "$PROGRAM" - "$@" < in.csv; }
redirected_link() { "$PROGRAM" - "$@" < soft.csv; }
writable() { "$PROGRAM" - "$@" <> in.csv; }
device() { "$PROGRAM" /dev/stdin "$@" < in.csv; }
descriptor() { "$PROGRAM" /dev/fd/3 "$@" 3<> in.csv; }
after_title() { { read -r title; "$PROGRAM" - "$@"; } < in.csv; }
writable_after_title() { { read -r title; "$PROGRAM" - "$@"; } <> in.csv; }

check() {
  way=$1 original=$2
  for output in chart table; do
    echo "$way, $output"
    if [ "$output" = table ]; then set -- --csv; else set --; fi
    cp "$original" in.csv
    for name in in.csv ./in.csv "$PWD/in.csv" hard.csv soft.csv; do
      status=0
      "$way" "$@" -o "$name" 2> error.txt || status=$?
      cmp "$original" "$name"
      test "$status" = 1
      grep -q "the $output would overwrite the file that it's made from" error.txt
    done

    # Any other file is made or replaced, from the unread rows, even if it's a copy of the input.
    "$PROGRAM" plain.csv "$@" > expected
    rm -f new
    cp in.csv copy.csv
    for name in new copy.csv; do
      "$way" "$@" -o "$name"
      cmp expected "$name"
    done
    cmp "$original" in.csv
  done
}

for way in named linked redirected redirected_link writable device descriptor; do
  check "$way" plain.csv
done
check after_title titled.csv
check writable_after_title titled.csv

# A pipe hides its source.
cp plain.csv in.csv
cat in.csv | "$PROGRAM" - --csv -o in.csv
"$PROGRAM" plain.csv --csv | cmp - in.csv

# A device that's both read and written, as a terminal is, has nothing to lose.
"$PROGRAM" - -o /dev/null < /dev/null 2>&1 | grep -q "there's no test column"

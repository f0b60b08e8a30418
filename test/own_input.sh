#!/bin/sh
# The chart never replaces the file that it's read from. A fake machine can't redirect its input.
set -eu
printf 'test,idea,subject,recipients,clicks\nMay,control,A,100,3\nMay,Q,B,100,6\n' > original.csv
cp original.csv in.csv

status=0
"$PROGRAM" - -o in.csv < in.csv 2> error.txt || status=$?
cmp original.csv in.csv
test "$status" = 1
grep -q "would overwrite the file that it's made from" error.txt

# Nor does the table.
status=0
"$PROGRAM" - --csv -o in.csv < in.csv 2> error.txt || status=$?
cmp original.csv in.csv
test "$status" = 1
grep -q "the table would overwrite" error.txt

# Any other file is replaced, by the chart that the named input gives.
echo old > chart.svg
"$PROGRAM" - -o chart.svg < in.csv
"$PROGRAM" in.csv | cmp - chart.svg

# An export isn't replaced once a script has read its title off, or when it's open for writing too.
{ echo 'Exported on 7 January'; cat original.csv; } > titled.csv
cp titled.csv in.csv
status=0
{ read -r title; "$PROGRAM" - --csv -o in.csv; } < in.csv 2> error.txt || status=$?
cmp titled.csv in.csv
test "$status" = 1

cp original.csv in.csv
status=0
"$PROGRAM" - -o in.csv <> in.csv 2> error.txt || status=$?
cmp original.csv in.csv
test "$status" = 1

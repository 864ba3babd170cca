#!/bin/sh
# Runs each command that README.md shows after a $, which has to print what's shown below it.
set -eu
top=$(cd "$(dirname "$0")/.." && pwd)
cp -R "$top/examples" .

awk '
  /^    \$ out\/lostwrite / { count++; print $3 > (count ".operand"); shown = count ".shown"; printf "" > shown; next }
  /^[^ ]/ { shown = "" }
  shown != "" && /^    / { print substr($0, 5) > shown }
' "$top/README.md"

for example in *.operand; do
  operand=$(cat "$example")
  shown=${example%.operand}.shown
  expected_code=0
  if [ -s "$shown" ]; then expected_code=1; fi

  code=0
  "$PROGRAM" "$operand" > report || code=$?
  [ "$code" = "$expected_code" ] || { echo "$operand: exit code $code"; exit 1; }
  diff -B "$shown" report || { echo "$operand: README.md shows another report"; exit 1; }
done

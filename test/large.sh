#!/bin/sh
# Runs the built program on a lot of real code, and on very long functions and chains of calls. The
# awk programs in large/ write those, and each says what it's for.
set -eu
generators=$(cd "$(dirname "$0")/large" && pwd)

fail() {
  echo "$name: $1"
  exit 1
}

# search PATH...: every package has to be checked. It sets $code, and leaves the report in a file.
search() {
  code=0
  "$PROGRAM" "$@" > report 2> errors || code=$?
  [ "$code" -le 1 ] && [ ! -s errors ] || fail "exit code $code: $(cat errors)"
}

# search_generated NAME SIZE: searches what large/NAME.awk writes, which has to lose a write.
search_generated() {
  name=$1
  awk -v size="$2" -f "$generators/$name.awk" > "$name.go"
  search "$name.go"
  [ "$code" = 1 ] || fail "nothing was reported"
}

# expect_lines COUNT PATTERN: that many lines of the latest report have to match.
expect_lines() {
  count=$(grep -c "$2" report || true)
  [ "$count" = "$1" ] || fail "expected $1 lines to match '$2', but $count do"
}

# What's found in Go's own source depends on its version.
name="Go's source"
source=$(go env GOROOT)/src
search "$source/cmd" "$source/net" "$source/reflect" "$source/runtime"

search_generated long_functions 5000
expect_lines 10001 ': lost write to '

search_generated handovers 5000
expect_lines 5000 ': lost write to t.A$'
expect_lines 5000 'is handed the change'
expect_lines 1000 'in the call to t.Try'

search_generated stores 5000
expect_lines 5000 'after the change: m\[k\] = t$'
expect_lines 1000 'store t back where it came from'

search_generated overwrites 1000
expect_lines 1000 'back where it came from, after the change$'
expect_lines 1000 'may have been changed or removed by then'
expect_lines 1000 'also pass a pointer to the original'

search_generated markers 1000
expect_lines 1000 ': lost write to t.A$'
expect_lines 1000 't is a copy of m\[1\]$'
expect_lines 1 'in the call to t.Try'

search_generated pointers 1000
expect_lines 1000 'finish with t before'
expect_lines 1 'repair: loop by index'
expect_lines 1000 'but all rounds share t'

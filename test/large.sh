#!/bin/sh
# Runs the built program on a lot of real code, and on very long functions and chains of calls.
set -eu

expect_exit() {
  expected_code=$1
  shift
  code=0
  "$@" > out 2> err || code=$?
  [ "$code" = "$expected_code" ] || { echo "$*: exit code $code: $(cat err)"; exit 1; }
}

# What's found in Go's own source depends on its version, but every package has to be checked.
source=$(go env GOROOT)/src
"$PROGRAM" "$source/cmd" "$source/net" "$source/reflect" "$source/runtime" > out 2> err || test $? = 1
test ! -s err

size=5000
awk -v size=$size 'BEGIN {
  print "package large\ntype T struct{ A, B int }"
  print "func oneCopy(t T) {\nfor {"
  for (i = 0; i < size; i++) print "if t.B > " i " { t.A++ }"
  print "}\n}\nfunc manyCopies(all []T) {"
  for (i = 0; i < size; i++) print "for _, t := range all { t.A++ }"
  print "}\nfunc (t *T) m0() { t.A++ }"
  for (i = 1; i <= size; i++) print "func (t *T) m" i "() { t.m" i - 1 "(); t.m" i - 1 "() }"
  print "func longChain(t T) { t.m" size "() }"
}' > large.go
expect_exit 1 "$PROGRAM" large.go
test "$(grep -c ': lost write to ' out)" = $((2 * size + 1))

# Many changes are handed to many calls, and down a long chain. In `mixed`, only some copies are elements.
awk -v size=$size 'BEGIN {
  print "package large\ntype T struct{ A, B int }\nfunc (t *T) Try() bool { t.A = 1; return true }"
  print "func (t T) m0() int { return t.B }"
  for (i = 1; i <= size; i++) print "func (t T) m" i "() int { return t.m" i - 1 "() + t.m" i - 1 "() }"
  print "func handed(t T) {\nt.B++"
  for (i = 0; i < size; i++) print "t.A = " i "; t.m" size "()"
  print "}\nfunc mixed(all []T, p *T) {\nvar t T"
  for (i = 0; i < size / 5; i++) print "t = all[0]; println(t.Try()); t = *p; println(t.Try())"
  print "}"
}' > calls.go
expect_exit 1 "$PROGRAM" calls.go
test "$(grep -c ': lost write to t.A$' out)" = $size
test "$(grep -c 'is handed the change' out)" = $size
test "$(grep -c 'in the call to t.Try' out)" = $((size / 5))

# One variable is reused for many copies. Each store is safe, unless an earlier copy may still be there.
awk -v size=$size 'BEGIN {
  print "package large\ntype T struct{ A, B int }"
  print "func inTurn(m map[int]T, k int) {\nvar t T"
  for (i = 0; i < size; i++) print "k++; t = m[k]; t.A++"
  print "}\nfunc perhaps(m map[int]T, k int) {\nvar t T"
  for (i = 0; i < size / 5; i++) print "if k > " i " { t = m[k] }; t.A = 1"
  print "}"
}' > stores.go
expect_exit 1 "$PROGRAM" stores.go
test "$(grep -c 'after the change: m\[k\] = t$' out)" = $size
test "$(grep -c 'store t back where it came from' out)" = $((size / 5))

# Each of those copies is overwritten only at the end, and each loop's slice is cut from the last one's.
awk -v size=$((size / 5)) 'BEGIN {
  print "package large\ntype T struct{ A int }\nfunc (t *T) Set() { t.A = 1 }"
  print "func atOnce(m map[int]T, k int) {\nvar t T"
  for (i = 0; i < size; i++) print "if k > " i " { t = m[k] }; t.A = 1"
  print "m[0] = T{}\n}\nfunc putOff(m map[int]T, k int) {\nvar t T"
  for (i = 0; i < size; i++) print "if k > " i " { t = m[k] }; defer t.Set()"
  print "m[0] = T{}\n}\nfunc sliced(pair [2]T) {\ns := pair[:]"
  for (i = 0; i < size; i++) print "s = s[:]; for _, t := range s { t.A++ }"
  print "}"
}' > overwrites.go
expect_exit 1 "$PROGRAM" overwrites.go
test "$(grep -c 'back where it came from, after the change$' out)" = $((size / 5))
test "$(grep -c 'may have been changed or removed by then' out)" = $((size / 5))
test "$(grep -c 'also pass a pointer to the original' out)" = $((size / 5))

# Every other copy is marked, and a call ends a deep condition that keeps reading what it changes.
awk -v size=$((size / 5)) 'BEGIN {
  print "package large\ntype T struct{ A int }\nfunc (t *T) Try() bool { t.A = 1; return true }"
  print "func inTurn(m map[int]T) {\nvar t T"
  for (i = 0; i < size; i++) print "t = m[0] //lostwrite:scratch\nt.A++\nt = m[1]\nt.A++"
  print "}\nfunc nested(all []T) bool {\nt := all[0]\nreturn t.A > 0 &&"
  for (i = 0; i < size; i++) { print "(t.A > " i " ||"; closing = closing ")" }
  print "t.Try()" closing "\n}"
}' > markers.go
expect_exit 1 "$PROGRAM" markers.go
test "$(grep -c ': lost write to t.A$' out)" = $((size / 5))
test "$(grep -c 't is a copy of m\[1\]$' out)" = $((size / 5))
test "$(grep -c 'in the call to t.Try' out)" = 1

# Many copies are taken from one that many closures use, and many lost writes may be other trucks.
awk -v size=$((size / 5)) 'BEGIN {
  print "package large\ntype W struct{ A int }\ntype T struct{ W W; B int }"
  print "func usedLate(all []T, use func(func())) {\nt := all[0]"
  for (i = 0; i < size; i++) print "{ w := t.W; w.A++ }; use(func() { println(t.B) })"
  print "all[0] = T{}\n}\nfunc substituted(all []T, k int) {\nfor _, t := range all {"
  for (i = 0; i < size; i++) print "if k == " i " { t = all[k]; continue }"
  print "}\n}\nfunc shared(m map[int]T, use func(func())) {\nvar k int\nvar t T\nfor k, t = range m {"
  for (i = 0; i < size; i++) print "{ u := t; u.B = k; use(func() { println(u.W.A) }) }"
  print "}\n}"
}' > pointers.go
expect_exit 1 "$PROGRAM" pointers.go
test "$(grep -c 'finish with t before' out)" = $((size / 5))
test "$(grep -c 'repair: loop by index' out)" = 1
test "$(grep -c 'but all rounds share t' out)" = $((size / 5))

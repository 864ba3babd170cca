#!/bin/sh
# GOOS chooses which files are checked, as it does for the go command.
set -eu
printf 'package a\ntype T struct{ n int }\n' > a.go
printf 'package a\nfunc (t T) f() { t.n++ }\n' > a_plan9.go
"$PROGRAM"
GOOS=plan9 "$PROGRAM" | grep -q '^a_plan9.go:2:18: lost write to t.n$'

#!/bin/sh
# Checks the finder against Go itself, on random programs. Whatever it calls lost is overwritten with
# garbage straight after the write, and the program has to print what it did before.
set -eu
helper=$(cd "$(dirname "$0")/poison" && pwd)
go build -o helper "$helper/main.go"

for seed in ${SEEDS:-1 2 3}; do
  mkdir -p plain poisoned
  cp "$helper/runtime.go.txt" plain/runtime.go
  cp "$helper/runtime.go.txt" poisoned/runtime.go
  ./helper generate "$seed" > plain/random.go

  code=0
  "$PROGRAM" plain > report || code=$?
  test "$code" = 1
  # A finder that reported nothing would pass the comparison.
  test "$(grep -c ': lost write to ' report)" -ge 200
  test "$(grep -c 'is handed the change' report)" -ge 20
  test "$(grep -c 'in the call to .*withResult' report)" -ge 20
  ./helper poison plain/random.go report > poisoned/random.go

  for version in plain poisoned; do
    go run -gcflags='-N -l' "$version/runtime.go" "$version/random.go" > "$version.out"
  done
  diff plain.out poisoned.out || { echo "seed $seed: a write that was called lost is read"; exit 1; }

  # With every copy marked, the same program is clean.
  sed 's|$| //lostwrite:scratch|' plain/random.go > marked.go
  mv marked.go plain/random.go
  "$PROGRAM" plain > report
  test ! -s report
done

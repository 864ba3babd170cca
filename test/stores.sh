#!/bin/sh
# Checks the stores that are spelled out against Go itself, on random programs. Each is put straight
# after its write. It has to compile, and to land on the very truck that was copied, which has to be
# there still, and unchanged. A pointer that comes with no reminder has to reach that truck too.
set -eu
helper=$(cd "$(dirname "$0")/stores" && pwd)
go build -o helper "$helper/main.go"

for seed in ${SEEDS:-1 2}; do
  mkdir -p fleet
  cd fleet
  # Before Go 1.22, the rounds of a loop share its variables.
  printf 'module fleet\n\ngo 1.%s\n' $((21 + seed % 2)) > go.mod
  cp "$helper/runtime.go.txt" runtime.go
  ../helper generate "$seed" > random.go

  code=0
  "$PROGRAM" > report || code=$?
  test "$code" = 1
  # Advice that never spelled out a store would pass the rest.
  test "$(grep -c 'store it back after the change: ' report)" -ge 200
  ../helper repair random.go report > repaired
  mv repaired random.go
  test "$(grep -c checkPointer random.go)" -ge 100
  go run -gcflags='-N -l' . || { echo "seed $seed: a store or a pointer isn't safe"; exit 1; }
  cd ..
done

#!/bin/sh
# Checks the repairs against Go itself, on random programs. Once they're made as printed, a program
# has to compile, see what it did before and leave the same trucks, and each lost write has to arrive
# in its original.
set -eu
helper=$(cd "$(dirname "$0")/repairs" && pwd)
go build -o helper "$helper/main.go" "$helper/generate.go"
mkdir -p fleet
cd fleet
cp "$helper/runtime.go.txt" runtime.go

for seed in ${SEEDS:-1 2}; do
  # Before Go 1.22, the rounds of a loop share its variables.
  printf 'module fleet\n\ngo 1.%s\n' $((21 + seed % 2)) > go.mod
  ../helper generate "$seed" > random.go
  go run -gcflags='-N -l' . lost > before

  code=0
  "$PROGRAM" random.go > report || code=$?
  test "$code" = 1
  test "$(grep -c ': lost write to ' report)" = "$(wc -l < before)"
  # Vaguer advice would pass the rest.
  for words in 'repair: point at' 'also point at' 'repair: loop by index' 'also loop by index' \
    'keep .* in a variable' 'drop this copy' 'also store it back' 'also use a pointer receiver' \
    'also pass a pointer' 'is handed the change' 'in the call to .*Tried' \
    'but assigning to' 'but all rounds share'; do
    test "$(grep -c "$words" report)" -ge 20 || { echo "seed $seed: too few say '$words'"; exit 1; }
  done

  ../helper repair random.go report > repaired
  mv repaired random.go
  go run -gcflags='-N -l' . arrived > after || { echo "seed $seed: a repair doesn't work"; exit 1; }
  diff before after || { echo "seed $seed: a repair changes what the program sees"; exit 1; }
done

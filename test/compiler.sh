#!/bin/sh
# The lines that a pointer receiver is said to break are those that Go's compiler then rejects.
set -eu
testdata=$(cd "$(dirname "$0")/../testdata" && pwd)
mkdir fleet  # Go ignores a go.mod at the top of the temporary folder.
cd fleet
cp "$testdata/fleet.go" "$testdata/interfaces.go" .
printf 'module fleet\n\ngo 1.23\n' > go.mod
go build .

code=0
"$PROGRAM" > report || code=$?
test "$code" = 1
sed -n 's/^    interfaces\.go:\([0-9]*\):.*/\1/p' report | sort -nu > predicted
test -s predicted

sed -e 's/(t Truck) Drive/(t *Truck) Drive/' -e 's/(b Bike) Ride/(b *Bike) Ride/' \
  "$testdata/interfaces.go" > interfaces.go
if go build -gcflags=-e . 2> errors; then exit 1; fi
sed -n 's/^\.\/interfaces\.go:\([0-9]*\):.*/\1/p' errors | sort -nu > rejected
diff predicted rejected

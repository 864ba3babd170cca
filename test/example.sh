#!/bin/sh
# Runs the built program on the example, makes the repairs that it gives, and runs the simulation.
set -eu
cp -R "$(dirname "$0")/../examples/trucks" .
cd trucks
test "$(go run .)" = '{Mack 100 [{0} {0} {0} {0}] map[depot:1]}'

cat > expected <<'END'
main.go:18:2: lost write to t.Fuel
  main.go:17:7: t is a copy of the Truck that Drive is called on
  repair: use a pointer receiver: func (t *Truck) Drive
  that would break:
    main.go:31:21: fleet[0], of type Truck, is assigned to Vehicle

main.go:34:3: lost write to truck.Tires[_].Wear in the call to truck.WearTires
  main.go:33:9: truck is a copy of an element of fleet
  repair: loop by index, and point at each element: for i := range fleet { truck := &fleet[i]
END
code=0
"$PROGRAM" > report || code=$?
test "$code" = 1
diff expected report

sed -e 's/func (t Truck) Drive/func (t *Truck) Drive/' \
  -e 's/Vehicle = fleet/Vehicle = \&fleet/' \
  -e 's/for _, truck := range fleet {/for i := range fleet { truck := \&fleet[i]/' main.go > repaired
mv repaired main.go
"$PROGRAM" > report
test ! -s report
test "$(go run .)" = '{Mack 90 [{1} {1} {1} {1}] map[depot:1]}'

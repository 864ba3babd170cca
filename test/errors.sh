#!/bin/sh
# The packages that are said not to be checked are those that Go's compiler rejects. Each has one
# kind of statement with one kind of value, and uses all of its variables.
set -eu
mkdir fleet  # Go ignores a go.mod at the top of the temporary folder.
cd fleet
printf 'module fleet\n\ngo 1.23\n' > go.mod

count=0
while read -r statement; do
  for value in all '&all' 'all[0]' list 'list()' byID arriving 3 nil '"an invalid type"'; do
    count=$((count + 1))
    mkdir "p$count"
    cat > "p$count/a.go" <<END
package fleet
type Truck struct{ Fuel int }
func same[T comparable](T) {}
func f(all []Truck, list func() []Truck, byID map[int]Truck, arriving chan Truck) {
	${statement%%@*}$value${statement#*@}
}
END
  done
done <<'END'
for range @ {}
for t := range @ { _ = t }
for _, t := range @ { t.Fuel-- }
for ; ; t := @ { _ = t }
t := (@)[0]; t.Fuel--
t := all[0]; t := @; t.Fuel--
t := byID[@]; t.Fuel--
var t Truck = @; t.Fuel--
var t comparable = @; _ = t
same(@)
switch _ := any(@).(type) {}
goto end; t := @; _ = t; end:
end: _ = @; end: goto end
END

if go build ./... 2> errors; then exit 1; fi
sed -n 's/^\(p[0-9]*\)\/a\.go:.*/\1/p' errors | sort -u > rejected
test "$(wc -l < rejected)" -le $((count - 20))

code=0
"$PROGRAM" > report 2> troubles || code=$?
test "$code" = 2
sed -n 's/^\(p[0-9]*\)\/a\.go:.*: not checked: .*/\1/p' troubles | sort -u > unchecked
diff rejected unchecked

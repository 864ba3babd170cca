#!/bin/sh
# An import has to mean what it means to the go command, in each mix of a nested module, a replacement,
# a go.work and a vendor folder. Only the nested module's own folder ignores the write to Fuel.
set -eu
top=$PWD
export GOPROXY="file://$top/proxy" GOMODCACHE="$top/cache" GOSUMDB=off GOFLAGS=-modcacherw

# write_api FOLDER MODULE NAME FIELD. The name is a constant that only this source has.
write_api() {
  mkdir -p "$1/wire"
  printf 'module %s\n' "$2" > "$1/go.mod"
  printf 'package wire\nconst %s = 1\ntype Truck struct{ ID, Fuel int }\n' "$3" > "$1/wire/wire.go"
  printf 'func Send(t Truck) { println(t.%s) }\n' "$4" >> "$1/wire/wire.go"
}

write_app() {
  printf 'package app\nimport "%s/wire"\nvar _ = wire.%s\n' "$api" "$1" > app.go
  echo 'func f(t wire.Truck) { t.Fuel = 0; wire.Send(t) }' >> app.go
}

cat > zip.go <<'END'
package main
import ("archive/zip"; "os")
func main() {
	archive := zip.NewWriter(os.Stdout)
	for _, name := range os.Args[1:] {
		contents, _ := os.ReadFile(name)
		file, _ := archive.Create(name)
		file.Write(contents)
	}
	archive.Close()
}
END
go build -o zip zip.go

# The module is nested in the user's own, or in one that's replaced by a folder.
for api in ex.test/app/api ex.test/lib/api; do
  mkdir -p "proxy/$api/@v"
  for minor in 0 1; do
    version=v1.$minor.0
    source=$api@$version
    write_api "$source" "$api" "Downloaded$minor" Fuel
    ./zip "$source/go.mod" "$source/wire/wire.go" > "proxy/$api/@v/$version.zip"
    cp "$source/go.mod" "proxy/$api/@v/$version.mod"
    echo "{\"Version\": \"$version\"}" > "proxy/$api/@v/$version.info"
  done
done

count=0
check() {
  # The go command refuses some mixes, such as a vendor folder that doesn't match its go.mod.
  picked=$(go list -f '{{.Dir}}' "$api/wire" 2> /dev/null) && test -n "$picked" || return 0
  name=$(sed -n 's/^const \(.*\) = 1/\1/p' "$picked/wire.go")
  write_app "$name"
  code=0
  "$PROGRAM" app.go > "$top/out" 2>&1 || code=$?
  if [ "$name" = Folder ]; then expected=1; else expected=0; fi
  [ $code = $expected ] || { echo "$PWD: Go uses $name, but: $(cat "$top/out")"; exit 1; }
  count=$((count + 1))
}

for place in app:./api lib:./lib/api; do
  api=ex.test/${place%:*}/api folder=${place#*:}
  for language in '' 'go 1.13' 'go 1.23'; do
    for replacement in '' "=> $folder" "v1.0.0 => $folder" "v0.9.0 => $folder" "=> $api v1.1.0"; do
      mkdir -p "$top/case$count/lib"
      cd "$top/case$count"
      write_api "$folder" "$api" Folder ID
      write_app Send
      echo 'module ex.test/lib' > lib/go.mod
      printf 'module ex.test/app\n%s\nrequire (\n%s v1.0.0\nex.test/lib v0.0.0\n)\n' "$language" "$api" > manifest
      echo 'replace ex.test/lib => ./lib' >> manifest
      test -z "$replacement" || echo "replace $api $replacement" >> manifest

      for vendoring in '' mod work; do
        rm -rf vendor go.work
        cp manifest go.mod
        go mod download "$api"
        if [ "$vendoring" = work ]; then printf 'go 1.23\nuse .\n' > go.work; fi
        if [ -n "$vendoring" ]; then
          go "$vendoring" vendor
          write_api "vendor/$api" "$api" Vendored Fuel
          rm "vendor/$api/go.mod"
        fi
        cp manifest go.mod  # The go command may have added its version.

        rm -f go.work
        check
        for work in '' "use $folder" "replace $api => $folder"; do
          printf 'go 1.23\nuse .\n%s\n' "$work" > go.work
          check
        done
      done
    done
  done
done
test $count -ge 250

# Before Go 1.17, a go.mod needn't require what it only imports by way of another module.
mkdir -p "$top/indirect/lib"
cd "$top/indirect"
api=ex.test/app/api
write_api api $api Folder ID
printf 'module ex.test/lib\nrequire %s v1.0.0\n' $api > lib/go.mod
printf 'package lib\nimport _ "%s/wire"\n' $api > lib/lib.go
printf 'module ex.test/app\ngo 1.16\nrequire ex.test/lib v0.0.0\nreplace ex.test/lib => ./lib\n' > go.mod
echo "replace $api => ./api" >> go.mod
printf 'package app\nimport _ "ex.test/lib"\n' > app.go
go vet .
"$PROGRAM" app.go

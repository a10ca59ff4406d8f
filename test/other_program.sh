#!/bin/sh
# Adds the package to a new program as README.md says, with no trust and no grants, and uses it from
# there. Stet only holds a package to its limits once it's been added, so no test in here meets them.
set -eu

package=$PWD
scratch=$(mktemp -d)
trap 'rm -rf "$scratch"' EXIT

# Prints README.md's first block of code in this language, after this heading.
first_block() {
  awk -v fence='```'"$1" -v heading="$2" '
    $0 == heading { found = 1 }
    found && $0 == fence { on = 1; next }
    on && $0 == "```" { exit }
    on' "$package/README.md"
}

stet new "$scratch/planner" tool empty
cd "$scratch/planner"
stet add "$package" planning/lpmodel

# README.md's programs print just what's shown below them.
for heading in '# lpmodel' '## Asking what if'; do
  first_block stet "$heading" > src/main.stet
  stet run > "$scratch/printed"
  first_block text "$heading" | diff -u - "$scratch/printed"
done

# A missing grant is only an error in a function that the program reaches. So the demo runs from
# here too, and so does everything in tests/, which has to call each public function.
copy_in() { sed 's|^import lpmodel|import planning/lpmodel|' "$package/$1" > "$2"; }

copy_in demo/main.stet src/main.stet
stet run

mkdir tests
for path in "$package"/tests/*.tests; do
  name=tests/${path##*/}
  copy_in "$name" "$name"
done
stet test

#!/bin/sh
# Releases the README's example in a project of its own, as a user would, and checks what it prints.
# The package's own proofs can pass while that fails. For instance, a `proved require` on a `pub`
# function makes each importer's release prove our claims again, for a distance that may overflow.
# The README's distance can't, so the example is released a second time with one that can.
set -eu

package=$PWD
work=$(mktemp -d)
trap 'rm -rf "$work"' EXIT

sed -n '/^```stet$/,/^```$/p' README.md | grep -v '^```' > "$work/safe.stet"

# Each line that prints has a comment with what it prints.
sed -n 's|^ *Console.print(.*  // ||p' "$work/safe.stet" > "$work/expected"
test -s "$work/expected"

sed 's/(F64(a) - F64(b))\.abs()/F64((a - b).abs())/' "$work/safe.stet" > "$work/overflowing.stet"
if cmp -s "$work/safe.stet" "$work/overflowing.stet"; then
  echo "the README's example doesn't have the distance that this script replaces" >&2
  exit 1
fi

for name in safe overflowing; do
  echo "releasing the example with the $name distance"
  cd "$work"
  stet new "$name" tool empty
  cd "$name"
  rm -f src/main.tests
  stet add "$package" me/nearvote
  cp "$work/$name.stet" src/main.stet
  stet release
  out/main | diff "$work/expected" -
done

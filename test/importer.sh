#!/bin/sh
# Releases each README example in a project of its own, as a user would, and checks what it prints.
# The package's own proofs can pass while that fails. For instance, a `proved require` on a `pub`
# function makes each importer's release prove our claims again, for a distance that may overflow.
# The README's distance can't, so each example is released a second time with one that can.
set -eu

package=$PWD
work=$(mktemp -d)
trap 'rm -rf "$work"' EXIT

release() {
  echo "releasing $1"
  cd "$work"
  stet new "$1" tool empty
  cd "$1"
  rm -f src/main.tests
  stet add "$package" me/nearvote
  cp "$work/$1.stet" src/main.stet
  stet release
  out/main | diff "$work/expected" -
}

count=$(grep -c '^```stet$' README.md)
for number in $(seq "$count"); do
  safe=$work/safe$number.stet
  overflowing=$work/overflowing$number.stet
  awk -v wanted="$number" '/^```$/ { on = 0 } on; /^```stet$/ { on = ++seen == wanted }' \
    "$package/README.md" > "$safe"

  # Each line that prints has a comment with what it prints.
  sed -n 's|^ *Console.print(.*  // ||p' "$safe" > "$work/expected"
  test -s "$work/expected"

  sed 's/(F64(a) - F64(b))\.abs()/F64((a - b).abs())/' "$safe" > "$overflowing"
  if cmp -s "$safe" "$overflowing"; then
    echo "the README's example $number doesn't have the distance that this script replaces" >&2
    exit 1
  fi

  release "safe$number"
  release "overflowing$number"
done

#!/bin/sh
# Releases the README's example in a project of its own, as a user would, and checks what it prints.
# The package's own proofs can pass while that fails. For instance, a `proved require` on a `pub`
# function makes each importer's release prove our claims again, for a distance that may overflow.
set -eu

package=$PWD
work=$(mktemp -d)
trap 'rm -rf "$work"' EXIT

cd "$work"
stet new app tool empty
cd app
rm -f src/main.tests
stet add "$package" me/nearvote
sed -n '/^```stet$/,/^```$/p' "$package/README.md" | grep -v '^```' > src/main.stet
stet release

# Each line that prints has a comment with what it prints.
sed -n 's|^ *Console.print(.*  // ||p' src/main.stet > "$work/expected"
test -s "$work/expected"
out/main | diff "$work/expected" -

#!/bin/sh
# A program that restores a store without saying what its limit is mustn't build.
set -eu

package=$PWD
work=$(mktemp -d)
trap 'rm -rf "$work"' EXIT

cd "$work"
stet new restoring tool empty
cd restoring
rm -f src/main.tests
stet add "$package" me/nearvote

# Builds a program that gets a store back by the expression in $1, and asks it about a stone.
build() {
  cat > src/main.stet <<END
import json
import me/nearvote { Condensed, Example, TooFar }

fn difference(a: Int, b: Int) -> F64 { (F64(a) - F64(b)).abs() }

fn weighed(label: Str, grams: [Int]) -> List<Example<Int, Text>> {
  grams.map(value => Example<Int, Text> { value, label })
}

fn main() {
  fruits = weighed("lime", [55, 60, 64, 70, 77]) + weighed("lemon", [66, 95, 104, 110, 121])
  saved = Condensed.new(fruits, difference, limit: 30.0)
  examples = saved.examples
  positions = saved.positions
  conflicts = saved.conflicts
  store = $1
  vote = store.classify(900) catch TooFar(far) {
    Console.print("too far, at {far.distance} from example {far.position}")
    return
  }

  Console.print(vote.label)
}
END
  stet build src/main.stet --dev -o "$work/program" > "$work/log" 2>&1
}

stop() {
  cat "$work/log" >&2
  echo "$1" >&2
  exit 1
}

answers() {
  build "$1" || stop "this doesn't build: $1"
  test "$("$work/program")" = "$2" || stop "this doesn't answer \"$2\": $1"
}

# The compiler has to give the reason in $2, or a slip in the program would pass for a refusal.
refused() {
  if build "$1"; then stop "this builds, and answers \"$("$work/program")\": $1"; fi
  grep -q "$2" "$work/log" || stop "this is refused for another reason: $1"
}

answers 'Condensed.restore(examples, positions, conflicts, difference, saved.limit)' \
  'too far, at 796 from example 7'
answers 'Condensed.restore(examples, positions, conflicts, difference, none)' lemon
refused 'Condensed.restore(examples, positions, conflicts, difference)' arg-count
refused 'Condensed.restore(examples, positions, conflicts, distance: difference)' arg-count

# Nor can a caller go around `restore`, and get a store from its parts or straight from a file.
refused 'Condensed<Int, Text> { examples, positions, conflicts, distance: difference }' private-field
refused 'json.decode<Condensed<Int, Text>>("null")' unmet-trait

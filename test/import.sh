#!/bin/sh
# Adds the package to a new program, and runs README.md's examples there. The package's own
# proofs can pass while an importer's build is refused.
set -e
package=$PWD
work=$(mktemp -d)
trap 'rm -rf "$work"' EXIT

cd "$work"
stet new player tool empty
cd player
rm -f src/*.tests
stet add "$package" fec/zigzag

# Takes an example's position in README.md, and what it should print.
run_example() {
  awk -v wanted="$1" '/^```/ { inside = /stet/ && ++seen == wanted; next } inside' \
    "$package/README.md" > src/main.stet
  stet build
  test "$(tmp/main)" = "$(printf "$2")"
}

run_example 1 '0: Four!\n1: Dot ball.\n2: Six!\nlost 3 to 3\n4: Out!'
run_example 2 '5 datagrams so far\nlimit 1232, longest packet 1092'
run_example 3 'starting again\nball 6\nball 7\nball 8'
run_example 4 'Four!\nDot ball.\nOut!'

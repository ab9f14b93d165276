#!/bin/sh
# Adds the package to a new program, and runs README.md's example there. The package's own proofs
# can pass while an importer's build is refused.
set -e
package=$PWD
work=$(mktemp -d)
trap 'rm -rf "$work"' EXIT

cd "$work"
stet new player tool empty
cd player
rm -f src/*.tests
sed -n '/^```stet$/,/^```$/p' "$package/README.md" | grep -v '^```' > src/main.stet
stet add "$package" fec/zigzag
stet build
test "$(tmp/main)" = "$(printf 'Four!\nDot ball.\nOut!')"

#!/bin/sh
# Adds the package to a new program, and runs README.md's examples there. The package's own
# proofs can pass while an importer's build is refused.
set -e
package=$PWD
work=$(mktemp -d)
trap 'rm -rf "$work"' EXIT

cd "$work"
stet new player tool empty
cd player
rm -f src/*.tests
stet add "$package" fec/zigzag

# Prints the example at this position in README.md.
example() {
  awk -v wanted="$1" '/^```/ { inside = /stet/ && ++seen == wanted; next } inside' \
    "$package/README.md"
}

# Takes an example's position, and what it should print.
run_example() {
  example "$1" > src/main.stet
  stet build
  test "$(tmp/main)" = "$(printf "$2")"
}

run_example 1 '0: Four!\n1: Dot ball.\n2: Six!\nlost 3 to 3\n4: Out!'
run_example 2 '5 datagrams so far\nlimit 1232, longest packet 1092\na viewer who joins needs 1472'
run_example 3 'starting again\nball 6\nball 7\nball 8'
run_example 4 'Four!\nDot ball.\nOut!'

# Runs an example twice, with senders that log their stream numbers. Two fresh numbers are the same
# one time in 2^32.
check_restart() {
  example "$1" | sed 's/Sender\.new(/logged_sender(/g' > src/main.stet
  cat >> src/main.stet <<'END'

fn logged_sender(code: Code, stream: u32, limit: Int) -> Sender {
  Console.print("stream number {stream}")
  Sender.new(code, stream, limit)
}
END
  stet build
  { tmp/main; tmp/main; } | grep '^stream number' > numbers
  if [ -n "$(sort numbers | uniq -d)" ]; then
    echo "example $1 reuses a stream number:" $(cat numbers)
    status=1
  fi
}

# Any example that makes a sender will be copied, including one that's added later.
status=0
for position in $(seq "$(grep -c '^```stet' "$package/README.md")"); do
  if example "$position" | grep -q Sender; then check_restart "$position"; fi
done
exit $status

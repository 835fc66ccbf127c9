#!/bin/sh
# Follows README.md as a user would: adds the package to a new program, grants what it says to, and
# runs its four examples.
set -eu

package=$PWD
work=$(mktemp -d)
trap 'rm -rf "$work"' EXIT

# Prints the nth block of Stet code.
example() {
  awk -v n="$1" '/^```/ { inside = ($0 == "```stet" && ++seen == n); next } inside' \
    "$package/README.md"
}

# `expect_lines FILE TITLE LINE...` writes a test that a program prints just those lines. It runs in
# simulated time, so they're exact.
expect_lines() {
  file=$1 title=$2
  shift 2
  cat > "$file" <<EOF
import system { FakeLog, FakeStdout }

test "$title" {
  var stdout = FakeStdout.new()
  code = with Console = edit stdout, Log = FakeLog.new() { main() }
  expect code == 0
  expect stdout.out.utf8_lossy().lines() == [
$(printf '    "%s",\n' "$@")
  ]
}
EOF
}

complain() {
  echo "$1" >&2
  exit 1
}

[ "$(grep -c '^```stet$' README.md)" = 4 ] || complain "This script expects four examples."
grant=$(sed -n 's/.*write `\(may use [^`]*\)`.*/\1/p' README.md)

# The message loop that's shown has to be the one that's tested and proved.
sed -n 's|^import timers|import acme/timers|; /^import/,$p' demo/messages.stet > "$work/loop"
example 3 | diff "$work/loop" - || complain "The third example differs from demo/messages.stet."

stet new "$work/app" tool empty
cd "$work/app"
stet add "$package" acme/timers
echo "  $grant" >> package.stet
example 1 > src/main.stet
mkdir src/samples src/messages
example 2 > src/samples/main.stet
example 3 > src/messages/main.stet
example 4 > src/loop.tests

expect_lines src/main.tests "the sensor is polled three times" \
  "polling, after missing 0" \
  "polling, after missing 1" \
  "polling, after missing 2"

expect_lines src/samples/main.tests "five samples are taken" \
  "the sample for 0s" \
  "the sample for 1s" \
  "the sample for 2s" \
  "the sample for 3s" \
  "the sample for 4s" \
  "done"

expect_lines src/messages/main.tests "the sensor is sped up, and then the loop stops" \
  "the poll for 400ms" \
  "the poll for 800ms" \
  "the poll for 1200ms" \
  "the poll for 1400ms"

stet test > "$work/tested" 2>&1 || complain "$(cat "$work/tested")"
grep -q ' 4 tests passed' "$work/tested" || complain "A test didn't run: $(cat "$work/tested")"

# On the real clock, the counts depend on the machine's load.
stet run > "$work/printed"
[ -s "$work/printed" ] || complain "The first example printed nothing."
if grep -v '^polling, after missing [0-9][0-9]*$' "$work/printed"; then
  complain "The first example printed something else."
fi

stet run src/messages/main.stet > "$work/printed"
grep -q '^the poll for [0-9][0-9]*ms$' "$work/printed" || complain "The third example didn't poll."

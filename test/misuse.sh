#!/bin/sh
# Programs that misuse a window have to be refused, and for the right reason.
set -eu
mkdir -p tmp/misuse
trap 'rm -r tmp/misuse' EXIT

# Checks that a program builds with the first call, and gets the named error with the second.
refused() {
  program "$1" && ! program "$2" && grep -q "error: $3" tmp/misuse/report && return
  cat tmp/misuse/report
  echo "expected $1 to pass, and $2 to be refused with $3"
  exit 1
}

program() {
  cat > tmp/misuse/main.stet <<END
import updown

fn main() {
  var window = updown.Window.of([1, 2, 3], 3, [1], 5)
  $1
  Console.print("{window.readings}")
}
END
  stet check tmp/misuse/main.stet > tmp/misuse/report 2>&1
}

refused 'window.join(copy window)' 'window.join(window.summary())' type-mismatch
refused 'window.join(updown.Window<Int>.new(3, [1], 1))' \
  'window.join(updown.Window<Int>.new(3, [1], 0))' literal-range

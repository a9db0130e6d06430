#!/bin/sh
# Releases a program for each type of reading in the README's table, and for some records. Run it
# from the package's folder, after any change to a claim, a proof or that table. It takes about ten
# minutes.
set -eu
. test/support/caller.sh

failures=0

# Makes every call that depends on the type, which the argument declares as Value. The program has a
# claim of its own too, since that can make a release prove more of the package's.
try_type() {
  if expect_release '2 2 true' <<END
import local/updown { Pattern, Summary, Window }

$1

fn main() {
  values = List<Value>()
  var summary = Summary.of(values, 3, [1]), window = Window.of(values, 3, [1], 5)
  summary.push_gap()
  window.push_gap()
  window.join(copy window)
  whole = joined(summary, summary)
  has_answers = whole.at_spacing(1) is not none and window.at_spacing(1) is not none
    and not window.is_full() and Pattern.like(values) is none
  Console.print("{whole.gaps} {window.summary().gaps} {has_answers}")
}

fn joined(earlier: Summary<Value>, later: Summary<Value>) -> Summary<Value> {
  claim if succeeds {
    result.readings + result.gaps == earlier.readings + earlier.gaps + later.readings + later.gaps
  }

  var whole = copy earlier
  whole.join(later)
  whole
}
END
  then
    echo "released: $1"
  else
    echo "FAILED: $1"
    failures=$((failures + 1))
  fi
}

sed -n '/^| Kind | Known to release |$/,/^$/p' README.md | grep -o '`[^`]*`' | tr -d '`' > "$work/types"
[ -s "$work/types" ]
while read -r type; do try_type "type Value = $type"; done < "$work/types"

for record in '{ value: List<F64> }' '{ major: Int, parts: Frozen<Text> } where major >= 0' \
  '{ size: F64, children: List<Value> }'; do
  try_type "data Value $record
Value is Ordered"
done

[ "$failures" = 0 ]

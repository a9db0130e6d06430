#!/bin/sh
# Runs every example in the README, each of which has to print what its comments say.
set -eu
mkdir -p tmp/readme
trap 'rm -r tmp/readme' EXIT

starts=$(grep -n '^```stet$' README.md | cut -d : -f 1)
[ -n "$starts" ]
for start in $starts; do
  sed "1,${start}d"'; /^```$/,$d; s|local/updown|updown|' README.md > tmp/readme/main.stet
  expected=$(sed -n 's|.*Console.print(.*  // ||p' tmp/readme/main.stet)
  printed=$(stet run tmp/readme/main.stet)
  echo "$printed"
  [ -n "$expected" ] && [ "$printed" = "$expected" ] || exit 1
done

#!/bin/sh
# Runs the README's example of a window, which has to print what its comment says.
set -eu
mkdir -p tmp/readme
trap 'rm -r tmp/readme' EXIT

sed -n '/^## Watching for a change/,/^```$/p' README.md |
  sed '1,/^```stet$/d; $d; s|local/updown|updown|' > tmp/readme/main.stet
expected=$(sed -n 's|.*Console.print(.*)  // ||p' tmp/readme/main.stet)
printed=$(stet run tmp/readme/main.stet)
echo "$printed"
[ -n "$expected" ] && [ "$printed" = "$expected" ]

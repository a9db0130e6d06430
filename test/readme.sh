#!/bin/sh
# Runs the README's later examples, each of which has to print what its comment says.
set -eu
mkdir -p tmp/readme
trap 'rm -r tmp/readme' EXIT

for heading in 'Watching for a change' 'Looking at the newest places' 'Types of reading'; do
  sed -n "/^## $heading/"',/^```$/p' README.md |
    sed '1,/^```stet$/d; $d; s|local/updown|updown|' > tmp/readme/main.stet
  expected=$(sed -n 's|.*Console.print(.*)  // ||p' tmp/readme/main.stet)
  printed=$(stet run tmp/readme/main.stet)
  echo "$printed"
  [ -n "$expected" ] && [ "$printed" = "$expected" ] || exit 1
done

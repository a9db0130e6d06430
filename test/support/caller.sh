# Lets a script release programs as a caller would, each in a project of its own.

work=$(mktemp -d)
trap 'rm -r "$work"' EXIT

# The package is added from a copy, since other scripts write to tmp/ meanwhile.
mkdir "$work/updown"
cp -R ./*.stet proofs "$work/updown"
sed 's|^import updown|import local/updown|' test/support/listing.stet > "$work/listing.stet"

# Releases the program on standard input, runs it, and checks that it prints the argument. The
# program may import ./listing.
expect_release() (
  cd "$(mktemp -d "$work/caller.XXXXXX")"
  mkdir src
  cat > src/main.stet
  cp "$work/listing.stet" src
  echo 'stet 2' > package.stet
  { stet add ../updown local/updown && stet release; } > report 2>&1 || { cat report; exit 1; }
  printed=$(out/main)
  [ "$printed" = "$1" ] || { printf 'expected:\n%s\nprinted:\n%s\n' "$1" "$printed"; exit 1; }
)

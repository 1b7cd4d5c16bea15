#!/bin/sh
# Usage: release.sh EXPECTED < PROGRAM, from the package's folder.
#
# Puts a program in a new project that has only added the package. It has to be proved and released
# there, and then print what's expected.
#
# Such a project proves some of the package's claims again, and the package's own `stet prove`
# doesn't show that it can. It gets an empty cache, so that it can't reuse this machine's proofs.
set -eu

package=$PWD
scratch=$(mktemp -d)
trap 'rm -rf "$scratch"' EXIT
cat > "$scratch/main.stet"

cd "$scratch"
stet new caller tool empty > /dev/null
mv main.stet caller/src/main.stet
cd caller
stet add "$package" local/readplan

export STET_CACHE="$scratch/cache"
stet prove
stet release

printed=$(out/main)
if [ "$printed" != "$1" ]; then
  printf 'It printed:\n%s\nand not:\n%s\n' "$printed" "$1" >&2
  exit 1
fi

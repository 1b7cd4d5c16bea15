#!/bin/sh
# Releases each of README.md's examples, unchanged, as a user of the package would. Run it from the
# package's folder. It takes minutes, since even `stet add` starts with an empty cache.
set -u

STET_CACHE=$(mktemp -d) || exit 1
export STET_CACHE
trap 'rm -rf "$STET_CACHE"' EXIT

example() {
  awk -v wanted="$1" '/^```/ { is_in = /^```stet/ && ++count == wanted; next } is_in' README.md
}

status=0
example 1 | sh test/callers/release.sh "$(printf 'dog\nquick\nfox')" || status=1
example 2 | sh test/callers/release.sh '[124, 125]' || status=1
example 3 | sh test/callers/release.sh '[8, 8, 7]' || status=1
exit $status

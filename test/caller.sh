#!/bin/sh
# Nothing in the package may stop a program that uses it from being proved and released.
sed 's|^import readplan|import local/readplan|' test/callers/every_call.stet |
  sh test/callers/release.sh "$(printf 'true\ntrue')"

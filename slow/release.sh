#!/bin/sh
set -eu

# Runs README.md's own build commands, and checks that the header agrees with it about what's proved.
# Run it from the package's folder. It isn't in test/, since it proves and tests everything again.
sed -n -E 's/^    ((stet|cc) .*)/\1/p' README.md | sh -e

if grep 'not proved' dist/c/leave.h; then exit 1; fi
test "$(grep -c '^// Claims proved' dist/c/leave.h)" = 2
dist/example > /dev/null
dist/demo | diff hosts/c/statement.txt -
dist/borrowing | diff hosts/c/borrowing.txt -

#!/bin/sh
# Adds the package to a new project, and proves importer/main.stet there. An importer's build proves
# the package again, by stricter rules than this project's, so only this shows that it still can. If
# it fails or slows down, look for a loop whose invariant is left to be guessed.
set -eu

package=$(pwd)
program=$(mktemp -d)
trap 'rm -rf "$program"' EXIT
cd "$program"

stet new . tool empty
stet add "$package" local/power > added.txt 2>&1 || { cat added.txt; exit 1; }
if grep -E 'panic|unproved|terminate' added.txt; then exit 1; fi
sed 's|^import power|import local/power|' "$package/importer/main.stet" > src/main.stet

# A cache could hold a proof that a clean machine wouldn't find.
stet prove --fresh

#!/bin/sh
# Adds the package to a new project that holds importer/main.stet, and fails if its user would be
# warned of a panic or a hang. It ends with `stet check`, or with the command that it's given.
set -eu

package=$(pwd)
program=$(mktemp -d)
trap 'rm -rf "$program"' EXIT
cd "$program"

stet new . tool empty
stet add "$package" local/power > added.txt 2>&1 || { cat added.txt; exit 1; }
if grep -E 'panic|unproved|terminate' added.txt; then exit 1; fi
sed 's|^import power|import local/power|' "$package/importer/main.stet" > src/main.stet

# A cache could hold a proof that a clean machine wouldn't find.
stet "${1:-check}" --fresh

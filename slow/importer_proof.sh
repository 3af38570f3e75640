#!/bin/sh
# Proves that an importer's program can't panic or hang. That proves most of the package again,
# which takes about two minutes. Run it from the project's top, and after `stet prove --prune`, which
# only keeps the steps that this project's own proof needs.
set -eu

# A cache could hold a proof that a clean machine wouldn't find.
sh test/importer.sh prove --fresh

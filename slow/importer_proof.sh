#!/bin/sh
# Proves that an importer's program can't panic or hang. That proves most of the package again,
# which takes over a minute. Run it from the project's top.
set -eu

sh test/importer.sh prove

#!/bin/sh
# Proves importer/main.stet in a project of its own. That proves most of the package again, by
# stricter rules than this project's, so only this shows that an importer still can. If it fails or
# slows down, look for a loop whose invariant is left to be guessed. Run it from the project's top.
set -eu

sh test/importer.sh prove

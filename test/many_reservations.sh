#!/bin/sh
# Runs the largest numbers of reservations through a built program. They take a few seconds, and
# would take far longer than this allows if a call visited every reservation.
set -eu

stet build bench/many_reservations.stet -o tmp/many_reservations
timeout 40 tmp/many_reservations

#!/bin/sh
# Makes many calls beside 10,000 buses in a built program. They take a few seconds, and would take
# many minutes if each visited those buses.
set -eu

stet build bench/many_buses.stet -o tmp/many_buses
timeout 60 tmp/many_buses

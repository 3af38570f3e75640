#!/bin/sh
# Adds the package to a new program, which has a request type of its own, and proves that it can't
# panic or hang. An importer's build proves the package again, by stricter rules than this
# project's, so only this shows that it still can. If it fails or slows down, look for a loop whose
# invariant is left to be guessed.
set -eu

package=$(pwd)
program=$(mktemp -d)
trap 'rm -rf "$program"' EXIT
cd "$program"

stet new . tool empty
stet add "$package" local/power > added.txt 2>&1 || { cat added.txt; exit 1; }
if grep -E 'panic|unproved|terminate' added.txt; then exit 1; fi

cat > src/main.stet <<'PROGRAM'
must terminate

import local/power { Board, Device, Manager, SleepState }

fn main() {
  claim never panics

  off = SleepState { name: "off", microwatts: 5, entry_time: 1ms, wake_time: 2ms }
  var board = Board.new()
  sensor = board.add(Device { name: "sensor", microwatts: 1800, states: [off] })

  var manager = Manager<(Text, u8)>.new(board)
  manager.set_wake_limit(sensor, 5ms)
  manager.submit(sensor, ("reading", 1), service_time: 2ms)
  reservation = manager.reserve(sensor, start: 1s, end: 2s)
  manager.done_with(sensor)
  _ = manager.next(1s)
  manager.release(reservation)
  _ = manager.report()
}
PROGRAM

# A cache could hold a proof that a clean machine wouldn't find.
stet prove --fresh

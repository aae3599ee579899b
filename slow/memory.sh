#!/bin/sh
# Like test/memory.sh, for large drawn programs. Each is reduced, and then a search fills what's left
# of the budget. Run it in an empty folder, with $PROGRAM set to the built program.
set -eu

. "$(dirname "$0")/../test/measuring.sh"

repeat 'receive a, b' 41 'set c1 0; receive a, b; jump top' | assemble receiver

for _ in $(seq 16); do
  draw_body 'send a' 'send b'
  draw 4000
  repeat "$body" $((drawn + 3000)) 'send b; set c1 0; jump top' | assemble sender

  limit_kib=$((512 << 10))
  measure sender receiver
  expect_within_lower_limits 0 sender receiver
done

#!/bin/sh
# Like test/memory.sh, for large drawn programs. Each is reduced, and then a search fills what's left
# of the budget. Run it in an empty folder, with $PROGRAM set to the built program.
set -eu

. "$(dirname "$0")/../test/measuring.sh"
. "$(dirname "$0")/../test/programs.sh"

repeat 'receive a, b' 41 'set c1 0; receive a, b; jump top' | assemble receiver

for _ in $(seq 16); do
  draw_body 'send a' 'send b'
  draw 4000
  repeat "$body" $((drawn + 3000)) 'send b; set c1 0; jump top' | assemble sender
  step_down 0 $((512 << 10)) check sender receiver
done

# A survey's checks each start on what the earlier ones left, and fill the budget in other ways.
repeat 'sense t -> x; receive a, b; x: receive a, b' 41 'set c1 0; w: sense s -> w; jump top' |
  assemble polling_receiver

for _ in $(seq 6); do
  draw_body 'send a' 'send b'
  draw 4000
  repeat "$body" $((drawn + 1000)) 'w: sense t -> w; send b; set c1 0; jump top' | assemble sender
  step_down 1 $((512 << 10)) survey sender polling_receiver
done

#!/bin/sh
# Like memory.sh, for checks with freezes and for surveys.
set -eu

. "$(dirname "$0")/measuring.sh"
. "$(dirname "$0")/programs.sh"

echo halt | assemble halt
echo 'top: sense t -> x; x: receive a -> top, b -> top' | assemble taking

# Finding the loops: a chain of small groups, and then one large group.
repeat 'move m' 2260 'x: sense s -> x; halt' | assemble delay
repeat 'sense t -> top' 2260 'set c1 0; sense s -> top; halt' | assemble polling
repeat 'move m' 12000 'x: sense s -> x; halt' | assemble long_delay
expect_within_limits 0 check delay halt --freeze A:s=on
expect_within_limits 0 check polling halt --freeze A:s=on
expect_within_limits 0 check long_delay halt --freeze A:s=on

# Tracing: nearly every state is a reading, on the way into the loop and then on the way round it.
senses=$(for n in $(seq 20); do echo "sense t -> x$n; x$n:"; done)
repeat "$senses" 300 'x: sense s -> x; send a; jump x' | assemble far_loop
repeat "$senses" 300 'set c0 0; set c1 0; sense s -> top; send a; jump top' | assemble long_loop
expect_within_limits 1 check far_loop taking --freeze A:s=on
expect_within_limits 1 check long_loop taking --freeze A:s=on

# Every case of every receive leaves the arm at risk.
repeat "receive $(seq -s , 255); x: sense s -> x" 300 halt | assemble wide_receives
expect_within_limits 1 check wide_receives halt --freeze A:s=on

# A long exchange before the hold, and one that's checked again because it needs no freezing.
repeat 'send a' 1340 'x: sense s -> x; send a; jump x' | assemble late_loop
repeat 'send a' 1340 'x: sense s -> x; ret' | assemble late_crash
expect_within_limits 1 check late_loop taking --freeze A:s=on
expect_within_limits 1 check late_crash taking --freeze A:s=on

# Drawn pairs, checked and then surveyed, since each check starts on what the last one left.
poll='w: sense s -> w; sense t -> w; set c1 0'
for _ in $(seq 12); do
  draw_program drawn_sender 'send a' 'send b' 6 "$poll; send a; jump top"
  draw_program drawn_receiver 'receive a, b' "receive $(seq -s , 9), a, b" 6 \
    "$poll; receive a, b; jump top"
  for command in 'check --freeze A:s=on --freeze B:t=on' survey; do
    expect_within_limits 1 $command drawn_sender taking
    expect_within_limits 1 $command drawn_receiver drawn_sender
  done
done

# Freezes that don't fit together are checked one at a time, on top of what the first search left.
# Takes a counter, a sensor, and how many dirty parts there are between waits for that sensor.
chore() {
  echo "sense dirty -> n$2; add $1 1; below $1 $3 -> n$2; set $1 0; w$2: sense $2 -> w$2; n$2:"
}

echo "top: send a; $(chore c0 s 2000); jump top" | assemble washing
echo "top: send a; $(chore c0 s 150); $(chore c1 t 150); jump top" | assemble two_chores
echo "top: receive a; $(chore c0 s 2000); jump top" | assemble emptying
expect_within_limits 1 check washing emptying --freeze A:s=on --freeze B:s=on

freezes='--freeze A:s=on --freeze B:s=on --freeze A:t=on'
expect_exit 1 $((200 << 10)) check two_chores emptying $freezes
step_down 1 $((peak_kib - 1)) check two_chores emptying $freezes

# Takes how many sensors to read on each round, and how many hundreds of rounds to make.
many_sensors() {
  repeat "$(seq -f 'sense s%g -> x' "$1"); x: send a" "$2" 'set c1 0; y: sense s1 -> y; jump top'
}

# A survey of many sensors.
many_sensors 60 2 | sed 's/y: sense s1 -> y/y:/' | assemble surveyed
expect_within_limits 0 survey surveyed taking

# Twenty sensors take little more than one.
many_sensors 20 100 | assemble twenty
expect_exit 1 $((512 << 10)) check twenty taking --freeze A:s1=on
one_kib=$peak_kib
expect_exit 1 $((512 << 10)) check twenty taking $(seq -f ' --freeze A:s%g=on' 20)
if [ "$peak_kib" -gt $((one_kib * 11 / 10)) ]; then
  echo "twenty freezes took ${peak_kib}K, where one took ${one_kib}K"
  exit 1
fi

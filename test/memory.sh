#!/bin/sh
# Checks that the real peak memory of the built program, $PROGRAM, stays within --memory.
#
# Each pair makes one stage's tables as large as it can. It's run with plenty of memory, and then
# again and again with a limit just under its last peak. A lower limit only stops a check sooner, so
# that covers every limit in between. The small pairs show what the allocator keeps, and the large
# ones show an estimate that's too low, since less of a large limit is held back.
set -eu

. "$(dirname "$0")/measuring.sh"
. "$(dirname "$0")/programs.sh"

# Loading, and matching names. A name of 33 bytes is just too long for a block of 32.
{ seq -f 'receive %033g' 65534; echo halt; } | assemble many_names
{ seq -f 'move %0129g' 65534; echo halt; } | assemble long_names
{ yes "receive $(seq -s , 9)" | head -n 65534; echo halt; } | assemble many_cases
{ cat many_names; echo 'trailing bytes'; } > damaged
expect_within_limits 1 check many_names many_names
expect_within_limits 0 check long_names long_names
expect_within_limits 1 check many_cases many_names
expect_within_limits 2 check many_names damaged

# Unfolding and collapsing: a chain of small groups, and then one large group.
repeat 'move m' 2260 halt | assemble delay
repeat 'sense s -> top' 2260 'set c1 0; jump top' | assemble polling
expect_within_limits 0 check delay polling

# Merging: many states, and then many edges.
repeat 'send a' 1030 halt | assemble sends
repeat 'receive a' 1030 halt | assemble receives
repeat "receive $(seq -s , 254), a" 60 halt | assemble wide_receives
expect_within_limits 0 check sends receives
expect_within_limits 1 check sends wide_receives

# Searching. Batches of two sizes with no common factor line up after the product of those sizes.
sender 2501 | assemble sender
receiver 2500 'part, last' | assemble receiver
expect_within_limits 0 check sender receiver

# Tracing: a long exchange, and then one whose legs all differ.
sender 1180 | assemble short_sender
receiver 1179 part | assemble strict_receiver
expect_within_limits 1 check short_sender strict_receiver

repeat 'sense s -> top; send a' 1340 halt | assemble polls_and_sends
repeat 'sense s -> top; receive a' 1340 ret | assemble polls_and_crashes
expect_within_limits 1 check polls_and_sends polls_and_crashes

# Tracing by signs, since every leg passes a long branch: a few for each goal, and then many.
branch='test: set c0 0; set c1 0; x: sense s -> y; add c2 1; below c2 3000 -> x; y: set c2 0; jump top'
echo 'top: receive a -> top' | assemble taking
for wait in 'add c2 1' 'sense s -> z; jump test; z: add c2 1'; do
  repeat "send a; sense t -> test; w: $wait; below c2 40 -> w; set c2 0" 60 "send b; halt; $branch" |
    assemble branching
  expect_within_limits 1 check branching taking
done

# Folding: a report of five million lines, from small tables.
repeat 'sense s -> x; x:' 10 'send a; set c1 0; jump top' | assemble many_readings
repeat 'receive a' 50 halt | assemble few_receives
expect_within_limits 1 check many_readings few_receives

# The same stages again, with peaks of over 256M.
echo halt | assemble halt
{ yes "receive $(seq -s , 255)" | head -n 65534; echo halt; } | assemble widest
expect_within_limits 1 check widest long_names

# Finding the idle counters, where every case has a target of its own and nothing is unfolded.
{
  echo halt
  yes "receive $(seq 255 | sed 's/.*/& -> &/' | paste -sd ,)" | head -n 65278
  seq -f '%g: below c0 1 -> 1' 255
  echo ret
} | assemble many_targets
expect_within_limits 0 check many_targets halt

repeat 'move m' 15000 halt | assemble long_delay
expect_within_limits 0 check long_delay halt

repeat "receive $(seq -s , 255)" 500 halt | assemble many_wide_receives
expect_within_limits 1 check many_wide_receives halt

sender 5501 | assemble long_sender
receiver 5500 'part, last' | assemble long_receiver
expect_within_limits 0 check long_sender long_receiver
expect_within_limits 0 check many_targets long_delay

receiver 2200 part | assemble long_strict_receiver
expect_within_limits 1 check long_sender long_strict_receiver

# Reducing B, on top of the blocks that reducing A has left with the allocator.
repeat "receive $(seq -s , 9), a, last" 10 halt | assemble few_wide_receives
repeat 'sense s -> x; send last; x: send a' 100 'send last; set c1 0; jump top' | assemble choosing
for limit_kib in 16500 16750 17000; do measure "$limit_kib" check few_wide_receives choosing; done

# Drawn pairs, since what one stage leaves with the allocator adds to a later stage's peak.
for _ in $(seq 60); do
  draw_program drawn_sender 'send a' 'send b' 7 ret
  draw_program drawn_receiver 'receive a, b' "receive $(seq -s , 9), a, b" 7 ret
  expect_within_limits 1 check drawn_sender drawn_receiver
  expect_within_limits 1 check drawn_receiver drawn_sender
done

# Nearly every state is a reading, and then one choice has as many ways as it can.
repeat "$(yes 'sense s -> top' | head -n 20)" 300 halt | assemble readings
repeat 'sense s -> x; halt; x:' 2000 'set c1 0; jump top' | assemble many_ways
expect_within_limits 0 check readings halt
expect_within_limits 0 check many_ways halt

# Searching, on top of what a large reduction has left with the allocator.
repeat 'sense s -> x; send last; x: send part' 3952 'send last; set c1 0; jump top' |
  assemble long_choosing
for limit_kib in $(seq 236000 2000 246000); do
  measure "$limit_kib" check long_choosing long_receiver
done

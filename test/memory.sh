#!/bin/sh
# Checks that the real peak memory of the built program, $PROGRAM, stays within --memory.
#
# Each pair makes one stage's tables as large as it can. It's run with plenty of memory, and then
# again and again with a limit just under its last peak. A lower limit only stops a check sooner, so
# that covers every limit in between. The small pairs show what the allocator keeps, and the large
# ones show an estimate that's too low, since less of a large limit is held back.
set -eu

if ! /usr/bin/time -f %M -o peak true; then
  echo "measuring peak memory needs GNU time" > "$SKIP_FILE"
  exit 0
fi

# Assembles standard input to the named file. A semicolon stands for a line break.
assemble() {
  tr ';' '\n' > source.asm
  "$PROGRAM" assemble source.asm -o "$1"
}

# Checks two programs at $limit_kib, and sets $code and $peak_kib.
measure() {
  code=0
  /usr/bin/time -f %M -o peak "$PROGRAM" check "$1" "$2" -m "${limit_kib}K" > /dev/null 2>&1 ||
    code=$?
  peak_kib=$(tail -n 1 peak)
  if [ "$peak_kib" -gt "$limit_kib" ]; then
    echo "check $1 $2 took ${peak_kib}K, with a limit of ${limit_kib}K"
    exit 1
  fi
}

# Takes the exit code that the pair ends with when it has enough memory, and the two programs.
expect_within_limits() {
  limit_kib=$((4 << 20))
  measure "$2" "$3"
  if [ "$code" != "$1" ]; then
    echo "check $2 $3: expected $1, but got $code"
    exit 1
  fi

  while [ "$limit_kib" -gt 2048 ]; do
    limit_kib=$((peak_kib > 2048 ? peak_kib - 1 : 2048))
    measure "$2" "$3"
    if [ "$code" != "$1" ] && [ "$code" != 3 ]; then
      echo "check $2 $3: expected $1 or 3 at ${limit_kib}K, but got $code"
      exit 1
    fi
  done
}

# Takes some instructions, how many hundreds of times to run them, and what to do after that.
repeat() {
  echo "top: $1; add c0 1; below c0 100 -> top; set c0 0; add c1 1; below c1 $2 -> top; $3"
}

# Loading, and matching names. A name of 33 bytes is just too long for a block of 32.
{ seq -f 'receive %033g' 65534; echo halt; } | assemble many_names
{ seq -f 'move %0129g' 65534; echo halt; } | assemble long_names
{ yes "receive $(seq -s , 9)" | head -n 65534; echo halt; } | assemble many_cases
{ cat many_names; echo 'trailing bytes'; } > damaged
expect_within_limits 1 many_names many_names
expect_within_limits 0 long_names long_names
expect_within_limits 1 many_cases many_names
expect_within_limits 2 many_names damaged

# Unfolding and collapsing: a chain of small groups, and then one large group.
repeat 'move m' 2260 halt | assemble delay
repeat 'sense s -> top' 2260 'set c1 0; jump top' | assemble polling
expect_within_limits 0 delay polling

# Merging: many states, and then many edges.
repeat 'send a' 1030 halt | assemble sends
repeat 'receive a' 1030 halt | assemble receives
repeat "receive $(seq -s , 254), a" 60 halt | assemble wide_receives
expect_within_limits 0 sends receives
expect_within_limits 1 sends wide_receives

# Searching. Batches of two sizes with no common factor line up after the product of those sizes.
sender() {
  echo "top: add c0 1; below c0 $1 -> plain; send last; set c0 0; jump top"
  echo "plain: send part; jump top"
}

receiver() {
  echo "top: add c0 1; below c0 $1 -> plain; receive $2; set c0 0; jump top"
  echo "plain: receive part -> top, last -> top"
}

sender 2501 | assemble sender
receiver 2500 'part, last' | assemble receiver
expect_within_limits 0 sender receiver

# Tracing: a long exchange, and then one whose legs all differ.
sender 1180 | assemble short_sender
receiver 1179 part | assemble strict_receiver
expect_within_limits 1 short_sender strict_receiver

repeat 'sense s -> top; send a' 1340 halt | assemble polls_and_sends
repeat 'sense s -> top; receive a' 1340 ret | assemble polls_and_crashes
expect_within_limits 1 polls_and_sends polls_and_crashes

# The same stages again, with peaks of over 256M.
echo halt | assemble halt
{ yes "receive $(seq -s , 255)" | head -n 65534; echo halt; } | assemble widest
expect_within_limits 1 widest long_names

repeat 'move m' 15000 halt | assemble long_delay
expect_within_limits 0 long_delay halt

repeat "receive $(seq -s , 255)" 500 halt | assemble many_wide_receives
expect_within_limits 1 many_wide_receives halt

sender 5501 | assemble long_sender
receiver 5500 'part, last' | assemble long_receiver
expect_within_limits 0 long_sender long_receiver

receiver 2200 part | assemble long_strict_receiver
expect_within_limits 1 long_sender long_strict_receiver

# Reducing B, on top of the blocks that reducing A has left with the allocator.
repeat "receive $(seq -s , 9), a, last" 10 halt | assemble few_wide_receives
repeat 'sense s -> x; send last; x: send a' 100 'send last; set c1 0; jump top' | assemble choosing
for limit_kib in 16500 16750 17000; do measure few_wide_receives choosing; done

# Drawn pairs, since what one stage leaves with the allocator adds to a later stage's peak.
seed=1

# Sets $drawn to a number below the one that it takes.
draw() {
  seed=$((seed * 48271 % 2147483647))
  drawn=$((seed % $1))
}

# Takes a file's name, and two instructions that pass messages.
draw_program() {
  draw 4
  case $drawn in
    0) body=$2 ;;
    1) body="sense s -> top; $2" ;;
    2) body="sense s -> x; $3; x: $2" ;;
    3) body="move m; below c0 99 -> x; $2; x:" ;;
  esac

  draw 7
  draw $((4 << drawn))
  repeat "$body" $((drawn + 1)) ret | assemble "$1"
}

for _ in $(seq 60); do
  draw_program drawn_sender 'send a' 'send b'
  draw_program drawn_receiver 'receive a, b' "receive $(seq -s , 9), a, b"
  expect_within_limits 1 drawn_sender drawn_receiver
  expect_within_limits 1 drawn_receiver drawn_sender
done

# Nearly every state is a reading, and then one choice has as many ways as it can.
repeat "$(yes 'sense s -> top' | head -n 20)" 300 halt | assemble readings
repeat 'sense s -> x; halt; x:' 2000 'set c1 0; jump top' | assemble many_ways
expect_within_limits 0 readings halt
expect_within_limits 0 many_ways halt

# Searching, on top of what a large reduction has left with the allocator.
repeat 'sense s -> x; send last; x: send part' 3952 'send last; set c1 0; jump top' |
  assemble long_choosing
for limit_kib in $(seq 236000 2000 246000); do measure long_choosing long_receiver; done

#!/bin/sh
# Runs the built program, $PROGRAM, on inputs that are too large for the other tests.
set -eu

. "$(dirname "$0")/programs.sh"

# Takes the expected exit code, some text that the output must have, and the check's arguments.
expect_check() {
  expected_code=$1
  expected_text=$2
  shift 2
  code=0
  "$PROGRAM" check "$@" > out || code=$?
  if [ "$code" != "$expected_code" ] || ! grep -qF -- "$expected_text" out; then
    echo "check $*: expected $expected_code and '$expected_text', but got $code: $(head -n 2 out)"
    exit 1
  fi
}

# Batches of two prime sizes only line up after the product of those sizes.
sender 4001 | assemble sender
receiver 5003 'part, last' | assemble receiver
expect_check 0 '20,017,003 combinations' sender receiver
expect_check 3 'while exploring' sender receiver --memory 64M

receiver 251 part | assemble strict_receiver
expect_check 1 'STUCK after 1,004,250 messages' sender strict_receiver

# The messages that are printed and those that are folded away add up, and keep their numbers.
tr -d , < out | awk '
  /A -> B/ && $1 != ++passed "." { exit 1 }
  /the last line / { passed += $5 }
  /the last [0-9]+ lines / { passed += $4 * $6 }
  END { if (passed != 1004250) exit 1 }'

# As many messages again, in an order where nothing comes three times running: the Thue-Morse word.
word=a
for _ in $(seq 12); do word=$word$(echo "$word" | tr ab ba); done
{
  echo "top: $(echo "$word" | head -c 4000 | sed 's/./call &;/g') send last; jump top"
  echo 'a: send part; ret; b: send part; ret'
} | assemble irregular
expect_check 1 'STUCK after 1,004,250 messages' irregular strict_receiver
[ "$(grep -c 'A -> B' out)" = 1004250 ]

# Two counters that run freely have 2^32 values, which only matter if something tests them.
counts='top: add c0 1; sense s -> top; add c1 1'
echo "$counts; below c0 0 -> top; below c1 0 -> top; jump top" | assemble counting
expect_check 3 'reducing program B' sender counting --memory 64M

echo "$counts; jump top" | assemble tallying
expect_check 1 'loops for ever' sender tallying --memory 64M

# The most instructions that a program can have, each with the most cases.
cases=$(seq -s , 255)
{ yes "receive $cases" | head -n 65534; echo halt; } | assemble widest
{ yes 'send 255' | head -n 65534; echo halt; } | assemble longest
expect_check 0 '65,535 combinations' longest widest --memory 2G

# The most instructions again, with one test that they all lead to, forward and then backward.
# Sweeping the program until nothing changes would take a sweep for each, in one of the two.
{ yes 'add c0 1' | head -n 65532; echo 'below c0 65532 -> end; send part; end: halt'; } |
  assemble forward
{
  echo 'add c0 1; jump 65534; end: halt; 3: below c0 1 -> end; send part; halt; 6: jump 3'
  seq 7 65534 | awk '{ print $1 ": jump " $1 - 1 }'
} | assemble backward
for chain in forward backward; do
  timeout 10 "$PROGRAM" check "$chain" sender > out || true
  grep -q 'both arms wait to send' out
done

# The most names, each of the greatest length.
{ seq -f 'move %0255g' 65534; echo 'end: receive part -> end'; } | assemble names
expect_check 1 'STUCK after 4,000 messages' sender names

# A file that's larger than any program is refused, with a header or without, whatever the limit.
for start in /dev/null sender; do
  cat "$start" > huge
  truncate -s 200M huge
  for command in 'list huge' 'check sender huge' 'check huge sender -m 2M'; do
    code=0
    "$PROGRAM" $command > out 2>&1 || code=$?
    if [ "$code" != 2 ] || ! grep -q '^converse: huge: ' out; then
      echo "$command: expected a refusal, but got $code: $(head -n 1 out)"
      exit 1
    fi
  done
done

# Each part passes a large diagnosis that the exchange never enters. Tracing takes about a second.
{
  echo 'top: send part; sense fault -> diagnose; wait: add c2 1; below c2 30 -> wait; set c2 0'
  echo "add c0 1; below c0 30000 -> top; halt; diagnose: $(diagnosis 19); jump top"
} | assemble diagnosing
echo 'top: receive part -> top' | assemble taking
timeout 60 "$PROGRAM" check diagnosing taking --memory 1G > out || true
grep -q 'STUCK after 30,000 messages' out

# A hundred million readings, which fold within each leg.
{
  echo 'top: set c0 0; poll: sense s -> next; next: add c0 1; below c0 50000 -> poll'
  echo 'send part; jump top'
} | assemble patient
echo 'top: receive part; add c0 1; below c0 2000 -> top; halt' | assemble leaving
expect_check 1 ' 2000. A -> B: part' patient leaving
[ "$(grep -cx ' *... the last line, 49,999 more times' out)" = 2001 ]

# One loop polls as many sensors as a command line can comfortably name, and needs them all frozen.
{ echo 'top:'; seq -f 'sense s%g -> go' 20000; echo 'jump top; go: send part; jump top'; } |
  assemble polling
freezes=$(seq -f ' --freeze A:s%g=off' 19999)
expect_check 0 'A:s19998=off, A:s19999=off.' polling taking $freezes
expect_check 1 's19999 stays off and s20000 stays off.' polling taking $freezes \
  --freeze A:s20000=off

# As many again that hold nothing, beside two that only fit one at a time. A check for each of them
# would take minutes.
chore='sense dirty -> top; add c0 1; below c0 5000 -> top; set c0 0; w: sense s -> w; jump top'
{ seq -f 'sense s%g -> top' 19999; echo "top: send part; $chore"; } | assemble washing
echo "top: receive part; $chore" | assemble emptying
timeout 30 "$PROGRAM" check washing emptying --freeze A:s=on $freezes --freeze B:s=on -m 128M \
  > out || true
grep -q 'STUCK after 5,000 messages' out

# The largest search again, with a freeze in each arm.
{ echo 'w: sense s -> x; x:'; sender 4001; } | assemble sensing_sender
{ echo 'w: sense s -> x; x:'; receiver 5003 'part, last'; } | assemble sensing_receiver
expect_check 0 'freeze: A:s=on, B:s=on.' sensing_sender sensing_receiver \
  --freeze A:s=on --freeze B:s=on

# A survey of over a thousand sensors, each with a loop of its own, in little memory.
{ seq 1001 | sed 's/.*/w&: sense s& -> w&; send part/'; echo 'jump w1'; } | assemble waiting
"$PROGRAM" survey waiting taking --memory 16M > out || true
grep -qx 'A:s1001=on STUCK after 1,000 messages' out
[ "$(tail -n 1 out)" = 'Approved: 1,001. Stuck: 1,001. Undecided: 0.' ]

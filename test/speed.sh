#!/bin/sh
# Checks that tracing an exchange takes about as long as reducing its program, however often the
# exchange passes a large routine. It compares processor time, so a busy machine doesn't matter.
set -eu

. "$(dirname "$0")/measuring.sh"
. "$(dirname "$0")/programs.sh"

# Runs the program with these arguments, and sets $centiseconds.
time_run() {
  /usr/bin/time -f '%U %S' -o times timeout 60 "$PROGRAM" "$@" > out || true
  centiseconds=$(tail -n 1 times | awk '{ print int(($1 + $2) * 100) }')
}

# Takes the large program, how many messages it takes to get stuck, a limit, and the check's files.
expect_quick() {
  time_run machine "$1" -m "$3"
  allowed=$((3 * centiseconds + 30))
  time_run check "$4" "$5" -m "$3"
  if ! grep -q "^STUCK after $2 messages" out || [ "$centiseconds" -gt "$allowed" ]; then
    echo "check $4 $5 took ${centiseconds}0 ms of ${allowed}0, and said: $(head -n 1 out)"
    exit 1
  fi
}

echo 'top: receive part -> top, alarm -> top, full -> top' | assemble taker

assemble dwelling << 'END'
top:    send part
        sense fault -> test
        set c1 0
dwell:  add c1 1
        below c1 1000 -> dwell
        add c0 1
        below c0 5000 -> top
        halt
test:   set c0 0
        set c2 0
        set c3 0
again:  sense good -> pass
        add c2 1
        below c2 500 -> again
        send alarm
        jump top
pass:   add c3 1
        below c3 500 -> again
        jump top
END
expect_quick dwelling 5,000 2G dwelling taker

{
  echo 'top: send part; sense fault -> test; wait: add c2 1; below c2 30 -> wait; set c2 0'
  echo "add c0 1; below c0 30000 -> top; halt; test: $(diagnosis 19)"
  echo 'sense bad -> alarm; jump top; alarm: send alarm; jump top'
} | assemble diagnosing
expect_quick diagnosing 30,000 1G diagnosing taker

# Each way that the routine can end, with each kind of counter beside it: one that ends the
# exchange, one that the machine merges away, and one that it keeps a part of. Either arm has it.
echo 'top: receive part, alarm, full; add c0 1; below c0 5000 -> top; halt' | assemble counter
alarm='send alarm; jump top'
choice="sense bad -> top; $alarm"
tray='tray: add c3 1; below c3 3 -> top; set c3 0; send full; jump top'
for ending in 'jump top' 'jump poll' "$alarm" "$choice" "sense retry -> poll; $choice"; do
  for counting in 'below c0 5000 -> top; halt' 'below c0 6000 -> top; set c0 0; jump top' \
    "below c0 1999 -> tray; set c0 0; $tray"; do
    {
      echo 'top: send part; poll: sense fault -> test; wait: add c2 1; below c2 30 -> wait; set c2 0'
      echo "add c0 1; $counting; test: set c3 0; $(diagnosis 16)"
      echo "rest: add c2 1; below c2 50 -> rest; set c2 0; $ending"
    } | assemble routine

    # One arm's count ends the exchange. If both did, the search would take longer than tracing.
    case $counting in
      *halt) partner=taker ;;
      *) partner=counter ;;
    esac
    expect_quick routine 5,000 512M routine $partner
    expect_quick routine 5,000 512M $partner routine
  done
done

# A routine that ends by counting the tray again, so that it can lead to every message.
{
  echo 'top: send part; sense fault -> test; wait: add c2 1; below c2 30 -> wait; set c2 0'
  echo 'counted: add c0 1; below c0 400 -> top; set c0 0; send full; jump top'
  echo "test: $(diagnosis 18); rest: add c2 1; below c2 50 -> rest; set c2 0"
  echo 'recount: sense empty -> counted; add c0 1; below c0 399 -> recount; jump counted'
} | assemble recounting
expect_quick recounting 5,000 512M recounting counter

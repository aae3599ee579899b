# What the scripts that measure memory or time share.

if ! /usr/bin/time -f %M -o peak true; then
  echo "measuring peak memory needs GNU time" > "$SKIP_FILE"
  exit 0
fi

# Assembles standard input to the named file. A semicolon stands for a line break.
assemble() {
  tr ';' '\n' > source.asm
  "$PROGRAM" assemble source.asm -o "$1"
}

# What `measure` runs, with any options but the limit.
command=check

# Checks two programs at $limit_kib, and sets $code and $peak_kib.
measure() {
  code=0
  /usr/bin/time -f %M -o peak "$PROGRAM" $command "$1" "$2" -m "${limit_kib}K" > /dev/null 2>&1 ||
    code=$?
  peak_kib=$(tail -n 1 peak)
  if [ "$peak_kib" -gt "$limit_kib" ]; then
    echo "$command $1 $2 took ${peak_kib}K, with a limit of ${limit_kib}K"
    exit 1
  fi
}

# Takes the exit code that the pair ends with when it has enough memory, and the two programs.
expect_within_limits() {
  limit_kib=$((4 << 20))
  measure "$2" "$3"
  if [ "$code" != "$1" ]; then
    echo "$command $2 $3: expected $1, but got $code"
    exit 1
  fi

  expect_within_lower_limits "$@"
}

# The same, from the last peak down.
expect_within_lower_limits() {
  while [ "$limit_kib" -gt 2048 ]; do
    limit_kib=$((peak_kib > 2048 ? peak_kib - 1 : 2048))
    measure "$2" "$3"
    if [ "$code" != "$1" ] && [ "$code" != 3 ]; then
      echo "$command $2 $3: expected $1 or 3 at ${limit_kib}K, but got $code"
      exit 1
    fi
  done
}

# Takes some instructions, how many hundreds of times to run them, and what to do after that.
repeat() {
  echo "top: $1; add c0 1; below c0 100 -> top; set c0 0; add c1 1; below c1 $2 -> top; $3"
}

seed=1

# Sets $drawn to a number below the one that it takes.
draw() {
  seed=$((seed * 48271 % 2147483647))
  drawn=$((seed % $1))
}

# Takes two instructions that pass messages, and sets $body to some code that uses them.
draw_body() {
  draw 4
  case $drawn in
    0) body=$1 ;;
    1) body="sense s -> top; $1" ;;
    2) body="sense s -> x; $2; x: $1" ;;
    3) body="move m; below c0 99 -> x; $1; x:" ;;
  esac
}

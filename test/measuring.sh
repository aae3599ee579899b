# What the scripts that measure memory or time share.

if ! /usr/bin/time -f %M -o peak true; then
  echo "measuring peak memory needs GNU time" > "$SKIP_FILE"
  exit 0
fi

# Takes a limit in KiB, and the program's other arguments. Fails if the run passes that limit, and
# otherwise sets $code and $peak_kib.
measure() {
  local limit_kib="$1"
  shift
  code=0
  /usr/bin/time -f %M -o peak "$PROGRAM" "$@" -m "${limit_kib}K" > /dev/null 2>&1 || code=$?
  peak_kib=$(tail -n 1 peak)
  if [ "$peak_kib" -gt "$limit_kib" ]; then
    echo "$* took ${peak_kib}K, with a limit of ${limit_kib}K"
    exit 1
  fi
}

# Takes an exit code, and then what `measure` takes. The run has to end with that code.
expect_exit() {
  local expected="$1" limit_kib="$2"
  shift 2
  measure "$limit_kib" "$@"
  if [ "$code" != "$expected" ]; then
    echo "$*: expected $expected at ${limit_kib}K, but got $code"
    exit 1
  fi
}

# Takes the same, but lets a run be undecided. After the first run, each has a limit just under the
# last one's peak, down to 2M.
step_down() {
  local expected="$1" limit_kib="$2"
  shift 2
  while true; do
    limit_kib=$((limit_kib > 2048 ? limit_kib : 2048))
    measure "$limit_kib" "$@"
    if [ "$code" != "$expected" ] && [ "$code" != 3 ]; then
      echo "$*: expected $expected or 3 at ${limit_kib}K, but got $code"
      exit 1
    fi

    if [ "$limit_kib" = 2048 ]; then return; fi
    limit_kib=$((peak_kib - 1))
  done
}

# Takes the exit code that a run ends with when it has enough memory, and the program's arguments.
expect_within_limits() {
  local expected="$1"
  shift
  expect_exit "$expected" $((4 << 20)) "$@"
  step_down "$expected" $((peak_kib - 1)) "$@"
}

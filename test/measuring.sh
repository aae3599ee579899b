# What the scripts that measure memory or time share.

if ! /usr/bin/time -f %M -o peak true; then
  echo "measuring peak memory needs GNU time" > "$SKIP_FILE"
  exit 0
fi

# What `measure` runs, with any options but the limit.
command=check

# Checks two programs at $limit_kib, and sets $code and $peak_kib.
measure() {
  code=0
  /usr/bin/time -f %M -o peak "$PROGRAM" $command "$1" "$2" -m "${limit_kib}K" > /dev/null 2>&1 ||
    code=$?
  peak_kib=$(tail -n 1 peak)
  if [ "$peak_kib" -gt "$limit_kib" ]; then
    echo "$command $1 $2 took ${peak_kib}K, with a limit of ${limit_kib}K"
    exit 1
  fi
}

# Takes the exit code that the pair ends with when it has enough memory, and the two programs.
expect_within_limits() {
  limit_kib=$((4 << 20))
  measure "$2" "$3"
  if [ "$code" != "$1" ]; then
    echo "$command $2 $3: expected $1, but got $code"
    exit 1
  fi

  expect_within_lower_limits "$@"
}

# The same, from the last peak down.
expect_within_lower_limits() {
  while [ "$limit_kib" -gt 2048 ]; do
    limit_kib=$((peak_kib > 2048 ? peak_kib - 1 : 2048))
    measure "$2" "$3"
    if [ "$code" != "$1" ] && [ "$code" != 3 ]; then
      echo "$command $2 $3: expected $1 or 3 at ${limit_kib}K, but got $code"
      exit 1
    fi
  done
}

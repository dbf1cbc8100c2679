# The three hostile_ scripts source this. Each runs one mode of bench/hostile.stet, which fails if a
# call on one core isn't done in time. They're apart so that they run side by side.

work=$(mktemp -d)
trap 'rm -r "$work"' EXIT
stet build bench/hostile.stet -o "$work/hostile"

# `outcomes THREADS ARGUMENTS...` runs the benchmark, and prints its report without the times.
outcomes() {
  threads=$1
  shift
  STET_CORES=$threads "$work/hostile" "$@" > "$work/report"
  cat "$work/report" >&2
  sed 's/ ([0-9]* ms)$//' "$work/report"
}

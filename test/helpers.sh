# The scripts here share these. Each run of the built program leaves its report in the file out.

here=$(dirname "$0")

# usage: run_within SECONDS TRACE NAME
run_within() {
  timeout "$1" "$PROGRAM" "$2" > out || { echo "$3: it failed, or took over $1 s"; exit 1; }
}

# Runs a command, and sets `took` to its milliseconds.
timed() {
  start=$(date +%s%N)
  "$@"
  took=$((($(date +%s%N) - start) / 1000000))
}

# Runs the program with these arguments, and sets `best` to the least milliseconds of three tries.
best_of_three() {
  best=999999
  for _ in 1 2 3; do
    timed "$PROGRAM" "$@" > out
    [ $took -ge $best ] || best=$took
  done
}

expect_checksum() {
  [ "$(cksum < out)" = "$1" ] || { echo 'the report has changed:'; head -n 20 out; exit 1; }
}

# Prints the right answer, which a generator leaves in a comment on its trace's last line.
answer_in() { tail -n 1 "$1" | tr -d '# '; }

# usage: expect_best_advice GENERATOR TOTAL OFFSET SLOWDOWN KIND...
#
# Runs session.trace with each kind of lines that GENERATOR adds, and compares it with the kind
# `none`. The bytes in the report's line that starts with TOTAL have to differ by the kind's answer
# plus OFFSET, and it may take SLOWDOWN times as long.
expect_best_advice() {
  generator=$1 total=$2 offset=$3 slowdown=$4
  shift 4

  start=$(date +%s)
  run_kind none 60
  limit=$((slowdown * ($(date +%s) - start + 1)))
  base=$((bytes + offset))

  for kind in "$@"; do
    run_kind "$kind" $limit
    expected=$((base + $(answer_in trace)))
    [ "$bytes" = $expected ] || { echo "$kind: $total is $bytes bytes, not $expected"; exit 1; }
  done
}

# This is a step of expect_best_advice. It sets `bytes` for one kind, given a limit in seconds.
run_kind() {
  python3 "$here/$generator" "$1" | cat session.trace - > trace
  run_within "$2" trace "$1"
  bytes=$(sed -n "s/^$total: \([0-9,]*\) .*/\1/p" out | tr -d ,)
}

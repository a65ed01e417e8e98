#!/bin/sh
# Runs the built program, $PROGRAM, on real cores and at real sizes. It starts in an empty folder.
set -eu

# Runs the program, saves what it prints in the files out and err, and checks its exit code.
expect_exit() {
  expected_code=$1
  shift
  code=0
  "$PROGRAM" "$@" > out 2> err || code=$?
  if [ "$code" != "$expected_code" ]; then
    echo "$*: expected exit code $expected_code, but got $code: $(head -c 500 err)"
    exit 1
  fi
}

expect_text() {
  grep -qF -- "$2" "$1" || { echo "expected '$2' in $1, but got: $(head -c 500 "$1")"; exit 1; }
}

printf 'ann dad mom\nbo dad mom\ndad\nmom\n' > siblings
seq 22 | sed 's/$/ 1.6/' > genome

# The same seed gives the same bytes again, and on one core.
expect_exit 0 siblings genome ann bo --seed 9 --max-error 0.05
expect_text out 'Number of shared segments'
"$PROGRAM" siblings genome ann bo --seed 9 --max-error 0.05 | diff out -
if taskset -c 0 true 2> /dev/null; then
  taskset -c 0 "$PROGRAM" siblings genome ann bo --seed 9 --max-error 0.05 | diff out -
fi

# A million trials with every percentile and 5,000 cuts, which also don't depend on the cores.
printf '1 1\n2 0.5\n' > small
set -- siblings small ann bo --seed 9 --max-error 0.0005 --min-segment 0.07 \
  --percentiles "$(seq 999 | sed 's/$/e-1/' | paste -sd, -)" \
  --bands "$(seq 3 3 15000 | sed 's/$/e-4/' | paste -sd, -)"
expect_exit 3 "$@"
expect_text out 'from 1,000,000 trials, counting segments of at least 0.07 morgans'
[ "$(grep -c '^Total at percentile' out) $(grep -c '^Chance of a total' out)" = '999 5001' ]
if taskset -c 0 true 2> /dev/null; then
  taskset -c 0 "$PROGRAM" "$@" 2> err | diff out -
fi

# The same run in centimorgans has the same chances.
chances() { awk '/^Chance/ { print $(NF - 1), $NF }' out; }
chances > chances_in_morgans
expect_exit 3 siblings small ann bo --seed 9 --max-error 0.0005 --min-segment 7 --centimorgans \
  --percentiles "$(seq 999 | sed 's/$/e-1/' | paste -sd, -)" \
  --bands "$(seq 3 3 15000 | sed 's/$/e-2/' | paste -sd, -)"
expect_text out 'from 1,000,000 trials, counting segments of at least 7 cM'
chances | diff chances_in_morgans -

# A line of 100,000 generations, and then the same line closed into a loop.
awk 'BEGIN { for (i = 1; i < 100000; i++) print "p" i, "p" i + 1, "?" }' > line
echo '1 0.01' > short
{ cat line; echo 'p100000'; } > deep
expect_exit 3 deep short p1 p100000 --seed 1 --max-error 0.1 --max-trials 100
expect_text out 'withheld  unknown'
{ cat line; echo 'p100000 p1 ?'; } > loop
expect_exit 1 loop short p1 p2 --seed 1 --max-error 0.1
expect_text err 'p1 is their own ancestor: p1 is a child of p2, who is a child of p3,'
expect_text err 'who is a child of p100000, who is a child of p1'

# Sixty generations of sibling marriages have 2^60 lines of descent, and leave one source.
awk 'BEGIN { print "m0"; print "f0"
  for (i = 1; i <= 60; i++) { print "m" i, "m" i - 1, "f" i - 1; print "f" i, "m" i - 1, "f" i - 1 } }' > inbred
expect_exit 0 inbred genome m60 f60 --seed 1 --max-error 1 --max-trials 100
expect_text out 'Fraction of DNA shared        1.000'

# Writes the file cousins: two first cousins, with their ancestors for this many generations.
write_cousins() {
  awk -v generations="$1" 'function fill(name, left) {
      if (left == 0) { print name; return }
      print name, name "f", name "m"; fill(name "f", left - 1); fill(name "m", left - 1)
    }
    BEGIN { print "cleo carl ann\ndan bob dora\nann george greta\nbob george greta"
      fill("carl", generations - 1); fill("dora", generations - 1)
      fill("george", generations - 2); fill("greta", generations - 2) }' > cousins
}

# Remote ancestors add nothing to a trial's time, whether the tree has 768 people or 196,608. To drop genes
# through all of the larger one would take hours.
printf '%s\n' 2.86 2.69 2.23 2.15 2.04 1.92 1.87 1.68 1.66 1.81 1.58 \
  1.75 1.26 1.20 1.42 1.34 1.28 1.18 1.08 1.08 0.63 0.74 | awk '{ print NR, $0 }' > human
cat > expected <<'END'
cleo and dan, from 46,000 trials
                              estimate  standard error
Fraction of DNA shared        0.124918  0.000100
  standard deviation          0.021421  0.000071
Number of shared segments     40.948    0.025
  standard deviation          5.337     0.018
Their total length (morgans)  8.8567    0.0071
  standard deviation          1.5188    0.0050
Their mean length (morgans)   0.21629   0.00015
Chance of sharing any DNA     1.000000  0.000065
END
for generations in 8 16; do
  write_cousins $generations
  timeout 60 "$PROGRAM" cousins human cleo dan --seed 1 --max-error 0.025 > out
  diff expected out
done

# A run that's stopped keeps its finished reports, in a file or a pipe. Dad's three need no more than
# one batch each, and ann and bo's never ends.
set -- --seed 1 --max-error 1e-9 --max-trials 1000000000000
{
  "$PROGRAM" siblings genome dad ann "$@"; echo
  "$PROGRAM" siblings genome dad bo "$@"; echo
  "$PROGRAM" siblings genome dad mom "$@"
} > finished
mkfifo pipe
for signal in INT TERM HUP; do
  for target in kept pipe; do
    : > kept
    if [ $target = pipe ]; then cat pipe > kept & fi
    timeout 60 "$PROGRAM" siblings genome dad ann bo mom "$@" > $target &
    run=$!
    for _ in $(seq 200); do cmp -s finished kept && break; sleep 0.1; done
    kill -s $signal $run
    wait
    diff finished kept || { echo "reports were lost after $signal, with output to $target"; exit 1; }
  done
done

# Output that can't be written gives exit code 101, even if an estimate is withheld.
for limit in 1 1e-9; do
  code=0
  "$PROGRAM" siblings genome ann bo dad --seed 1 --max-error $limit --max-trials 100 \
    > /dev/full 2> err || code=$?
  [ $code = 101 ] || { echo "lost output gave exit code $code with a limit of $limit"; exit 1; }
done

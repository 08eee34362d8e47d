#!/bin/sh
# Runs the sample, and logs far larger than the spec's, through the built program.
set -eu

exits_with() {
  expected_code=$1
  shift
  code=0
  "$PROGRAM" "$@" || code=$?
  [ "$code" = "$expected_code" ] || { echo "$*: exit code $code, not $expected_code" >&2; exit 1; }
}

# Checks that both commands exit with $3, or else 0, that the chain adds up, and that the SVG is
# valid XML.
check() {
  exits_with "${3:-0}" chain "$1" > chain.txt
  grep -qF " = $2 ms" chain.txt || { echo "$1: expected $2 ms: $(tail -n 2 chain.txt)"; exit 1; }
  tr -d , < chain.txt | awk '/ queued \+ / { adds_up = $1 + $4 == $7 } END { exit !adds_up }'
  exits_with "${3:-0}" chart "$1" -o chart.svg
  python3 -c 'import xml.etree.ElementTree as tree; tree.parse("chart.svg")'
}

# Checks that replaying $1 with the options from $3 on takes $2 ms, and that its saved log agrees.
check_replay() {
  log=$1 ms=$2
  shift 2
  exits_with 0 replay "$log" -o replayed.csv "$@" > figures.txt
  grep -q "^Replayed as asked .*: $ms ms" figures.txt || { echo "$log $*: expected $ms ms"; cat figures.txt; exit 1; }
  check replayed.csv "$ms"
}

expect_count() {
  count=$(grep -c "$1" chart.svg || true)
  [ "$count" = "$2" ] || { echo "expected $2 of $1, but got $count"; exit 1; }
}

"$PROGRAM" sample > sample.csv
check sample.csv 2,400,647
check_replay sample.csv 2,136,454 --scale 'link app=50'

# 200,000 tiny steps on 50 workers, and a last one that needs them all.
awk 'BEGIN {
  print "step,worker,start,end,needs"
  for (n = 0; n < 200000; n++) printf "s%d,w%d,%d,%d,\n", n, n % 50, int(n / 50) * 600, int(n / 50) * 600 + 590
  printf "all,w0,2400000,2400001,"
  for (n = 0; n < 200000; n++) printf "s%d;", n
  print ""
}' > wide.csv
check wide.csv 2,400,001
expect_count "class='merged' .*<title>" 50
check_replay wide.csv 118,000,001 --workers 1
check_replay wide.csv 296 --workers 1000000 --scale 's*=50' --order longest
{ echo 'build 812'; cat wide.csv; } > titled.csv
tail -n +2 titled.csv | exits_with 2 chart - -o titled.csv
tail -n +2 titled.csv | cmp - wide.csv

# The same steps, with a worker for each. They tie for the busiest, so the first ten keep lanes.
awk -F, 'NR > 1 { $2 = "pod-" NR } 1' OFS=, wide.csv > pods.csv
exits_with 0 chart pods.csv --lanes 10 -o chart.svg
expect_count ">1 step, 0% busy<" 10
expect_count ">199,991 other workers<" 1
expect_count ">199,991 steps<" 1
expect_count "class='merged' .*<title>199,989 steps in 39m 59.99s<" 1
expect_count "class='chain-step'" 2

# 50,000 tiny steps that are all on the chain, last first.
awk 'BEGIN {
  print "step,worker,start,end,needs"
  for (n = 49999; n >= 0; n--) printf "s%d,w%d,%d,%d,%s\n", n, n % 8, n * 48, n * 48 + 40, n ? "s" (n - 1) : ""
}' > deep.csv
check deep.csv 2,399,992
expect_count "class='chain-step'" 50000
expect_count "<text .*<title>" 49980
exits_with 0 chart deep.csv --lanes 1 -o chart.svg
expect_count "class='chain-step'" 50000

# The same chain, and a step that needs it all but is recorded as starting before most of it.
{ cat deep.csv; echo 'link,w8,1000,2400000,s49999'; } > skewed.csv
check skewed.csv 2,400,000 1
grep -qxF '160 queued + 2,399,840 running = 2,400,000 ms' chain.txt
expect_count "class='chain-step'" 50001
expect_count "<text .*<title>" 49981

# A step that started before 50,000 of its prerequisites ended, which are all listed.
awk 'BEGIN {
  print "step,worker,start,end,needs"
  for (n = 0; n < 50000; n++) printf "s%d,w%d,%d,%d,\n", n, n % 8, n, n + 1
  printf "early,w8,0,1,"
  for (n = 0; n < 50000; n++) printf "s%d;", n
  print ""
}' > early.csv
exits_with 1 chain early.csv > chain.txt 2> cases.txt
[ "$(sort -u cases.txt | grep -c 'bad data: "early" started')" = 50000 ]

# A chain of 50,000 of the longest steps, whose total doesn't fit in 64 bits.
awk -F, 'NR > 1 { $3 = "-999999999999999"; $4 = "999999999999999" } 1' OFS=, deep.csv > endless.csv
exits_with 2 replay endless.csv --scale '*=1000' 2> refusal.txt
grep -qF 'too long' refusal.txt

# Names that XML can't hold as they are.
printf 'step,worker,start,end,needs\n<a>&\001\357\277\277,]]>,0,5,\n' > odd.csv
check odd.csv 5

# The same name, among the chain's other steps.
{ cat odd.csv; printf 's1,w,10,20,<a>&\001\357\277\277\n'; } > odd_chain.csv
awk 'BEGIN { for (n = 2; n <= 20; n++) printf "s%d,w,%d0,%d0,s%d\n", n, n, n + 1, n - 1 }' >> odd_chain.csv
check odd_chain.csv 210
expect_count "<text .*>&lt;a&gt;&amp;.*<title>&lt;a&gt;&amp;" 1

#!/bin/sh
# Tests the output and exit codes of the built program, $PROGRAM. It runs in an empty folder.
set -eu

# Runs a command, saves what it prints in the files out and err, and checks its exit code.
expect_exit() {
  expected_code=$1
  shift
  code=0
  "$@" > out 2> err || code=$?
  if [ "$code" != "$expected_code" ]; then
    echo "$*: expected exit code $expected_code, but got $code: $(cat err)"
    exit 1
  fi
}

expect_text() {
  grep -qF -- "$2" "$1" || { echo "expected '$2' in $1, but got: $(cat "$1")"; exit 1; }
}

printf 'step,worker,start,end,needs\na,w1,0,50,\nb,w2,60,90,a\n' > good.csv
expect_exit 0 "$PROGRAM" chain good.csv
expect_text out '10 queued + 80 running = 90 ms'

printf 'step,worker,start,end,needs\na,w1,0,50,\nb,w2,40,90,a\n' > skewed.csv
expect_exit 1 "$PROGRAM" chain skewed.csv
expect_text err 'bad data: "b" started 10ms before'

expect_exit 2 "$PROGRAM" chain missing
expect_text err 'no such file or folder'

expect_exit 3 sh -c '"$PROGRAM" replay good.csv > /dev/full'
expect_text err "can't write the output"

expect_exit 0 "$PROGRAM" --help
expect_text out usage

# However the log and --out are reached, the output isn't saved if they're the same file.
cp good.csv log.csv
ln -s log.csv soft.csv
ln log.csv hard.csv
for log in log.csv soft.csv hard.csv /dev/stdin -; do
  for out in log.csv "$PWD/log.csv" soft.csv hard.csv; do
    expect_exit 2 "$PROGRAM" chart "$log" -o "$out" < log.csv
    expect_text err '--out would overwrite the log'
    expect_exit 2 "$PROGRAM" replay "$log" -o "$out" < log.csv
    expect_text err '--out would overwrite the log'
    cmp good.csv log.csv
  done

  cp skewed.csv other.csv
  rm -f new.svg
  for out in other.csv new.svg; do
    expect_exit 0 "$PROGRAM" chart "$log" -o "$out" < log.csv
    expect_text "$out" '2 steps on 2 workers took 90ms.'
  done

  # A copy of the log can be replaced if the log's own file was named.
  cp good.csv copy.csv
  if [ "$log" = - ]; then
    expect_exit 2 "$PROGRAM" chart - -o copy.csv < log.csv
    cmp good.csv copy.csv
  else
    expect_exit 0 "$PROGRAM" chart "$log" -o copy.csv < log.csv
    expect_text copy.csv '2 steps on 2 workers took 90ms.'
  fi
done

# Checks that the shell line $1 is refused, and leaves titled.csv and log.csv as they were.
expect_log_is_kept() {
  expect_exit 2 sh -c "$1"
  [ "$(cat out err)" = 'buildwait: --out would overwrite the log' ]
  cmp good.csv log.csv
  { echo 'build 812'; cat good.csv; } | cmp - titled.csv
}

# In these, the program can't tell which file its log came from.
{ echo 'build 812'; cat good.csv; } > titled.csv
for command in chart replay; do
  export command
  expect_log_is_kept '{ read -r title; "$PROGRAM" $command - -o titled.csv; } < titled.csv'
  expect_log_is_kept '"$PROGRAM" $command - -o log.csv <> log.csv'
  expect_log_is_kept 'cat log.csv | "$PROGRAM" $command - -o log.csv'
done

# A pipe hides its file just as well if it has a name.
expect_log_is_kept 'cat log.csv | "$PROGRAM" chart /dev/stdin -o log.csv'
expect_log_is_kept 'tail -n +2 titled.csv | "$PROGRAM" replay /dev/fd/3 -o titled.csv 3<&0'

# Only a regular file is read to see how it ends, since reading a pipe would wait for ever.
mkfifo pipe
timeout 20 cat pipe > piped.svg &
expect_exit 0 timeout 20 "$PROGRAM" chart - -o pipe < log.csv
wait
expect_text piped.svg '2 steps on 2 workers took 90ms.'

#!/bin/sh
# Tests the output and exit codes of the built program, $PROGRAM. It runs in an empty folder.
set -eu

# Runs a command, saves what it prints in the files out and err, and checks its exit code.
expect_exit() {
  expected_code=$1
  shift
  code=0
  "$@" > out 2> err || code=$?
  if [ "$code" != "$expected_code" ]; then
    echo "$*: expected exit code $expected_code, but got $code: $(cat err)"
    exit 1
  fi
}

expect_text() {
  grep -qF -- "$2" "$1" || { echo "expected '$2' in $1, but got: $(cat "$1")"; exit 1; }
}

map() {
  "$PROGRAM" --base-radius 300 --top-radius 0 --height 400 --at-height 200 --tolerance 0.1 "$@"
}

printf 'outline I\n0 0\n0 50\n' > in
expect_exit 0 map in -o points.csv
expect_text points.csv 'I,120.000000,0.000000,240.000000,50.000000,0.000000,50.000000'

ln -s in link
expect_exit 2 map in -o link
expect_text in 'outline I'

# However the drawing gets in and the points get out, the drawing is left as it was.
cp in original
for command in 'map -o in < in' 'map -o link < in' 'map -o in < link' 'map -o in <> in' \
    'cat in | map -o in' 'map in >> in' 'map in 1<> in' 'map -o /dev/fd/3 < in 3<> in'; do
  expect_exit 2 eval "($command)"
  cmp in original
done

# So is one that begins with its baseline.
{ echo 'baseline 20'; cat in; } > row
cp row original
expect_exit 2 eval '(map row >> row)'
cmp row original

# So is artwork in any other format, even if standard output goes to it too.
gzip < in > sign.gz
cp sign.gz original
ln -s sign.gz artwork
for command in 'gzip -dc sign.gz | map -o sign.gz' 'map in -o artwork' \
    'map in -o sign.gz >> sign.gz'; do
  expect_exit 2 eval "($command)"
  expect_text err overwrite
  cmp sign.gz original
done

# A standard stream can add the points to other text, under any of its names, but not to a drawing.
for stream in '>>' '-o /dev/stdout >>' '-o /dev/fd/1 >>' '-o /proc/self/fd/1 >>' \
    '-o /dev/stderr 2>>' '-o /dev/fd/2 2>>' '-o /proc/self/fd/2 2>>'; do
  echo notes > log
  expect_exit 0 eval "(map in $stream log)"
  { echo notes; cat points.csv; } | cmp - log
  cp in other
  expect_exit 2 eval "(map in $stream other)"
done

# Looking at where the points go doesn't get in the way of a file, a pipe or a device.
for command in 'map -o points.csv < in && cat points.csv' 'map < in' 'map in | cat' \
    'map in -o /dev/stdout | cat' 'map in > /dev/null && map in >> out'; do
  expect_exit 0 eval "($command)"
  cmp out points.csv
done

# A descriptor's file is written where it stands, so the last look finds this run's own points in it.
printf 'outline wide\n-200 -100\n200 -100\n0 240\n' > wide
ln -s /dev/stdout stream
map --tolerance 0.00001 wide > many.csv
for redirection in '-o /dev/fd/3 3>' '-o stream >'; do
  expect_exit 0 eval "(map --tolerance 0.00001 wide $redirection direct.csv)"
  cmp direct.csv many.csv
done

# Points that were lost on the way out don't pass for a whole sign.
if [ -c /dev/full ]; then
  expect_exit 3 eval '(map in > /dev/full)'
fi

printf 'outline O\n-50 200\n50 200\n0 300\n' > ring
expect_exit 1 map ring
expect_text err 'outline "O" encloses the apex'

expect_exit 2 map missing
expect_text err 'no such file or folder'

expect_exit 0 "$PROGRAM" --help
expect_text out usage

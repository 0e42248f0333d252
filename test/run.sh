#!/bin/sh
# Tests the output and exit codes of the built program, $PROGRAM. It runs in an empty folder.
set -eu

# Runs a command, saves what it prints in the files out and err, and checks its exit code.
expect_exit() {
  expected_code=$1
  shift
  code=0
  "$@" > out 2> err || code=$?
  if [ "$code" != "$expected_code" ]; then
    echo "$*: expected exit code $expected_code, but got $code: $(cat err)"
    exit 1
  fi
}

expect_text() {
  grep -qF -- "$2" "$1" || { echo "expected '$2' in $1, but got: $(cat "$1")"; exit 1; }
}

make_scan="$(dirname "$0")/make_scan.py"
drawing='--bottom 4300 --top 3900 --length 24000 --tolerance 8 --max-ovalness 25 --max-dent 4'

# The figures that are expected here are those that make_scan.py builds the section from.
python3 "$make_scan" 2000000 > faulty.xyz
expect_exit 1 "$PROGRAM" faulty.xyz $drawing
expect_text out 'Points       2,000,000: '
expect_text out 'Excluded     40,000 off the wall, '
expect_text out 'Center line  from x 5000.0, y -3000.0 mm, settled'
expect_text out 'Tilt         3.00 mm/m toward 60 deg'
expect_text out 'too oval         22000..24000 mm'
expect_text out '(0.90%) at 23750..24000 mm, widest at 30 deg'
expect_text out 'dent             6500..7750 mm    185..220 deg'
test "$(grep -c '^  dent\|^  bulge' out)" = 1

# A pipe delivers the scan in other pieces than a file does.
cat faulty.xyz | "$PROGRAM" - $drawing > piped || test $? = 1
diff out piped
cat faulty.xyz | "$PROGRAM" /dev/stdin $drawing > piped || test $? = 1
diff out piped
"$PROGRAM" - $drawing < faulty.xyz > redirected || test $? = 1
diff out redirected

# Laid along x, it has the same faults at the same places, since its +x side comes out on top.
awk '{ printf "%s %.2f %s\n", $3, -$2, $1 }' faulty.xyz > lying.xyz
expect_exit 1 "$PROGRAM" lying.xyz $drawing --find --max-length-error 15 --max-diameter-error 1
expect_text out 'Points       2,000,000: '
expect_text out 'Excluded     40,000 off the wall, '
expect_text out 'too oval         22000..24000 mm'
expect_text out 'dent             6500..7750 mm    185..220 deg'
test "$(grep -c '^  dent\|^  bulge' out)" = 1
grep -Eq '^Length +(23999|24000)\.[0-9] mm .*, within 15 mm$' out
test "$(grep -c 'size .*, within 1 mm$' out)" = 2

# A bad line keeps its number, many batches into the file.
sed '1500001s/ /,/' faulty.xyz > damaged.xyz
expect_exit 2 "$PROGRAM" damaged.xyz $drawing
expect_text err 'line 1500001:'

# An export gives the report of its bare points, from a file or a pipe.
"$PROGRAM" faulty.xyz $drawing > bare || test $? = 1
awk 'NR % 500000 == 1 { print 500000 } { print $0, "-1203 90 90 90" }' faulty.xyz > faulty.pts
{ echo 'X,Y,Z'; tr ' ' ',' < faulty.xyz; } > faulty.csv
for export in faulty.pts faulty.csv; do
  expect_exit 1 "$PROGRAM" $export $drawing
  diff bare out
  cat $export | expect_exit 1 "$PROGRAM" - $drawing
  diff bare out
done

# So it does where a thin strip of wall is looked for in a sample of a dense floor.
python3 "$(dirname "$0")/make_strip.py" > strip.xyz
find_strip="$drawing --top 4200 --length 2000 --end-margin 200 --find --max-length-error 5"
"$PROGRAM" strip.xyz $find_strip > bare || expect_text bare Verdict
for station in 10000 50000 100000 400000; do
  awk -v n=$station 'NR % n == 1 { print n } { print $0, "-1203 90 90 90" }' strip.xyz > strip.pts
  "$PROGRAM" strip.pts $find_strip | diff bare -
  cat strip.pts | "$PROGRAM" - $find_strip | diff bare -
done

# A point that's cut down to digits is no count, and a file that's cut short is no whole export.
sed '1200000s/.*/2750/' faulty.pts | expect_exit 2 "$PROGRAM" - $drawing
expect_text err 'line 1200000:'
sed '$d' faulty.pts > short.pts
expect_exit 2 "$PROGRAM" short.pts $drawing
expect_text err 'line 1500004: the count is 500000, but its station has 499999'

# This dent lies where four patches meet, and has to read 8 to 11 mm deep.
python3 "$make_scan" 1000000 dented > dented.xyz
expect_exit 1 "$PROGRAM" dented.xyz $drawing --tolerance 20
test "$(grep -c '^  dent\|^  bulge' out)" = 1
grep -Eq '^  dent  750..1250 mm  85..95 deg .*, (8|9|10)\.[0-9]+ mm deep' out

python3 "$make_scan" 400000 good > good.xyz
expect_exit 3 "$PROGRAM" good.xyz $drawing
expect_exit 0 "$PROGRAM" good.xyz $drawing --min-points 10
expect_text out 'could hide a dent'
expect_text out 'Verdict      PASS'

awk '!($1 > 7000 && $3 > 9000 && $3 < 9600)' good.xyz > shadowed.xyz
expect_exit 3 "$PROGRAM" shadowed.xyz $drawing --min-points 10
expect_text out 'too few points  9000..9'

# These checksums are of the reports from before any tuning, which mustn't change an answer.
expect_sweep() {
  python3 "$(dirname "$0")/make_sweep.py" 300000 "$1" > sweep.xyz
  expect_exit 1 "$PROGRAM" sweep.xyz $drawing --unit m --skip 500..2800,340..20 \
    --ring-height 500 --spikes 5
  test "$(grep -c '^  dent' out)" = 3
  cksum < out | grep -q "^$2 " || { echo "the report has changed: $(cat out)"; exit 1; }
}

expect_sweep up 2081934829
expect_sweep around 1679066337
expect_sweep shuffled 3325440422

if [ -w /dev/full ]; then
  "$PROGRAM" good.xyz $drawing > /dev/full 2> err && exit 1
  expect_text err 'the report was lost'
fi

expect_exit 2 "$PROGRAM" missing $drawing
expect_text err 'no such file or folder'

expect_exit 0 "$PROGRAM" --help
expect_text out usage
expect_text out CSV
expect_text out PTS

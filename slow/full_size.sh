#!/bin/bash
# Times the built program on 100 million points: PROGRAM=tmp/roundness slow/full_size.sh
# It needs 4 GB in the temporary folder. Tuning mustn't change the reports' checksums.
set -eu

folder=$(mktemp -d)
trap 'rm -r "$folder"' EXIT
drawing='--bottom 4300 --top 3900 --length 24000 --tolerance 8 --max-ovalness 25 --max-dent 4'

make_sweep() {
  order=$1
  python3 "$(dirname "$0")/../test/make_sweep.py" 5000000 "$order" > "$folder/part"
  for _ in $(seq 20); do cat "$folder/part"; done > "$folder/scan"
}

# These export the same points again.
make_pts() {
  for _ in $(seq 20); do echo 5000000; cat "$folder/part"; done > "$folder/scan"
}

make_csv() {
  { echo X,Y,Z,I,R,G,B; for _ in $(seq 20); do tr ' ' , < "$folder/part"; done; } > "$folder/scan"
}

expect_report() {
  expected=$1
  shift
  TIMEFORMAT="%R s: sweeping $order $*"
  time found=$("$PROGRAM" "$folder/scan" $drawing --unit m --skip 500..2800,340..20 "$@" |
    tee "$folder/report" | grep -v '^Warning' | cksum)
  [ "${found% *}" = "$expected" ] || { echo "the report has changed"; exit 1; }
}

expect_warning() {
  found=$(sed -n 's/^Warning *\(.*\) with fewer than .*/\1/p' "$folder/report")
  [ "$found" = "$1" ] || { echo "expected a warning of '$1', but got '$found'"; exit 1; }
}

# The length has to be within 1 mm of this.
expect_found() {
  length=$1
  TIMEFORMAT="%R s: sweeping $order --find"
  time "$PROGRAM" "$folder/scan" $drawing --unit m --skip 500..2800,340..20 --find \
    > "$folder/report" || [ $? = 1 ]
  awk -v mm="$length" '/^Length/ { near = $2 >= mm - 1 && $2 < mm + 1 } END { exit !near }' \
    "$folder/report" || { echo "the length is off"; exit 1; }
}

# The same 5 million points are repeated, so a few of the smallest patches have an empty quarter.
make_sweep up
expect_report 2382106338
expect_warning ''
expect_found 24000
expect_report 734225289 --ring-height 50 --sectors 360 --min-points 10
expect_warning '5 patches'

make_pts
order='up, as PTS' expect_report 2382106338
make_csv
order='up, as CSV' expect_report 2382106338

make_sweep around
expect_report 3859706566
expect_warning ''
# The last whole sweep ends at 23998.5 mm, and only 49 degrees of the next go on to 24000.
expect_found 23998.7
expect_report 2127283332 --ring-height 50 --sectors 360 --min-points 10
expect_warning '2 patches'

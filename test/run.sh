#!/bin/sh
# Runs whole days through the built program, $PROGRAM, in an empty folder.
set -eu

# expect_exit CODE SECONDS ARGUMENT... runs the program, which has to exit with CODE in that time.
expect_exit() {
  expected=$1
  seconds=$2
  shift 2
  code=0
  timeout "$seconds" "$PROGRAM" "$@" 2> errors || code=$?
  if [ "$code" != "$expected" ]; then
    echo "attic $*: expected exit code $expected, but got $code" >&2
    cat errors >&2
    exit 1
  fi
}

expect_count() {
  count=$(grep -cF -- "$2" out || true)
  [ "$count" = "$1" ] || { echo "expected $1 lines with '$2', but got $count"; exit 1; }
}

# The default day has a plot for each half hour, one stop and one restart.
expect_exit 0 20 > out
expect_count 49 '  column mA'
expect_count 1 STOPPED
expect_count 1 RESTARTED
expect_count 1 'A poem of 433 bytes, '
expect_count 1 'What the Cores Keep'
expect_count 1 'until the cool of evenfall.'

# It's always the same day, and the one that README.md shows.
expect_count 2 '06:00  18.0 °C  driving at row 300 mA, column 300 mA, margin 80 mA'  # Both dawns.
expect_count 1 '10:00  38.9 °C  retuned to row 230 mA, column 230 mA, margin 50 mA'
expect_count 1 '14:00  60.5 °C  STOPPED: margin 30 mA is under the 40 mA safety allowance'
expect_count 1 '18:30  47.3 °C  RESTARTED at row 210 mA, column 210 mA, margin 50 mA'

# A poem that spans many mats comes back whole from the wildest day, with a sweep every minute.
seq 1 4000 > poem
expect_exit 0 50 poem --brief --dawn 0 --peak 100 --every 1 > out
expect_count 1 STOPPED
expect_count 1 '1,441 sweeps, '
tail -n 4000 out | sed 's/^    //' | cmp - poem

# So does one of 100 KB, the largest that README.md mentions.
seq 1 18518 > poem
expect_exit 0 120 poem --brief > out
expect_count 1 'A poem of 100,002 bytes, '
tail -n 18518 out | sed 's/^    //' | cmp - poem

# It survives the least allowance too, with only the thermometer to bring a sweep.
expect_exit 0 120 poem --brief --allowance 10 --dawn 70 --peak 100 --every 5000 > out
expect_count 1 'STOPPED: margin 0 mA is under the 10 mA safety allowance'
tail -n 18518 out | sed 's/^    //' | cmp - poem

# Without retuning, the heat spoils the poem, and the exit code says so.
expect_exit 1 20 --untended > out
expect_count 1 DAMAGED

# A stop that lasts all night ends at the closing dawn, whose last sweep is counted and plotted.
expect_exit 0 20 --dawn 50 --peak 62 --every 500 > out
expect_count 1 '06:00  50.0 °C  RESTARTED at row 200 mA, column 200 mA, margin 40 mA (last sweep)'
expect_count 1 '7 sweeps, '
expect_count 7 '  column mA'
expect_count 1 'until the cool of evenfall.'

# A dawn that's too hot isn't a success, and the last line says why.
expect_exit 3 20 --brief --dawn 56 --peak 56 > out
expect_count 1 'never stored: margin 30 mA is under the 40 mA safety allowance.'

# Output that can't be written turns a 0 into 101, and leaves the other codes as they are.
expect_exit 101 20 > /dev/full
expect_exit 1 20 --untended > /dev/full
expect_exit 3 20 --dawn 56 > /dev/full

# The built-in poem takes 10,000 requests in seconds. Each write fills the cores with one letter,
# and a read of them all follows it. The 1,080 pairs from 14:00 to 18:29 wait for the restart.
awk 'BEGIN {
  for (i = 0; i < 5000; i++) {
    minute = 360 + int(i / 4)
    time = sprintf("%02d:%02d", minute / 60 % 24, minute % 60)
    text = sprintf("%512s", "")
    gsub(/ /, sprintf("%c", 97 + i % 26), text)
    print time " write 0 \"" text "\"" > "requests"
    print time " read 0 512" > "requests"
    print text > "written"
  }
}'
expect_exit 0 20 --requests requests > out
expect_count 1 '10,000 of 10,000 requests carried out, 2,160 late.'
expect_count 2160 ' waits: '
expect_count 2160 ' (asked at '
grep -F '  read 512 bytes at 0: ' out | cut -d '"' -f 2 | cmp - written
[ "$(tail -n 1 out)" = "    $(tail -n 1 written)" ] || { echo "the last write was lost"; exit 1; }

# With an allowance of 30 mA, none of them waits.
expect_exit 0 20 --allowance 30 --requests requests > out
expect_count 0 STOPPED
expect_count 1 '10,000 of 10,000 requests carried out, 0 late.'
grep -F '  read 512 bytes at 0: ' out | cut -d '"' -f 2 | cmp - written

# Nor on an untended day that's mild enough to reach them all.
expect_exit 0 20 --untended --peak 28 --requests requests > out
expect_count 1 '10,000 of 10,000 requests carried out, 0 late.'
grep -F '  read 512 bytes at 0: ' out | cut -d '"' -f 2 | cmp - written

#!/bin/sh
# Tests the output and exit codes of the built program, $PROGRAM. It runs in an empty folder.
set -eu

# Runs a command, saves what it prints in the files out and err, and checks its exit code.
expect_exit() {
  expected_code=$1
  shift
  code=0
  "$@" > out 2> err || code=$?
  if [ "$code" != "$expected_code" ]; then
    echo "$*: expected exit code $expected_code, but got $code: $(cat err)"
    exit 1
  fi
}

expect_text() {
  grep -qF -- "$2" "$1" || { echo "expected '$2' in $1, but got: $(cat "$1")"; exit 1; }
}

examples=$(dirname "$0")/../examples
expect_exit 0 "$PROGRAM" "$examples/schedule.json" "$examples/shipment.json"
diff "$examples/output.txt" out

# The README shows the example's shipment, and how its report begins.
readme_block() { sed -n "/^\`\`\`$1\$/,/^\`\`\`\$/p" "$examples/../README.md" | grep -v '^```'; }
readme_block json | diff "$examples/shipment.json" -
readme_block text > shown
head -n "$(wc -l < shown)" out | diff shown -

sed 's/2027-03-01/2027-04-01/' "$examples/shipment.json" > late.json
expect_exit 1 "$PROGRAM" "$examples/schedule.json" late.json
expect_text out 'No itinerary is workable.'

# Lost output is reported, whether or not an itinerary was found.
without_output() { "$@" >&-; }
for shipment in "$examples/shipment.json" late.json; do
  expect_exit 3 without_output "$PROGRAM" "$examples/schedule.json" "$shipment"
  expect_text err 'the output is incomplete'
done

expect_exit 2 "$PROGRAM" missing late.json
expect_text err 'no such file or folder'

on_full_disk() { "$@" > /dev/full; }
for option in --help -h; do
  expect_exit 0 "$PROGRAM" "$option"
  diff - out <<'END'
usage: itineraries [options] SCHEDULE SHIPMENT
Finds the freight itineraries that no other beats on price and arrival time.
  SCHEDULE  terminals, carriers and departures, as JSON
  SHIPMENT  what's to be sent, as JSON
  --ties N  list up to N itineraries that have the same price and arrival (1 to 1000000000) (5 by default)
  -h, --help
END

  expect_exit 3 on_full_disk "$PROGRAM" "$option"
  expect_text err 'the output is incomplete'
done

# Whatever the command line, it exits with 3 just if there was something to print that was lost.
cp "$examples/schedule.json" "$examples/shipment.json" .
for files in '' schedule.json 'schedule.json shipment.json' 'schedule.json late.json' 'missing late.json'; do
  for options in '' --help -h --version --completions '--ties 1' '--ties 0' '--ties 1 -h' '-- --help'; do
    usual_code=0
    "$PROGRAM" $files $options > usual 2> err || usual_code=$?
    for lose in on_full_disk without_output; do
      if [ -s usual ]; then
        expect_exit 3 "$lose" "$PROGRAM" $files $options
        expect_text err 'the output is incomplete'
      else
        expect_exit "$usual_code" "$lose" "$PROGRAM" $files $options
      fi
    done
  done
done

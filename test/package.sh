#!/bin/sh
# Adds the library to another project, and runs the README's example there. It runs in an empty
# folder.
set -eu

library=$(dirname "$0")/..
stet new caller tool empty
cd caller
stet add "$library" freight/itineraries

cp "$library/examples/schedule.json" "$library/examples/shipment.json" src
sed -n '/^```stet$/,/^```$/p' "$library/README.md" | grep -v '^```' > src/main.stet
cat >> src/main.stet <<'END'

const schedule_text: Str = embed "schedule.json"
const shipment_text: Str = embed "shipment.json"

fn main() { print_prices(schedule_text, shipment_text) }
END

stet build src/main.stet --dev -o example
./example > out
diff - out <<'END'
1247.80, arriving 2027-03-02 00:30-06:00
  TA10: 183.500 kg for 1247.80
954.20, arriving 2027-03-04 22:00-06:00
  TA22: 183.500 kg for 752.35
  PR3: 367.000 kg for 201.85
254.50, arriving 2027-03-21 22:00-05:00
  BO7: 1100.000 kg for 104.50
  PR3: 367.000 kg for 150.00
END

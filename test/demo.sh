#!/bin/sh
# Builds the demo as a user would. A build checks the package's generic code at the demo's own
# types, which the tests don't do.
set -e
folder=$(mktemp -d)
trap 'rm -r "$folder"' EXIT

stet build demo/main.stet -o "$folder/demo"
"$folder/demo" > "$folder/printed"
diff - "$folder/printed" <<'END'
refused: output.load: snaps to 51 kΩ E24, out of range (10e3 <= it <= 50e3)

Qty  Part        Value  Series  Stages
  4  resistor    10 kΩ  E96     first (r1, r2), second (r1, r2)
  1  resistor    36 kΩ  E24     input (load)
  1  capacitor  1.8 nF  E12     second (c2)
  2  capacitor  4.7 nF  E12     first (c1, c2)
  1  capacitor   12 nF  E12     second (c1)
  1  capacitor  220 nF  E12     input (c)
END

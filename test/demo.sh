#!/bin/sh
# Builds the demo as a user would. A build checks the package's generic code at the demo's own
# types, which the tests don't do.
set -e
folder=$(mktemp -d)
trap 'rm -r "$folder"' EXIT

stet build demo/main.stet -o "$folder/demo"
"$folder/demo" > "$folder/printed"
diff - "$folder/printed" <<'END'
first: cutoff 3402 Hz, where single parts would give 3386 Hz
second: cutoff 3394 Hz, where single parts would give 3424 Hz
refused: output.load: snaps to 51 kΩ E24, out of range (10e3 <= it <= 50e3)

Qty  Part        Value  Series  Stages
  4  resistor    10 kΩ  E96     first (r1, r2), second (r1, r2)
  1  resistor    36 kΩ  E24     input (load)
  1  capacitor  220 pF  E12     second (c1 2/2)
  1  capacitor  390 pF  E12     first (c1 2/2)
  1  capacitor    1 nF  E12     first (c2 2/2)
  1  capacitor  1.8 nF  E12     second (c2)
  1  capacitor  3.3 nF  E12     first (c2 1/2)
  1  capacitor  4.7 nF  E12     first (c1 1/2)
  1  capacitor   12 nF  E12     second (c1 1/2)
  1  capacitor  220 nF  E12     input (c)

first.c1: 4.7 nF + 390 pF in parallel
first.c2: 3.3 nF + 1 nF in parallel
second.c1: 12 nF + 220 pF in parallel
END

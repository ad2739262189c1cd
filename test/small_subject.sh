#!/bin/sh
# Solves small subjects on fine marks, each in under 10 seconds.
set -eu
. "$(dirname "$0")/helpers.sh"

cat > four.scene <<'END'
lens: 300 mm
apertures: f/5.6 to f/64 in thirds
image circle: 450 mm
film: 4x5 landscape
tilt: -40 to 40 by 0.1
swing: -40 to 40 by 0.1
bellows: 80 mm to 700 mm by 0.1 mm
shift: 30 mm up
blur limit: 0.03 mm
point p0: 1521 mm ahead, 4 mm left, 8 mm up
point p1: 1522 mm ahead, 4 mm right, 14 mm up
point p2: 1500 mm ahead, 1 mm right, 10 mm up
point p3: 1524 mm ahead, 1 mm right, 14 mm up
END

# No swing helps these four, so the report is the same as for a camera that has none.
sed 's/^swing.*/swing: none/' four.scene > rigid.scene
solve rigid.scene
mv out expected
solve four.scene
cmp out expected

for points in 2 4 12 1000; do
  for seed in $(seq 1 20); do
    scene=$points-points-seed-$seed.scene
    awk -v seed="$seed" -v required="$points" -v optional=0 -f "$(dirname "$0")/subject.awk" > "$scene"
    solve "$scene"
  done
done

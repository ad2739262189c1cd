#!/bin/sh
# Solves small subjects that have a thousand optional points, each in under 10 seconds.
set -eu
. "$(dirname "$0")/helpers.sh"

cat > line.scene <<'END'
lens: 150 mm
apertures: f/5.6 to f/64 in thirds
image circle: 210 mm
film: 4x5 landscape
tilt: -20 to 20 by 0.1
swing: -15 to 15 by 0.1
bellows: 80 mm to 320 mm by 0.1 mm
point near: 300 mm ahead
END

awk 'BEGIN {
  for (i = 1; i <= 1000; i++) printf "optional point p%d: %.3f mm ahead\n", i, 300 + 5 * i / 1000
}' >> line.scene

solve line.scene
grep -q '^Aperture    f/13$' out
grep -q '^Tilt        none$' out
grep -q '^Swing       none$' out
grep -q '^Focus       297.6 mm ' out
grep -q '^Optional    1000 of 1000 sharp, and the required points alone get f/5.6$' out

# They're all kept, so the setting and the deciding points are as if they were all required.
head -n 7 out > expected
sed 's/^optional //' line.scene > required.scene
solve required.scene
head -n 7 out | cmp - expected

for seed in $(seq 1 20); do
  scene=seed-$seed.scene
  awk -v seed="$seed" -v required=1 -v optional=1000 -f "$(dirname "$0")/subject.awk" > "$scene"

  # Some have points that are past the limit, and some a required point that's out of frame.
  if [ $((seed % 3)) = 0 ]; then echo 'optional limit: f/11' >> "$scene"; fi
  if [ $((seed % 4)) = 0 ]; then echo 'point lamp: 1 m ahead, 70 cm right' >> "$scene"; fi
  solve "$scene"
done

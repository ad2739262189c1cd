#!/bin/sh
# Solves a floor of 100,000 points that runs past the edge of the frame, on very fine marks.
set -eu
. "$(dirname "$0")/helpers.sh"

fine_camera > camera

awk 'BEGIN {
  for (i = 0; i < 100000; i++) {
    side = i % 2 ? "left" : "right"
    printf "point p%d: %d mm ahead, 1180.5 mm down, %d mm %s\n", i, 3650 + i, i % 1499, side
  }
}' > floor

# The nearest point is in frame up to 48 * 3650 / 1180.5 = 148.41 mm, which costs several stops.
cat camera floor | "$PROGRAM" > alone
grep -q '^Focus       148.41 mm ' alone
head -n 6 alone > settings

# A lamp that no setting can show has no say.
echo 'point lamp: 1 m ahead, 2 m right' >> floor
code=0
cat camera floor | "$PROGRAM" > out || code=$?
[ "$code" = 1 ]
grep -q '^100000 sharp, 0 soft, 1 out of frame' out
head -n 6 out | cmp - settings

# The deciding points get the same settings by themselves.
for name in $(sed -n 's/^Decided by  //p' out | tr -d ,); do grep "^point $name:" floor; done > named
cat camera named | "$PROGRAM" > again
head -n 6 again | cmp - settings

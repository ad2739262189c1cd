#!/bin/sh
# Solves a scene of 100,000 points on a camera with very fine marks, whose answer is known.
set -eu
. "$(dirname "$0")/helpers.sh"

fine_camera > floor.scene

# By the hinge rule, a floor that's 150 / sin 7.3° below the lens needs a tilt of 7.3°, and the
# film at 150 / cos 7.3°.
awk 'BEGIN {
  for (i = 0; i < 100000; i++) {
    side = i % 2 ? "left" : "right"
    printf "point p%d: %d mm ahead, 1180.5 mm down, %d mm %s\n", i, 4000 + i, i % 1499, side
  }
}' >> floor.scene

"$PROGRAM" floor.scene > out
grep -q '^Aperture    f/5.6 ' out
grep -q '^Tilt        7.3°, lens pointing down$' out
grep -q '^Swing       none$' out
grep -q '^Focus       151.2[0-9]* mm ' out
grep -q '^100000 sharp, 0 soft, 0 out of frame' out
[ "$(grep -c '^p[0-9]* *sharp ' out)" = 100000 ]

# This ruler's marks are 0.004 mm short of those above, and the answer has to be on one of them.
echo 'focus scale: -3.996 mm at infinity' >> floor.scene
"$PROGRAM" floor.scene > out
grep -q '^Tilt        7.3°, lens pointing down$' out
grep -q '^Focus       151.226 mm ' out
grep -q '^Scale       -2.77 mm$' out
grep -q '^100000 sharp, 0 soft, 0 out of frame' out

#!/bin/sh
# Solves a scene of a thousand optional points on very fine marks, whose answer is known.
set -eu
. "$(dirname "$0")/helpers.sh"

fine_camera > floor.scene
cat >> floor.scene <<'END'
optional limit: f/8
point mat: 4000 mm ahead, 1180.5 mm down
point far left: 50 m ahead, 1180.5 mm down, 10 m left
point far right: 50 m ahead, 1180.5 mm down, 10 m right
END

# Half of them are on the floor, which 7.3° of tilt has sharp wide open. A quarter are branches that
# would take a narrower stop, and the rest are flies that no setting has sharp with the floor.
awk 'BEGIN {
  for (i = 0; i < 250; i++) {
    printf "optional point branch%d: %d mm ahead\n", i, 6000 + 10 * i
    printf "optional point left%d: %d mm ahead, 1180.5 mm down, 1 m left\n", i, 4000 + 100 * i
    printf "optional point fly%d: %d mm ahead\n", i, 400 + i
    printf "optional point right%d: %d mm ahead, 1180.5 mm down, 1 m right\n", i, 4000 + 100 * i
  }
}' >> floor.scene

"$PROGRAM" floor.scene > out
grep -q '^Aperture    f/5.6 ' out
grep -q '^Tilt        7.3°, lens pointing down$' out
grep -q '^Optional    500 of 1000 sharp, and the required points alone get f/5.6$' out
grep -q '^503 sharp, 500 soft, 0 out of frame' out
[ "$(grep -c '^branch[0-9]* *soft .* optional, needs f/[0-9]*$' out)" = 250 ]
[ "$(grep -c '^fly[0-9]* *soft .* optional$' out)" = 250 ]

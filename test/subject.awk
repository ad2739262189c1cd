# Draws a scene of a small subject, for a camera with fine marks and large movements.
#
#     awk -v seed=1 -v required=4 -v optional=0 -f subject.awk

# Each awk has a rand() of its own, and this gives the same scenes in all of them.
function draw() {
  state = state * 16807 % 2147483647
  return state / 2147483647
}

function pick(choices,  list, count) {
  count = split(choices, list, " ")
  return list[1 + int(draw() * count)]
}

function offset(size, negative, positive) {
  return sprintf("%.3f mm %s", size < 0 ? -size : size, size < 0 ? negative : positive)
}

BEGIN {
  state = seed * 1000003
  lens = pick("90 150 210 300")
  turn = pick("20 40 60")
  printf "lens: %d mm\napertures: f/5.6 to f/64 in thirds\nimage circle: 450 mm\n", lens
  printf "film: 4x5 landscape\nbellows: 80 mm to %d mm by 0.1 mm\n", 3 * lens
  printf "tilt: -%d to %d by 0.1\nswing: -%d to %d by 0.1\n", turn, turn, turn, turn
  printf "blur limit: %s mm\n", pick("0.03 0.05 0.1")

  # The subject is a lump, a dome, or a line that runs away from the lens.
  shape = pick("lump dome line")
  ahead = lens * pick("2 3 5 7")
  below = ahead * pick("0 0.02 0.05")
  width = shape == "line" ? 0 : ahead * pick("0.001 0.003 0.01")
  depth = ahead * ahead / lens * pick("0.001 0.003 0.01")
  for (i = 0; i < required + optional; i++) {
    x = 2 * draw() - 1
    y = 2 * draw() - 1
    z = shape == "lump" ? draw() : shape == "dome" ? (x * x + y * y) / 2 : i / (required + optional)
    printf "%spoint p%d: %.3f mm ahead, ", i < required ? "" : "optional ", i, ahead + z * depth
    printf "%s, %s\n", offset(x * width, "left", "right"), offset(y * width - below, "down", "up")
  }
}

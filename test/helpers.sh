# What the other scripts share. They read this file, so it isn't run as a test.

# Prints the lines of a 4x5 camera with very fine marks and large movements.
fine_camera() {
  cat <<'END'
lens: 150 mm
apertures: f/5.6 to f/64 in thirds
image circle: 400 mm
film: 4x5 landscape
tilt: -40 to 40 by 0.1
swing: -40 to 40 by 0.1
bellows: 80 mm to 500 mm by 0.01 mm
END
}

# Runs the program on a scene, and fails unless it offers a setting in time. The report goes in out.
solve() {
  code=0
  timeout 10 "$PROGRAM" "$1" > out || code=$?
  if [ "$code" -gt 1 ] || ! grep -q '^Aperture ' out; then
    echo "$1: exit code $code"
    exit 1
  fi
}

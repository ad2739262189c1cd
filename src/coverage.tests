import ./fixtures { field_camera, setting, whole }
import ./units { Length }

test "a straight lens at infinity needs the film's diagonal" {
  expect circle_needed(field_camera(), setting(22, 0, 0, 150)).is_near(153.675, 0.001)
}

test "at life size it needs half of that" {
  expect circle_needed(field_camera(), setting(22, 0, 0, 300)).is_near(76.837, 0.001)
}

// The corner is 168.53 mm from the lens, so 150 cos t - 48 sin t has to be at least 133.75.
test "a 230 mm circle runs out between 14° and 15° of tilt, either way" {
  way = each(-1, 1)
  expect covers(field_camera(), setting(22, whole(14 * way), 0, 150))
  expect not covers(field_camera(), setting(22, whole(15 * way), 0, 150))
}

test "pointing the lens down makes up for a fall, and adds to a rise" {
  camera = field_camera()
  expect covers(
    Camera { ..camera, film: Film { ..camera.film, rise: -40 } },
    setting(22, 15, 0, 150),
  )
  expect not covers(
    Camera { ..camera, film: Film { ..camera.film, rise: 40 } },
    setting(22, 5, 0, 150),
  )
}

test "no circle reaches a corner that's behind the lens's plane" {
  expect circle_needed(field_camera(), setting(22, 85, 0, 150)) == F64.infinity()
  expect not covers(field_camera(), setting(22, 85, 0, 150))

  shifted = Camera { ..field_camera(), film: Film { width: 120, height: 96, rise: 22, shift: -38 } }
  expect circle_needed(shifted, setting(22, 24, 25, 80)) == F64.infinity()
}

type Microns = Int where 10_000 <= it <= 250_000

// The corner is x to the right and y up, and the film is z behind the lens. They're at a right
// angle to the axis when x sin(swing) + z cos(swing) = y tan(tilt), which each of these solves
// exactly.
test "no circle reaches a corner at just 90°, and one does if the film is any further back" (
  unit: Microns,
  width: Microns,
  height: Microns,
) {
  (tilt, swing, x, y, z) = each(
    (45, 0, 1, 1, 1),
    (0, 45, -1, 0, 1),
    (60, 30, 0, 1, 2),
    (30, 30, 0, 3, 2),
    (45, 60, 0, 1, 2),
    (75, 30, 4, 1, 2),
    (75, -30, -4, 1, 2),
  )

  // The film lies on the near side of that corner, and may be mirrored either way.
  (across, upward) = (each(-1, 1), each(-1, 1))
  film = Film {
    width: Length.units(width * 1000),
    height: Length.units(height * 1000),
    rise: Length.units((y * unit * 1000 - height * 500) * upward),
    shift: Length.units((x * unit * 1000 + width * 500 * swing.sign()) * across),
  }

  camera = Camera { ..field_camera(), film }
  square = setting(22, whole(tilt * upward), whole(swing * across), Length.units(z * unit * 1000))
  expect circle_needed(camera, square) == F64.infinity()
  expect circle_needed(camera, Setting { ..square, focus: square.focus + 0.000001 }).is_finite()
}

type Degrees = Int where -25 <= it <= 25
type Offset = Int where -40 <= it <= 40
type Bellows = Int where 80 <= it <= 320

// This works behind the lens, where the film really is, and undoes the swing and then the tilt.
test "it matches the corners' angles from the lens's axis" (
  tilt: Degrees,
  swing: Degrees,
  rise: Offset,
  shift: Offset,
  focus: Bellows,
) {
  (tilted, swung) = (F64(tilt).to_radians(), F64(swing).to_radians())
  var widest = 0.0
  for (across, upward) in [(-60, -48), (-60, 48), (60, -48), (60, 48)] {
    (x, y, z) = (F64(across - shift), F64(upward - rise), F64(-focus))
    (side, depth) = (x * swung.cos() - z * swung.sin(), x * swung.sin() + z * swung.cos())
    height = y * tilted.cos() + depth * tilted.sin()
    behind = y * tilted.sin() - depth * tilted.cos()
    widest = max(widest, side.hypot(height).atan2(behind))
  }

  film = Film { width: 120, height: 96, rise: whole(rise), shift: whole(shift) }
  camera = Camera { ..field_camera(), film }
  chosen = setting(22, whole(tilt), whole(swing), whole(focus))
  expect covers(camera, chosen) == (widest <= (115.0 / 150.0).atan())

  // Past a right angle the circle is infinite, and its angle stops growing.
  expected = min(widest, 90.0.to_radians())
  expect (circle_needed(camera, chosen) / 300.0).atan().is_near(expected, 1e-9)
}

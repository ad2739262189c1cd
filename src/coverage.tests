import ./fixtures { field_camera, setting, whole }

test "a straight lens at infinity needs the film's diagonal" {
  expect circle_needed(field_camera(), setting(22, 0, 0, 150)).is_near(153.675, 0.001)
}

test "at life size it needs half of that" {
  expect circle_needed(field_camera(), setting(22, 0, 0, 300)).is_near(76.837, 0.001)
}

// The corner is 168.53 mm from the lens, so 150 cos t - 48 sin t has to be at least 133.75.
test "a 230 mm circle runs out between 14° and 15° of tilt, either way" {
  way = each(-1, 1)
  expect covers(field_camera(), setting(22, whole(14 * way), 0, 150))
  expect not covers(field_camera(), setting(22, whole(15 * way), 0, 150))
}

test "pointing the lens down makes up for a fall, and adds to a rise" {
  camera = field_camera()
  expect covers(
    Camera { ..camera, film: Film { ..camera.film, rise: -40 } },
    setting(22, 15, 0, 150),
  )
  expect not covers(
    Camera { ..camera, film: Film { ..camera.film, rise: 40 } },
    setting(22, 5, 0, 150),
  )
}

test "no circle reaches a corner that's behind the lens's plane" {
  expect circle_needed(field_camera(), setting(22, 85, 0, 150)) == F64.infinity()
  expect not covers(field_camera(), setting(22, 85, 0, 150))

  shifted = Camera { ..field_camera(), film: Film { width: 120, height: 96, rise: 22, shift: -38 } }
  expect circle_needed(shifted, setting(22, 24, 25, 80)) == F64.infinity()
}

type Degrees = Int where -25 <= it <= 25
type Offset = Int where -40 <= it <= 40
type Bellows = Int where 80 <= it <= 320

// This works behind the lens, where the film really is, and undoes the swing and then the tilt.
test "it matches the corners' angles from the lens's axis" (
  tilt: Degrees,
  swing: Degrees,
  rise: Offset,
  shift: Offset,
  focus: Bellows,
) {
  (tilted, swung) = (F64(tilt).to_radians(), F64(swing).to_radians())
  var widest = 0.0
  for (across, upward) in [(-60, -48), (-60, 48), (60, -48), (60, 48)] {
    (x, y, z) = (F64(across - shift), F64(upward - rise), F64(-focus))
    (side, depth) = (x * swung.cos() - z * swung.sin(), x * swung.sin() + z * swung.cos())
    height = y * tilted.cos() + depth * tilted.sin()
    behind = y * tilted.sin() - depth * tilted.cos()
    widest = max(widest, side.hypot(height).atan2(behind))
  }

  film = Film { width: 120, height: 96, rise: whole(rise), shift: whole(shift) }
  camera = Camera { ..field_camera(), film }
  chosen = setting(22, whole(tilt), whole(swing), whole(focus))
  expect covers(camera, chosen) == (widest <= (115.0 / 150.0).atan())

  // Past a right angle the circle is infinite, and its angle stops growing.
  expected = min(widest, 90.0.to_radians())
  expect (circle_needed(camera, chosen) / 300.0).atan().is_near(expected, 1e-9)
}

import random
import ./camera { Film }
import ./fixtures { field_camera, marks, setting, sight, whole }
import ./optics { Lens }

// Returns a scale around a mark. It's often just that mark, or only a little more.
fn around<T: Decimal>(edit rng: random.Rng, mark: Int) -> Scale<T> {
  reach = [0, 1, 3, 40][rng.below(4)]
  low = mark - rng.between(0, reach)
  marks<T>(whole(low), whole(mark + rng.between(0, reach)), whole(1))
}

test "no setting in a region beats its bounds" (seed: Int) {
  var rng = random.new(seed)
  for _ in 0..200 {
    (tilt, swing, focus) = (rng.between(-45, 45), rng.between(-45, 45), rng.between(100, 320))
    chosen = setting(8, whole(tilt), whole(swing), whole(focus))
    film = Film {
      width: 120,
      height: 96,
      rise: whole(rng.between(-50, 50)),
      shift: whole(rng.between(-50, 50)),
    }

    camera = Camera { ..field_camera(), film }
    region = Region {
      stop: chosen.stop,
      tilt: around(edit rng, tilt),
      swing: around(edit rng, swing),
      focus: around(edit rng, focus),
    }

    ahead = 100.0 * 1000.0.pow(rng.float())
    point = sight(rng.normal() * ahead / 2.0, rng.normal() * ahead / 2.0, ahead)
    bounds = Bounds.of(camera, region)
    expect bounds.least_blur(point) <= Lens.at(camera, chosen).blur(point)
    expect bounds.may_cover(camera, chosen.stop) or not coverage.covers(camera, chosen)
  }
}

test "the bounds of one setting are tight" {
  chosen = setting(8, 16, -4, 160)
  region = Region {
    stop: chosen.stop,
    tilt: marks<Angle>(16, 16, 1),
    swing: marks<Angle>(-4, -4, 1),
    focus: marks<Length>(160, 160, 1),
  }

  point = sight(300.0, -500.0, 2000.0)
  bounds = Bounds.of(field_camera(), region)
  expect region.only_setting() == chosen
  expect bounds.least_blur(point).is_near(Lens.at(field_camera(), chosen).blur(point), 1e-6)
  expect not bounds.may_cover(field_camera(), chosen.stop)
}

test "halving again and again reaches each setting once" {
  camera = Camera { ..field_camera(), focus: marks<Length>(150, 152, 0.5) }
  var pending: List<Region> = [Region.whole(camera, camera.stops[0])], reached = Set<Setting>()
  while pending.pop() is some(region) {
    if region.only_setting() is some(one) {
      expect camera.allows(one) and not reached.has(one)
      reached.add(one)
    } else {
      pending.extend(region.halves())
    }
  }

  expect reached.size == 41 * 41 * 5
}

import random
import ./apertures { FNumber }
import ./fixtures { field_camera, marks, setting, sight, whole }
import ./optics { Lens }

// Returns a scale around a mark. It's often just that mark, or only a little more.
fn around<T: Decimal>(edit rng: random.Rng, mark: Int) -> Scale<T> {
  reach = [0, 1, 3, 40][rng.below(4)]
  low = mark - rng.between(0, reach)
  marks<T>(whole(low), whole(mark + rng.between(0, reach)), whole(1))
}

fn check_pair(bounds: Bounds, lens: Lens, first: Sight, second: Sight) {
  larger = max(lens.blur(first), lens.blur(second))
  expect bounds.least_blur_of_pair(first, second) <= larger
  expect bounds.least_blur_of_pair(second, first) <= larger
}

test "no setting in a region beats its bounds" (seed: Int) {
  var rng = random.new(seed)
  for _ in 0..200 {
    (tilt, swing, focus) = (rng.between(-45, 45), rng.between(-45, 45), rng.between(100, 320))
    chosen = setting(8, whole(tilt), whole(swing), whole(focus))
    film = Film {
      width: 120,
      height: 96,
      rise: whole(rng.between(-50, 50)),
      shift: whole(rng.between(-50, 50)),
    }

    camera = Camera { ..field_camera(), film }
    region = Region {
      stop: chosen.stop,
      tilt: around(edit rng, tilt),
      swing: around(edit rng, swing),
      focus: around(edit rng, focus),
    }

    ahead = 100.0 * 1000.0.pow(rng.float())
    point = sight(rng.normal() * ahead / 2.0, rng.normal() * ahead / 2.0, ahead)
    bounds = Bounds.of(camera.focal_length, region)
    expect bounds.least_blur(point) <= Lens.at(camera, chosen).blur(point)
    other =
      sight(rng.normal() * ahead / 2.0, rng.normal() * ahead / 2.0, ahead * (0.5 + rng.float()))
    check_pair(bounds, Lens.at(camera, chosen), point, other)
    expect bounds.may_cover(camera.film, chosen.stop) or not coverage.covers(camera, chosen)
  }
}

test "the bounds of one setting are tight" {
  chosen = setting(8, 16, -4, 160)
  region = Region {
    stop: chosen.stop,
    tilt: marks<Angle>(16, 16, 1),
    swing: marks<Angle>(-4, -4, 1),
    focus: marks<Length>(160, 160, 1),
  }

  point = sight(300.0, -500.0, 2000.0)
  bounds = Bounds.of(150, region)
  expect region.only_setting() == chosen
  expect bounds.least_blur(point).is_near(Lens.at(field_camera(), chosen).blur(point), 1e-6)
  expect not bounds.may_cover(field_camera().film, chosen.stop)
}

test "a pair's bound is tight for a small subject, however far the lens may turn" {
  // Their images are 2 mm either side of 300 mm.
  (far, near) = (sight(0.0, 0.0, 302.027), sight(0.0, 0.0, 298.026))
  camera = Camera { ..field_camera(), focus: marks<Length>(300, 320, 0.5) }
  chosen = setting(5.6, 0, 0, 300)
  bounds = Bounds.of(150, Region.whole(camera, chosen.stop))
  expect bounds.least_blur(near) < 0.02
  expect bounds.least_blur_of_pair(far, near).is_near(Lens.at(camera, chosen).blur(near), 0.002)
}

test "halving again and again reaches each setting once" {
  camera = Camera { ..field_camera(), focus: marks<Length>(150, 152, 0.5) }
  var pending: List<Region> = [Region.whole(camera, camera.stops[0])], reached = Set<Setting>()
  while pending.pop() is some(region) {
    if region.only_setting() is some(one) {
      expect camera.allows(one) and not reached.has(one)
      reached.add(one)
    } else {
      pending.extend(region.halves())
    }
  }

  expect reached.size == 41 * 41 * 5
}

// Returns marks of any fineness around one of them, as far as `least` and `most` allow.
fn any_scale<T: Decimal>(edit rng: random.Rng, least: Int, most: Int) -> (T, Scale<T>) {
  step = [1000, 100_000, 500_000, 2_500_000][rng.below(4)]
  (first, last) = (least.ceil_div(step), most.floor_div(step))
  mark = rng.between(first, last)
  reach = [0, 1, 3, 40, last - first][rng.below(5)]
  (low, high) = (max(mark - rng.between(0, reach), first), min(mark + rng.between(0, reach), last))
  (T.units(mark * step), marks<T>(T.units(low * step), T.units(high * step), T.units(step)))
}

// The proofs about the search assume this, as `rivals.bounds_hold`. The bounds are nearest to being
// wrong for a point that's all but in focus, and for a circle that only just covers the film.
test "the bounds hold for any lens, film and movement, with nothing to spare" (seed: Int) {
  var rng = random.new(seed)
  for _ in 0..200 {
    millimeters = rng.between(20, 1200)
    most_angle = [5_000_000, 30_000_000, 89_999_999][rng.below(3)]
    (tilt, tilts) = any_scale<Angle>(edit rng, -most_angle, most_angle)
    (swing, swings) = any_scale<Angle>(edit rng, -most_angle, most_angle)
    (focus, focuses) = any_scale<Length>(edit rng, millimeters * 500_000, millimeters * 4_000_000)
    film = Film {
      width: whole(rng.between(24, 500)),
      height: whole(rng.between(24, 500)),
      rise: whole(rng.between(-100, 100)),
      shift: whole(rng.between(-100, 100)),
    }

    camera = Camera { ..field_camera(), focal_length: whole(millimeters), film }
    var chosen = setting(FNumber.units(rng.between(100, 25_600)), tilt, swing, focus)
    chosen.stop.circle =
      Length.from_float(coverage.circle_needed(camera, chosen), :ceiling) else 500
    region = Region { stop: chosen.stop, tilt: tilts, swing: swings, focus: focuses }
    bounds = Bounds.of(camera.focal_length, region)
    expect bounds.may_cover(film, chosen.stop) or not coverage.covers(camera, chosen)

    lens = Lens.at(camera, chosen)
    x = F64(film.shift) + (rng.float() - 0.5) * F64(film.width)
    y = F64(film.rise) + (rng.float() - 0.5) * F64(film.height)

    // The point is in frame at this focus, or at another.
    seen_at = if rng.chance(0.5) {
      lens.focus
    } else {
      lens.focal_length * (0.5 + 3.5 * rng.float())
    }

    ray = vec3(x / seen_at, y / seen_at, 1.0)
    in_focus = lens.axis.dot(ray) / lens.focal_length - 1.0 / lens.focus
    for miss in [0.0, 1e-12, 1e-6, 1e-3, 1.0] {
      point = Sight { ray, nearness: max(in_focus + miss * rng.normal() / lens.focus, 1e-12) }
      expect bounds.least_blur(point) <= lens.blur(point)

      // A pair's bound is nearest to being wrong when the film is between two equal blurs.
      spread = [0.0, 1e-6, 1e-2, 0.5][rng.below(4)]
      other_ray = ray + vec3(rng.normal(), rng.normal(), 0.0).scale(spread)
      other_miss = (1.0 / lens.focus - lens.convergence(point)) * optics.stretch(lens.axis, ray)
        / optics.stretch(lens.axis, other_ray)
      nearness = lens.axis.dot(other_ray) / lens.focal_length - 1.0 / lens.focus - other_miss
      check_pair(bounds, lens, point, Sight { ray: other_ray, nearness: max(nearness, 1e-12) })
    }
  }
}

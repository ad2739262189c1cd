// Cameras and points that several modules' tests share.
import random
import vectors { Vec3, vec3 }
import ./apertures { Circle, FNumber, Stop }
import ./camera { Camera, Film, Setting }
import ./coverage
import ./optics { Lens, Sight }
import ./scale { Scale }
import ./scene { Point, Scene }
import ./units { Angle, Length }

pub fn marks<T: Decimal>(low: T, high: T, step: T) -> Scale<T> {
  Scale.between(low, high, step) else panic("a test's scale has marks")
}

pub fn whole<T: Decimal>(number: Int) -> T { T.units(number * 10.pow(T.places)) }

// A 4x5 camera with a 150 mm lens.
pub fn field_camera(circle: Length = 230) -> Camera {
  Camera {
    focal_length: 150,
    stops: apertures.stops(apertures.f_numbers(5.6, 64, :wholes), [
      Circle { diameter: circle, from: none },
    ]),
    film: Film { width: 120, height: 96 },
    tilt: marks<Angle>(-20, 20, 1),
    swing: marks<Angle>(-20, 20, 1),
    focus: marks<Length>(80, 320, 0.5),
  }
}

pub fn setting(f_number: FNumber, tilt: Angle, swing: Angle, focus: Length) -> Setting {
  Setting { stop: Stop { f_number, circle: 230 }, tilt, swing, focus }
}

pub fn sight(right: F64, up: F64, ahead: F64) -> Sight {
  Sight.of(vec3(right, up, ahead)) else panic("a test's point is ahead of the lens")
}

// A camera with few enough marks to try them all. Its circle is often what stops the lens turning.
pub fn coarse_camera(edit rng: random.Rng) -> Camera {
  circles = [
    Circle { diameter: whole(rng.between(130, 220)), from: none },
    Circle { diameter: whole(rng.between(150, 260)), from: 22 },
  ]

  Camera {
    focal_length: 150,
    stops: apertures.stops([8, 22, 45, 128], circles),
    film: Film { width: 120, height: 96, rise: whole(rng.between(-15, 15)) },
    tilt: marks<Angle>(whole(-rng.between(0, 5)), whole(rng.between(0, 10)), 2),
    swing: marks<Angle>(whole(-rng.between(0, 5)), whole(rng.between(0, 5)), 2),
    focus: marks<Length>(146, whole(rng.between(150, 175)), 1),
  }
}

// Returns up to six points near a random plane. `view` is how far off the axis they may be.
pub fn positions(edit rng: random.Rng, view: F64 = 0.3) -> List<Vec3<F64>> {
  (lean_right, lean_up) = (rng.normal() / 4000.0, rng.normal() / 2000.0)
  (middle, depth) = (rng.float() / 1000.0, rng.float().powi(3) / 2000.0)
  List.filled_by(rng.between(1, 6), _ => {
    ray = vec3(view * (2.0 * rng.float() - 1.0), view * (2.0 * rng.float() - 1.0), 1.0)
    nearness = middle + lean_right * ray.x + lean_up * ray.y + depth * rng.normal()
    ray.scale(1.0 / max(nearness, 1e-7))
  })
}

pub fn sights(edit rng: random.Rng) -> List<Sight> {
  positions(edit rng).map(position => sight(position.x, position.y, position.z))
}

// Returns a direction that crosses an edge of the frame at some length of the bellows.
fn ray_to_edge(edit rng: random.Rng, camera: Camera) -> Vec3<F64> {
  (across, side) = (rng.float() - 0.5, if rng.chance(0.5) { 0.5 } else { -0.5 })
  (x, y) = if rng.chance(0.3) { (side, across) } else { (across, side) }
  Film { width, height, rise, shift } = camera.film
  focus = F64(camera.focus.low) + rng.float() * F64(camera.focus.high - camera.focus.low)
  vec3((x * F64(width) + F64(shift)) / focus, (y * F64(height) + F64(rise)) / focus, 1.0)
}

fn length(millimeters: F64) -> Length {
  Length.from_float(millimeters, :half_even) else panic("a test's point isn't that far")
}

pub fn point_at(name: Str, at: Vec3<F64>) -> Point {
  Point { name, right: length(at.x), up: length(at.y), ahead: length(at.z) }
}

// Returns a scene for a coarse camera. Most of its points are at the edge of the frame, and others
// are inside it, far outside it, behind the camera or in the same place as another. Sometimes the
// lens has risen past the film's edge, so that a longer bellows brings points in as it loses
// others.
pub fn edge_scene(edit rng: random.Rng) -> Scene {
  var camera = coarse_camera(edit rng)
  if rng.chance(0.3) {
    camera.film.rise = whole(rng.between(50, 90))
    for edit stop in camera.stops { stop.circle += 170 }
  }

  (lean_up, middle, depth) = (rng.normal() / 2000.0, rng.float() / 1500.0, rng.float() / 5000.0)
  var points = List<Point>()
  for index in 0..rng.between(1, 7) {
    edge = ray_to_edge(edit rng, camera)
    ray = match rng.below(12) {
      0 | 1 => edge.mix(ray_to_edge(edit rng, camera), 0.5)
      2 | 3 => vec3(2.0, edge.y, 1.0)
      4 => -edge
      else => edge
    }

    at = ray.scale(1.0 / max(middle + lean_up * ray.y + depth * rng.normal(), 1e-6))
    fresh = point_at("", at)
    place = if rng.chance(0.1) { rng.choice(points) else fresh } else { fresh }
    points.push(Point { ..place, name: "p{index}" })
  }

  Scene { camera, pitch: 0, limit: Length.units(rng.between(60, 200) * 1000), points }
}

fn every_mark<T: Decimal>(scale: Scale<T>) -> List<T> {
  var all = List<T>()
  for units in scale.low.units..=scale.high.units by scale.step.units { all.push(T.units(units)) }
  all
}

// Returns the largest blur of any of the points, in whole microns.
pub fn largest_blur(camera: Camera, chosen: Setting, points: [Sight]) -> F64 {
  lens = Lens.at(camera, chosen)
  largest = points.map(point => lens.blur(point)).max() else 0.0
  (largest * 1000.0).ceil()
}

pub data Trial { setting: Setting, microns: F64 }

// The slow model of the search: every setting that covers the film, with its largest blur.
pub fn try_every_setting(camera: Camera, points: [Sight]) -> List<Trial> {
  var trials = List<Trial>()
  for stop in camera.stops {
    for tilt in every_mark(camera.tilt) {
      for swing in every_mark(camera.swing) {
        for focus in every_mark(camera.focus) {
          tried = Setting { stop, tilt, swing, focus }
          if not coverage.covers(camera, tried) { continue }
          trials.push(Trial { setting: tried, microns: largest_blur(camera, tried, points) })
        }
      }
    }
  }

  trials
}

pub fn points_in_frame(scene: Scene, focus: Length) -> List<Point> {
  scene.points.filter(point => {
    scene.sight(point) is some(seen) and optics.is_in_frame(scene.camera.film, focus, seen)
  })
}

// The slow model of "fuller": every setting that has these points in frame and at least one more,
// with all the points in its frame sharp.
pub fn fuller_settings(scene: Scene, had: [Point]) -> List<Trial> {
  every_mark(scene.camera.focus).flat_map(focus => {
    shown = points_in_frame(scene, focus)
    if shown.size == had.size or not had.all(point => shown.has(point)) { return List<Trial>() }

    camera = Camera { ..scene.camera, focus: scene.camera.focus.part(focus, focus) }
    try_every_setting(camera, shown.filter_map(point => scene.sight(point)))
      .filter(trial => trial.microns <= F64(scene.limit.units / 1000))
  })
}

// The same camera as `field_camera`, as the first seven lines of a scene file.
pub const field_camera_lines = """
  lens: 150 mm
  apertures: f/5.6 to f/64
  image circle: 230 mm
  film: 4x5 landscape
  tilt: -20 to 20 by 1
  swing: -20 to 20 by 1
  bellows: 80 mm to 320 mm by 0.5 mm

  """

// Cameras, points and scenes that several modules' tests share. Some are fixed, and some are drawn.
import random
import vectors { Vec3, vec2, vec3 }
import ./apertures { Circle, FNumber, Stop }
import ./camera { Camera, Film, Setting }
import ./optics { Sight }
import ./scale { Scale }
import ./scene { Point, Scene }
import ./units { Angle, Length }

pub fn marks<T: Decimal>(low: T, high: T, step: T) -> Scale<T> {
  Scale.between(low, high, step) else panic("a test's scale has marks")
}

pub fn whole<T: Decimal>(number: Int) -> T { T.units(number * 10.pow(T.places)) }

// A 4x5 camera with a 150 mm lens.
pub fn field_camera(circle: Length = 230) -> Camera {
  Camera {
    focal_length: 150,
    stops: apertures.stops(apertures.f_numbers(5.6, 64, :wholes), [
      Circle { diameter: circle, from: none },
    ]),
    film: Film { width: 120, height: 96 },
    tilt: marks<Angle>(-20, 20, 1),
    swing: marks<Angle>(-20, 20, 1),
    focus: marks<Length>(80, 320, 0.5),
  }
}

// The same camera, with no movements.
pub fn rigid_camera() -> Camera {
  Camera { ..field_camera(), tilt: marks<Angle>(0, 0, 1), swing: marks<Angle>(0, 0, 1) }
}

pub fn setting(f_number: FNumber, tilt: Angle, swing: Angle, focus: Length) -> Setting {
  Setting { stop: Stop { f_number, circle: 230 }, tilt, swing, focus }
}

pub fn point(name: Str, right: Length, up: Length, ahead: Length) -> Point {
  Point { name, right, up, ahead }
}

pub fn sight(right: F64, up: F64, ahead: F64) -> Sight {
  Sight.of(vec3(right, up, ahead)) else panic("a test's point is ahead of the lens")
}

// The kinds of camera that are drawn. `normal` is a level 4x5 with a 150 mm lens. The others have
// any film, either way up, and are shifted sideways and pitched. A lens is measured in the film's
// diagonals.
pub table Rig | lens: (F64, F64) | magnification: (F64, F64) {
  normal      | (1.0, 1.0)       | (0.0, 0.0)
  wide        | (0.3, 0.7)       | (0.0, 0.0)
  long        | (1.3, 3.0)       | (0.0, 0.0)
  close_up    | (0.5, 1.5)       | (0.3, 2.0)
}

fn drawn(edit rng: random.Rng, range: (F64, F64)) -> F64 {
  range.0 + rng.float() * (range.1 - range.0)
}

pub fn length(millimeters: F64) -> Length {
  Length.from_float(millimeters, :half_even) else panic("a test's point isn't that far")
}

// A camera with few enough marks to try them all. Its circle is often what stops the lens turning.
// Half the time, its focus marks are a ruler's, and aren't multiples of their spacing.
pub fn coarse_camera(edit rng: random.Rng, rig: Rig) -> Camera {
  circles = [
    Circle { diameter: whole(rng.between(130, 220)), from: none },
    Circle { diameter: whole(rng.between(150, 260)), from: 22 },
  ]

  normal = Camera {
    focal_length: 150,
    stops: apertures.stops([8, 22, 45, 128], circles),
    film: Film { width: 120, height: 96, rise: whole(rng.between(-15, 15)) },
    tilt: marks<Angle>(whole(-rng.between(0, 5)), whole(rng.between(0, 10)), 2),
    swing: marks<Angle>(whole(-rng.between(0, 5)), whole(rng.between(0, 5)), 2),
    focus: marks<Length>(146, whole(rng.between(150, 175)), 1),
  }

  camera = if rig is :normal { normal } else { refitted(edit rng, normal, rig) }
  if rng.chance(0.5) { camera } else { Camera { ..camera, focus: slid(edit rng, camera.focus) } }
}

// Moves all the marks along by less than their spacing.
fn slid(edit rng: random.Rng, scale: Scale<Length>) -> Scale<Length> {
  gap = Length.units(scale.step.units * rng.between(1, 99) / 100)
  Scale.between(scale.low + gap, scale.high + gap, scale.step, zero: scale.low + gap)
    else panic("it has as many marks as before")
}

// Gives a normal camera another film and lens, with its circles and bellows in proportion.
fn refitted(edit rng: random.Rng, normal: Camera, rig: Rig) -> Camera {
  (long, short) = [(84, 56), (120, 96), (170, 120), (245, 195)][rng.below(4)]
  (width, height) = if rng.chance(0.5) { (long, short) } else { (short, long) }
  diagonal = F64(width).hypot(F64(height))
  focal_length = (diagonal * drawn(edit rng, rig.lens)).round()
  extension = 1.0 + drawn(edit rng, rig.magnification)
  step = length((focal_length * extension / 150.0).round_to(2))
  circle_scale = diagonal / 150.0 / extension

  // Some of these scales lean the other way, and some don't reach zero.
  angles = [normal.tilt, marks<Angle>(-9, 3, 1.5), marks<Angle>(2.5, 10, 2.5)]
  Camera {
    focal_length: length(focal_length),
    stops: normal.stops.map(stop => {
      Stop { ..stop, circle: length((F64(stop.circle) * circle_scale).round()) }
    }),
    film: Film {
      width: whole(width),
      height: whole(height),
      rise: whole(rng.between(-height / 6, height / 6)),
      shift: whole(rng.between(-width / 6, width / 6)),
    },
    tilt: angles[[0, 0, 1, 2][rng.below(4)]],
    swing: normal.swing,
    focus: marks<Length>(step * 146, step * normal.focus.high.to_int(:floor), step),
  }
}

// Returns where a point is, given where it would be for the normal camera. That keeps its image
// near the same focus mark.
fn position_for(camera: Camera, ray: Vec3<F64>, nearness: F64) -> Vec3<F64> {
  focus = F64(camera.focus.step) * 150.0
  farthest = max(1.0 / F64(camera.focal_length) - 1.0 / focus, 0.0)
  ray.scale(1.0 / (farthest + nearness * 150.0 / focus))
}

// Returns up to six points near a random plane. `view` is how far off the axis they may be, on the
// normal camera.
pub fn positions(edit rng: random.Rng, camera: Camera, view: F64 = 0.3) -> List<Vec3<F64>> {
  (lean_right, lean_up) = (rng.normal() / 4000.0, rng.normal() / 2000.0)
  (middle, depth) = (rng.float() / 1000.0, rng.float().powi(3) / 2000.0)
  reach = vec2(F64(camera.film.width) / 120.0, F64(camera.film.height) / 96.0)
    .scale(1.0 / F64(camera.focus.step))
  List.filled_by(rng.between(1, 6), _ => {
    (x, y) = (drawn(edit rng, (-view, view)), drawn(edit rng, (-view, view)))
    nearness = middle + lean_right * x + lean_up * y + depth * rng.normal()
    position_for(camera, vec3(x * reach.x, y * reach.y, 1.0), max(nearness, 1e-7))
  })
}

pub fn sights(edit rng: random.Rng, camera: Camera) -> List<Sight> {
  positions(edit rng, camera).map(position => sight(position.x, position.y, position.z))
}

// Returns a direction that crosses an edge of the frame at some length of the bellows.
fn ray_to_edge(edit rng: random.Rng, camera: Camera) -> Vec3<F64> {
  (across, side) = (rng.float() - 0.5, if rng.chance(0.5) { 0.5 } else { -0.5 })
  (x, y) = if rng.chance(0.3) { (side, across) } else { (across, side) }
  Film { width, height, rise, shift } = camera.film
  focus = F64(camera.focus.low) + rng.float() * F64(camera.focus.high - camera.focus.low)
  vec3((x * F64(width) + F64(shift)) / focus, (y * F64(height) + F64(rise)) / focus, 1.0)
}

pub fn point_at(name: Str, at: Vec3<F64>) -> Point {
  Point { name, right: length(at.x), up: length(at.y), ahead: length(at.z) }
}

// Returns a place as it's measured along the level, given where a pitched camera sees it.
pub fn leveled(seen: Vec3<F64>, pitch: Angle) -> Vec3<F64> {
  (sine, cosine) = (F64(pitch).to_radians().sin(), F64(pitch).to_radians().cos())
  vec3(seen.x, seen.y * cosine - seen.z * sine, seen.z * cosine + seen.y * sine)
}

// Returns a scene for a coarse camera. Most of its points are at the edge of the frame, and others
// are inside it, far outside it, behind the camera or in the same place as another. Sometimes the
// lens has moved past the film's edge, so that a longer bellows brings points in as it loses
// others.
pub fn edge_scene(edit rng: random.Rng, rig: Rig) -> Scene {
  var camera = coarse_camera(edit rng, rig)
  if rng.chance(0.3) {
    way = if rig is :normal { 0 } else { rng.below(4) }
    past = drawn(edit rng, (0.52, 0.94)) * if way % 2 == 0 { 1.0 } else { -1.0 }
    if way < 2 {
      camera.film.rise = length((F64(camera.film.height) * past).round())
    } else {
      camera.film.shift = length((F64(camera.film.width) * past).round())
    }

    for edit stop in camera.stops { stop.circle *= 2 }
  }

  pitch: Angle = if rig is :normal { 0 } else { whole(rng.between(-90, 90)) }
  (lean_up, middle, depth) = (rng.normal() / 2000.0, rng.float() / 1500.0, rng.float() / 5000.0)
  var points = List<Point>()
  for index in 0..rng.between(1, 7) {
    edge = ray_to_edge(edit rng, camera)
    ray = match rng.below(12) {
      0 | 1 => edge.mix(ray_to_edge(edit rng, camera), 0.5)
      2 | 3 => vec3(if rig is :wide { 6.0 } else { 2.0 }, edge.y, 1.0)
      4 => -edge
      else => edge
    }

    at = position_for(camera, ray, max(middle + lean_up * ray.y + depth * rng.normal(), 1e-6))
    fresh = point_at("", leveled(at, pitch))
    place = if rng.chance(0.1) { rng.choice(points) else fresh } else { fresh }
    points.push(Point { ..place, name: "p{index}" })
  }

  Scene { camera, pitch, blur_limit: Length.units(rng.between(60, 200) * 1000), points }
}

// Returns a scene like `edge_scene`'s with more points inside the frame, at other depths, where
// about half of them all are optional.
pub fn optional_scene(edit rng: random.Rng, rig: Rig) -> Scene {
  var scene = edge_scene(edit rng, rig)
  for _ in 0..rng.between(0, 4) {
    ray = ray_to_edge(edit rng, scene.camera).mix(ray_to_edge(edit rng, scene.camera), 0.5)
    at = position_for(scene.camera, ray, drawn(edit rng, (1e-6, 1.0 / 1200.0)))
    scene.points.push(point_at("p{scene.points.size}", leveled(at, scene.pitch)))
  }

  rng.shuffle(edit scene.points)
  required = rng.below(scene.points.size)
  for index, edit point in scene.points {
    point.is_optional = index != required and rng.chance(0.6)
  }

  // The coarse camera has 8, 22 and 45, and lacks the others.
  limits: List<FNumber> = [4, 8, 21.99, 22, 32, 45, 256]
  if rng.chance(0.7) { scene.optional_limit = rng.choice(limits) }
  scene
}

// Returns the first seven lines of a scene file. By default, they're for a 4x5 with no movements.
pub fn camera_lines(
  lens: Str = "150 mm",
  apertures: Str = "f/5.6 to f/64",
  circle: Str = "230 mm",
  film: Str = "120 mm by 96 mm",
  tilt: Str = "none",
  swing: Str = "none",
  bellows: Str = "140 mm to 200 mm by 0.5 mm",
) -> Text {
  """
    lens: {lens}
    apertures: {apertures}
    image circle: {circle}
    film: {film}
    tilt: {tilt}
    swing: {swing}
    bellows: {bellows}

    """
}

// An image circle that grows as the lens is stopped down.
pub const data_sheet_circle = "180 mm at f/5.6, 210 mm at f/22"

// The same camera as `field_camera`.
pub const field_camera_lines = camera_lines(
  film: "4x5 landscape",
  tilt: "-20 to 20 by 1",
  swing: "-20 to 20 by 1",
  bellows: "80 mm to 320 mm by 0.5 mm",
)

// The camera for the scenes that have a focus scale.
pub fn bed_camera(tilt: Str = "-20 to 20 by 1") -> Text {
  camera_lines(
    circle: data_sheet_circle,
    film: "4x5 landscape",
    tilt: tilt,
    bellows: "130 mm to 220 mm by 0.5 mm",
  )
}

// How a thin lens images a point. Lengths here are in millimeters, unless they're named otherwise.
import vectors { Vec2, Vec3, vec2, vec3 }
import ./camera { Camera, Film, Setting }
import ./units { Angle, Length, millimeters, radians }

// The Airy disk of green light, at 550 nm, is this wide for each unit of the working f-number.
const airy_disk = 2.44 * 0.00055

// A point ahead of the lens, in the form that makes imaging it linear.
pub data Sight {
  ray: Vec3<F64>,  // its direction, scaled so that z is 1
  nearness: F64,   // 1 over its distance ahead
}

// Returns none for a point that's beside or behind the lens.
pub fn Sight.of(position: Vec3<F64>) -> Sight? {
  if position.z <= 0.0 { return none }
  Sight {
    ray: vec3(position.x / position.z, position.y / position.z, 1.0),
    nearness: 1.0 / position.z,
  }
}

// The lens swings about the upright, and then tilts on the swung standard.
pub fn lens_axis(tilt: Angle, swing: Angle) -> Vec3<F64> {
  level = radians(tilt).cos()
  vec3(level * radians(swing).sin(), -radians(tilt).sin(), level * radians(swing).cos())
}

// A setting in floats, so that its sines are worked out once for all the points.
pub data Lens { focal_length: F64, opening: F64, axis: Vec3<F64>, focus: F64 }

pub fn Lens.at(camera: Camera, setting: Setting) -> Lens {
  Lens {
    focal_length: F64(camera.focal_length),
    opening: F64(camera.focal_length) / F64(setting.stop.f_number),
    axis: lens_axis(setting.tilt, setting.swing),
    focus: F64(setting.focus),
  }
}

// Returns 1 over how far behind the lens the point's image is. It's 0 or less if the point is too
// close to have a real image, and the blur's formula holds even then.
pub fn Lens.convergence(self, sight: Sight) -> F64 {
  @axis.dot(sight.ray) / @focal_length - sight.nearness
}

// A turned lens casts an ellipse on the film. Returns its long axis, for an opening of diameter 1.
pub fn stretch(axis: Vec3<F64>, ray: Vec3<F64>) -> F64 {
  // These are the product of the ellipse's two axes, and the sum of their squares.
  product = axis.dot(ray).abs()
  squares = 1.0 + ray.length_squared() - (axis - ray.scale(axis.z)).length_squared()

  // The difference is 0 for a circle, and rounding may take it just below.
  ((squares + 2.0 * product).sqrt() + max(squares - 2.0 * product, 0.0).sqrt()) / 2.0
}

// Returns the width of the cone of light from the point, where the film cuts it.
pub fn Lens.defocus(self, sight: Sight) -> F64 {
  @opening * stretch(@axis, sight.ray) * (1.0 - @focus * @convergence(sight)).abs()
}

pub fn diffraction(opening: F64, focus: F64) -> F64 { airy_disk * focus / opening }

// A blur that floats can't work out is infinite. A NaN would be neither better nor worse than any
// other, and so could displace the best setting.
pub fn combined(defocus: F64, diffraction: F64) -> F64 {
  claim result >= 0.0

  blur = (defocus * defocus + diffraction * diffraction).sqrt()
  if blur >= 0.0 { blur } else { F64.infinity() }
}

pub fn Lens.blur(self, sight: Sight) -> F64 {
  claim result >= 0.0

  combined(@defocus(sight), diffraction(@opening, @focus))
}

pub fn Lens.blurriest(self, sights: [Sight]) -> Sight {
  sights.max_by(sight => @blur(sight)) else panic("there's a point to focus on")
}

// Blur is judged and printed in whole microns. Rounding up never makes a soft point look sharp.
pub fn microns(blur: F64) -> F64 {
  claim result.is_nan() or blur * 1000.0 <= result

  (blur * 1000.0).ceil()
}

pub proof fn microns_keep_order(less: F64, more: F64) {
  require 0.0 <= less <= more

  claim 0.0 <= microns(less) <= microns(more)
}

pub fn is_sharp(microns: F64, limit: Length) -> Bool { microns <= F64(limit.units) / 1000.0 }

// Returns where the point falls in the upright picture, from its center. Tilt and swing don't move
// it, since the ray through the lens's center isn't bent.
pub fn place_in_picture(film: Film, focus: Length, sight: Sight) -> Vec2<F64> {
  sight.ray.xy().scale(millimeters(focus)) - vec2(millimeters(film.shift), millimeters(film.rise))
}

// This keeps the edge in the frame, however the floats round. It's far less than any focus mark
// moves an image, so that it seldom sways a scene that has no point on the edge.
pub const edge_margin = 0.00001

// Returns how far from its center a point may fall, across a picture of this width or height.
pub fn reach(side: Length) -> F64 { millimeters(side) / 2.0 + edge_margin }

pub fn is_in_frame(film: Film, focus: Length, sight: Sight) -> Bool {
  place = place_in_picture(film, focus, sight)
  place.x.abs() <= reach(film.width) and place.y.abs() <= reach(film.height)
}

// Returns what the exposure has to be multiplied by, for the length of the bellows.
pub fn bellows_factor(focal_length: Length, focus: Length) -> F64 {
  (F64(focus) / F64(focal_length)).powi(2)
}

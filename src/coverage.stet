// Whether the lens lights the whole film.
//
// A lens throws a cone of light around its axis, and its image circle is that cone's width one
// focal length behind it. So the circle moves when the lens turns, and grows with the bellows.
import vectors { Vec2, Vec3, vec2 }
import ./camera { Camera, Film, Setting }
import ./optics

// Returns the film's corners in the upright picture, measured from the point behind the lens.
pub fn corners(film: Film) -> [Vec2<F64>; 4] {
  left = F64(film.shift) - F64(film.width) / 2.0
  right = F64(film.shift) + F64(film.width) / 2.0
  bottom = F64(film.rise) - F64(film.height) / 2.0
  top = F64(film.rise) + F64(film.height) / 2.0
  [vec2(left, bottom), vec2(right, bottom), vec2(left, top), vec2(right, top)]
}

// At a right angle, the terms of a dot product cancel. Rounding leaves less than this share of
// them.
const rounding_share = 1e-14

// Returns the diameter of the smallest image circle that reaches the corner, in millimeters. It's
// infinite if the corner is 90° or more from the lens's axis.
fn circle_to_reach(camera: Camera, setting: Setting, corner: Vec2<F64>) -> F64 {
  axis = optics.lens_axis(setting.tilt, setting.swing)
  ray = Vec3.of(corner, F64(setting.focus))
  along = axis.dot(ray)
  if along <= rounding_share * axis.abs().dot(ray.abs()) { return F64.infinity() }
  2.0 * F64(camera.focal_length) * axis.cross(ray).length() / along
}

pub fn circle_needed(camera: Camera, setting: Setting) -> F64 {
  needs = corners(camera.film).map(corner => circle_to_reach(camera, setting, corner))
  needs.max() else panic("a film has corners")
}

pub fn covers(camera: Camera, setting: Setting) -> Bool {
  corners(camera.film)
    .all(corner => circle_to_reach(camera, setting, corner) <= F64(setting.stop.circle))
}

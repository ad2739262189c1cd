// What the photographer has measured.
import vectors { Vec3, vec3 }
import ./apertures { FNumber }
import ./camera { Camera }
import ./optics { Sight }
import ./units { Angle, Length, radians }

// A point is measured from the center of the lens, along the level and the plumb line.
pub data Point { name: Text, right: Length, up: Length, ahead: Length, is_optional: Bool = false }

pub data Scene {
  camera: Camera,
  pitch: Angle,        // how far the whole camera points below the level
  blur_limit: Length,  // the largest blur that's sharp
  points: List<Point>,
  optional_limit: FNumber? = none,  // the narrowest stop to accept for an optional point's sake
}

pub fn Scene.required(self) -> List<Point> { @points.filter(point => not point.is_optional) }

pub fn Scene.has_optional(self) -> Bool { @points.any(point => point.is_optional) }

// Returns none if the point isn't in front of the camera.
pub fn Scene.sight(self, point: Point) -> Sight? {
  (sine, cosine) = (radians(@pitch).sin(), radians(@pitch).cos())
  (up, ahead) = (F64(point.up), F64(point.ahead))
  Sight.of(vec3(F64(point.right), up * cosine + ahead * sine, ahead * cosine - up * sine))
}

// Leaves out the points that aren't in front of the camera.
pub fn Scene.sights(self, points: [Point]) -> List<Sight> {
  points.filter_map(point => @sight(point))
}

// Settles which of the optional points are kept.
//
// They're tried in the order written, each with the points that are already in the picture. Nothing
// is ever taken out of it, so a point can't cost one that matters more.
import ./apertures { FNumber }
import ./camera { Setting }
import ./framing
import ./scene { Point, Scene }
import ./verdicts { judge }

// A point that isn't kept has no say, though it may turn out sharp.
pub type Fate =
  | required
  | kept
  | needs(FNumber)  // It would have been kept, but this stop is past the limit.
  | given_up

// A setting, and the fate of each of the scene's points.
pub data Choice { setting: Setting, fates: List<Fate> }

// Returns the kept points and the required ones that `first` has in frame, in the scene's order.
pub fn together(scene: Scene, first: Setting, fates: [Fate]) -> List<Point> {
  var points = List<Point>()
  for index, point in scene.points {
    counts = match fates[index] {
      :required => judge(scene, first, point) is not :out_of_frame
      :kept => true
      :needs(_) | :given_up => false
    }

    if counts { points.push(point) }
  }

  points
}

// Returns the setting that these points get by themselves, if it has them all in frame and sharp,
// and leaves no other required point in frame and soft.
fn harmless_setting(scene: Scene, points: [Point]) -> Setting? {
  // A point that's behind the camera has no sight, so the search would never hear of it.
  sights = scene.sights(points)
  if sights.size < points.size { return none }

  setting = try framing.perfect(scene.camera, sights, scene.limit)
  is_harmful =
    scene.points.any(point => not point.is_optional and judge(scene, setting, point) is :soft(_))
  if is_harmful { none } else { setting }
}

// The stop that the required points get is always within the limit.
fn is_within_limit(scene: Scene, first: Setting, f_number: FNumber) -> Bool {
  limit = scene.optional_limit else return true
  f_number <= max(limit, first.stop.f_number)
}

// Starts from `first`, which is the setting that the required points get by themselves.
pub fn choose(scene: Scene, first: Setting) -> Choice {
  var setting = first
  var fates = scene.points.map(point => if point.is_optional { Fate.given_up } else { :required })
  for index, point in scene.points {
    if not point.is_optional { continue }

    fates[index] = :kept
    match harmless_setting(scene, together(scene, first, fates)) {
      some(found) if is_within_limit(scene, first, found.stop.f_number) => setting = found
      some(found) => fates[index] = :needs(found.stop.f_number)
      none => fates[index] = :given_up
    }
  }

  Choice { setting, fates }
}

// What it means for a point to be in frame when it's "focused on", by itself and with a straight
// lens.
import ./camera { Camera }
import ./edges { can_show }
import ./optics { Sight }
import ./units { Length }

// Returns where a straight lens images the point, or as near to that as the bellows goes. It's
// rounded to a length, so that an image that's just on a mark never falls a hair past it.
fn exact_focus(camera: Camera, sight: Sight) -> Length {
  convergence = 1.0 / F64(camera.focal_length) - sight.nearness
  image = if convergence > 0.0 { Length.from_float(1.0 / convergence, :half_even) } else { none }
  min(max(image else camera.focus.high, camera.focus.low), camera.focus.high)
}

// Says whether the point is on the ground glass with the lens straight, at the first mark that
// reaches its image, or else with the bellows right out.
//
// The rounds start from these points. They choose among the marks, and a point that counts sways
// the setting for all the others, so it has to be in frame at a focus that can be set.
pub fn is_seen_at_its_mark(camera: Camera, sight: Sight) -> Bool {
  claim if result { can_show(camera, sight) }

  exact = exact_focus(camera, sight)
  reaching = camera.focus.narrowed(focus => focus < exact, _ => false)
  optics.is_in_frame(camera.film, reaching?.low else camera.focus.high, sight)
}

// The same, but a point also counts if it's there at its exact focus, which may be between marks.
//
// The last resort asks this wider question, since all that's left otherwise is to say that no point
// is in the frame. That would be false if the photographer can see one by focusing between marks.
pub fn is_seen_when_focused(camera: Camera, sight: Sight) -> Bool {
  optics.is_in_frame(camera.film, exact_focus(camera, sight), sight)
    or is_seen_at_its_mark(camera, sight)
}

// The reasons for giving no setting, and which of them to give.
import ./camera { Camera, Setting }
import ./rivals { can_cover, is_rival }
import ./search

pub type NoSetting = film_not_covered | nothing_in_frame

// Returns the reason to give if no point is in the frame. Aiming the camera again is no use if the
// film can't be covered, so that comes first.
pub fn for_empty_frame(camera: Camera) -> NoSetting {
  claim if result is :nothing_in_frame { can_cover(camera) }
  claim every rival: Setting {
    if is_rival(camera, rival, []) { result is :nothing_in_frame }
  }

  if search.finds_cover(camera) { :nothing_in_frame } else { :film_not_covered }
}

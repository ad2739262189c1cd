// Chooses the setting for some points, and so which of them are in the picture.
//
// A setting that has them all in frame and sharp comes first. If there's none, the rounds find one
// for as many as stay in frame. That gives way to any fuller one, which shows those points and
// more, all of them sharp. If the frame is still empty, the last resort holds one point in it.
part proofs/framing

import ./camera { Camera, Film, Setting }
import ./coverage
import ./edges { shown_at, shows_all }
import ./focused { is_seen_when_focused }
import ./fullest
import ./last_resort
import ./optics { Sight }
import ./refusal
import ./rivals {
  bounds_always_hold, can_cover, can_offer, is_as_wide, is_best_for_shown, leaves_none_soft,
  is_sharp_rival,
}
import ./rounds
import ./units { Length }

// Returns the best of the settings that have every point in frame and sharp, if there are any.
pub fn best_with_all_sharp(camera: Camera, sights: [Sight], limit: Length) -> Setting? {
  rounds.best_holding(camera, sights, sights, limit, needs_sharp: true)
}

fn in_frame(film: Film, focus: Length, sights: [Sight]) -> List<Sight> {
  claim identical(result, shown_at(film, focus, sights))

  sights.filter(sight => optics.is_in_frame(film, focus, sight))
}

// Returns the setting that the points in the picture get by themselves, if that makes them sharp
// and shows no others. Those outside it may have swayed the choice between a tilt and a swing.
fn for_picture_alone(camera: Camera, sights: [Sight], limit: Length, chosen: Setting) -> Setting {
  shown = in_frame(camera.film, chosen.focus, sights)
  alone = best_with_all_sharp(camera, shown, limit) else return chosen
  if in_frame(camera.film, alone.focus, sights).size > shown.size { chosen } else { alone }
}

pub fn frame(camera: Camera, sights: [Sight], limit: Length) -> Setting {
  claim if succeeds { camera.allows(result) and coverage.covers(camera, result) }
  claim if succeeds { shown_at(camera.film, result.focus, sights).size > 0 }
  claim if sights.size > 0 and best_with_all_sharp(camera, sights, limit) is some(best) {
    succeeds and result == best
  }

  // If a setting leaves none soft and has the points in the picture, it has no others and no wider
  // stop, and they're all sharp.
  claim if succeeds and bounds_always_hold(camera, sights) {
    shown = shown_at(camera.film, result.focus, sights)
    every rival: Setting {
      if leaves_none_soft(camera, rival, sights, limit)
          and shows_all(camera.film, rival.focus, shown) {
        identical(shown_at(camera.film, rival.focus, sights), shown)
          and is_as_wide(camera, result, rival, shown, limit)
      }
    }
  }

  // Points outside the picture have no say, if they'd stay out of the one that the others get
  // alone.
  claim if succeeds {
    shown = shown_at(camera.film, result.focus, sights)
    if best_with_all_sharp(camera, shown, limit) is some(alone) {
      result == alone or shown_at(camera.film, alone.focus, sights).size > shown.size
    }
  }

  // A soft setting is the best for its points, whatever others a rival brings into frame.
  claim if succeeds {
    leaves_none_soft(camera, result, sights, limit)
      or is_best_for_shown(camera, result, sights, limit)
  }

  claim if fails :nothing_in_frame { can_cover(camera) }
  claim if fails :nothing_in_frame and bounds_always_hold(camera, sights) {
    every sight in sights {
      not (is_seen_when_focused(camera, sight) and can_offer(camera, sight))
    }
  }

  claim if fails :nothing_in_frame and bounds_always_hold(camera, sights) {
    every rival: Setting {
      if leaves_none_soft(camera, rival, sights, limit) {
        shown_at(camera.film, rival.focus, sights).size == 0
      }
    }
  }

  claim if fails :film_not_covered and bounds_always_hold(camera, sights) { not can_cover(camera) }

  proof keeping_points_loses_none(camera.film, sights)
  prove every rival: Setting {
    if bounds_always_hold(camera, sights) and leaves_none_soft(camera, rival, sights, limit) {
      is_sharp_rival(camera, rival, shown_at(camera.film, rival.focus, sights), limit)
    }
  } by {
    rivals.none_soft_is_rival(camera, rival, sights, limit)
  }

  if sights.is_empty() { fail refusal.for_empty_frame(camera) }
  if best_with_all_sharp(camera, sights, limit) is some(setting) {
    proof all_are_shown(camera.film, setting.focus, sights)
    return setting
  }

  settled = rounds.starting_with_seen(camera, sights, limit)
  shown = if settled is some(setting) { in_frame(camera.film, setting.focus, sights) } else { [] }

  // Any mark shows all of no points.
  prove camera.focus.has(camera.focus.low) and shows_all(camera.film, camera.focus.low, [])
  proof keeping_is_transitive(camera.film, sights, settled?.focus else camera.focus.low)

  chosen = fullest.fuller(camera, sights, limit, shown)
    else settled
    else last_resort.hold_a_point(camera, sights, limit)
  for_picture_alone(camera, sights, limit, chosen)
}

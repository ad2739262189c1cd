// Finds a setting for a scene whose frame would otherwise be empty, by holding one point in it.
part proofs/last_resort

import ./camera { Camera, Setting }
import ./coverage
import ./edges { Visible, can_show }
import ./focused { is_seen_when_focused }
import ./optics { Sight }
import ./refusal
import ./rivals { bounds_always_hold, can_cover, can_offer, is_best_for_shown, is_rival }
import ./rounds
import ./scale { Scale }
import ./search
import ./units { Length }

// Returns the points that are in frame when they're focused on. Those that stay in frame to the
// longest bellows come first.
fn focused_points(camera: Camera, sights: [Sight]) -> List<Visible> {
  claim every point in result { is_one_of(point, camera, sights) }
  claim every index, sight in sights {
    if is_seen_when_focused(camera, sight) and can_show(camera, sight) {
      any point in result { point.index == index }
    }
  }

  var points = List<Visible>()
  for index, sight in sights {
    invariant every point in points { is_one_of(point, camera, sights) }
    invariant every earlier in 0..index {
      if is_seen_when_focused(camera, sights[earlier]) and can_show(camera, sights[earlier]) {
        any point in points { point.index == earlier }
      }
    }

    if is_seen_when_focused(camera, sight) and Visible.of(camera, index, sight) is some(point) {
      points.push(point)
    }
  }

  // A tie goes by where the points are, so that their order can't change the answer.
  points.sorted_by(point => {
    (-point.marks.high, point.sight.nearness, point.sight.ray.x, point.sight.ray.y)
  })
}

// Of the points that are in frame when they're focused on, and that a setting that covers the film
// shows, returns the index of the one that stays in frame to the longest bellows.
fn point_to_hold(camera: Camera, sights: [Sight]) -> Int? {
  claim if result is some(index) {
    0 <= index < sights.size and can_offer(camera, sights[index])
  }

  claim if result is none and bounds_always_hold(camera, sights) {
    every sight in sights {
      not (is_seen_when_focused(camera, sight) and can_offer(camera, sight))
    }
  }

  candidates = focused_points(camera, sights)

  // Each point's marks are mostly among those before, so one search can rule out thousands.
  var narrowed = copy camera, uncovered: Scale<Length>? = none
  for place, point in candidates {
    invariant if uncovered is some(tried) {
      tried.is_part_of(camera.focus) and never_covers(camera, tried, sights)
    }

    invariant every earlier in candidates[..place] { never_covers(camera, earlier.marks, sights) }

    marks = point.marks
    if uncovered is some(tried) and tried.has(marks.low) and tried.has(marks.high) { continue }
    narrowed.focus = marks
    proof covers_in_part(narrowed, camera, sights)
    if search.finds_cover(narrowed) { return point.index }
    uncovered = marks
  }

  none
}

// Holds one point in frame, however soft that leaves it, and any others that come in with it. It
// fails if there's none to hold.
pub fn hold_a_point(camera: Camera, sights: [Sight], limit: Length) -> Setting {
  claim if succeeds { camera.allows(result) and coverage.covers(camera, result) }
  claim if succeeds { is_best_for_shown(camera, result, sights, limit) }
  claim if fails :film_not_covered and bounds_always_hold(camera, sights) { not can_cover(camera) }
  claim if fails :nothing_in_frame { can_cover(camera) }
  claim if fails :nothing_in_frame and bounds_always_hold(camera, sights) {
    every sight in sights {
      not (is_seen_when_focused(camera, sight) and can_offer(camera, sight))
    }
  }

  // There's no use in looking for a point if the film can't be covered.
  reason = refusal.for_empty_frame(camera)
  if reason is :film_not_covered { fail reason }

  held_index = point_to_hold(camera, sights) else fail reason
  rounds.starting_with_held(camera, sights, limit, held_index)
}

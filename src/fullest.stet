// Finds the focus marks at which the most points are in frame, with all of them sharp.
//
// Only the focus moves a point in or out of the frame, so the marks fall into runs that each show
// the same points. There may be thousands of runs. But if the points that a range of marks always
// shows can't be sharp, then no run in it will do, so the ranges are halved and ruled out whole.
part proofs/fullest

import ./camera { Camera, Film, Setting }
import ./coverage
import ./edges { Visible, shown_at, shows_all }
import ./movements
import ./optics { Sight }
import ./rivals { all_sharp, bounds_always_hold, is_as_full, leaves_none_soft, is_sharp_rival }
import ./scale { Scale }
import ./search { View, has_sharp_setting }
import ./units { Length }

// Returns the marks at which these points come into the frame, and the first after they leave it.
fn crossings(focus: Scale<Length>, points: [Visible]) -> List<Length> {
  claim if result.is_empty() {
    every point in points {
      point.marks.low <= focus.low and focus.high <= point.marks.high
    }
  }

  var marks = List<Length>()
  for point in points {
    if point.marks.low > focus.low { marks.push(point.marks.low) }
    if point.marks.high < focus.high { marks.push(point.marks.high + focus.step) }
  }

  marks
}

// Of the runs in which some setting makes the whole frame sharp, returns those with the most
// points. A run with fewer than `fewest` is of no use.
fn views(
  camera: Camera,
  focus: Scale<Length>,
  points: [Visible],
  limit: Length,
  fewest: Int,
) -> List<View> {
  proved require focus.is_part_of(camera.focus)

  claim are_runs(result, focus, points, fewest)
  claim every view in result { has_sharp_setting(camera, view.focus, view.sights, limit) }
  claim misses_none(result, camera, focus, points, limit, fewest)

  sometimes =
    points.filter(point => point.marks.low <= focus.high and focus.low <= point.marks.high)
  found = views_of_seen(camera, focus, sometimes, limit, fewest)
  proof unseen_points_have_no_say(found, camera, focus, points, limit, fewest)
  found
}

// The same, once the points that no mark shows are left out.
fn views_of_seen(
  camera: Camera,
  focus: Scale<Length>,
  points: [Visible],
  limit: Length,
  fewest: Int,
) -> List<View> {
  proved require focus.is_part_of(camera.focus)

  claim are_runs(result, focus, points, fewest)
  claim every view in result { has_sharp_setting(camera, view.focus, view.sights, limit) }
  claim misses_none(result, camera, focus, points, limit, fewest)

  if points.size < fewest { return [] }

  always = points
    .filter(point => point.marks.low <= focus.low and focus.high <= point.marks.high)
    .map(point => point.sight)
  prove every rival: Setting {
    if focus.has(rival.focus) and qualifies(camera, rival, points, limit) {
      is_sharp_rival(camera, rival, always, limit)
    }
  } by {
    rivals.sharp_with_fewer(camera, rival, seen_at(points, rival.focus), always, limit)
  }

  if not search.can_be_sharp(camera, focus, always, limit) { return [] }

  cuts = crossings(focus, points).sorted()
  if cuts.is_empty() { return [View { focus, sights: always }] }

  (shorter_marks, longer_marks) = focus.split_at(cuts[cuts.size / 2])
  shorter = views(camera, shorter_marks, points, limit, fewest)
  most = shorter.first()?.sights.size else fewest
  longer = views(camera, longer_marks, points, limit, fewest: most)
  fuller_of(shorter, longer, most)
}

// Joins the views of two halves. Those of the shorter have `most` points, and the others no fewer.
fn fuller_of(take shorter: List<View>, take longer: List<View>, most: Int) -> List<View> {
  proved require every view in shorter { view.sights.size == most }
  proved require every view in longer {
    view.sights.size == longer[0].sights.size and view.sights.size >= most
  }

  claim every view in result { view.sights.size == result[0].sights.size }
  claim every view in result {
    any other in shorter + longer { identical(view, other) }
  }

  claim every mark: Length {
    every size: Int {
      if is_matched(shorter, mark, size)
          or is_matched(longer, mark, size)
          or (shorter.size > 0 and size < most) {
        is_matched(result, mark, size)
      }
    }
  }

  if longer.any(view => view.sights.size > most) { longer } else { shorter + longer }
}

// Returns the best of the settings within `focus` that have the most points in frame, with all of
// them sharp. That has to be at least `fewest`.
fn best_setting(
  camera: Camera,
  focus: Scale<Length>,
  sights: [Sight],
  limit: Length,
  fewest: Int,
) -> Setting? {
  proved require focus.is_part_of(camera.focus), fewest > 0

  claim if result is some(setting) {
    leaves_none_soft(camera, setting, sights, limit)
      and focus.has(setting.focus)
      and shown_at(camera.film, setting.focus, sights).size >= fewest
  }

  claim every rival: Setting {
    if bounds_always_hold(camera, sights)
        and leaves_none_soft(camera, rival, sights, limit)
        and focus.has(rival.focus)
        and shown_at(camera.film, rival.focus, sights).size >= fewest {
      result is some(setting) and is_as_full(camera.film, setting, rival, sights)
    }
  }

  points = visible_points(Camera { ..camera, focus }, sights)
  runs = views(camera, focus, points, limit, fewest)
  prove every run in runs { shows_just(run, camera.film, sights) } by {
    prove is_view_of(run, points)
  }

  found = movements.simplest_among(camera, runs, limit, needs_sharp: true)
  prove if found is some(setting) {
    shown = shown_at(camera.film, setting.focus, sights)
    focus.has(setting.focus)
      and all_sharp(camera, setting, shown, limit)
      and shown.size == runs[0].sights.size
  }

  // The search has a sharp setting to find in the runs. It's the rival, unless they have more
  // points.
  prove every rival: Setting {
    if bounds_always_hold(camera, sights)
        and leaves_none_soft(camera, rival, sights, limit)
        and focus.has(rival.focus)
        and shown_at(camera.film, rival.focus, sights).size >= fewest {
      found is some(setting) and is_as_full(camera.film, setting, rival, sights)
    }
  } by {
    rivals.none_soft_is_rival(camera, rival, sights, limit)
    prove qualifies(camera, rival, points, limit)
    first_run_competes(runs, camera, sights, limit)
  }

  found
}

// Of the settings that have more in frame than the points that are `shown`, and all of it sharp,
// returns the best of those that have the most.
pub fn fuller(camera: Camera, sights: [Sight], limit: Length, shown: [Sight]) -> Setting? {
  proved require edges.can_show_all(camera, shown)

  claim if result is some(setting) {
    leaves_none_soft(camera, setting, sights, limit)
      and shows_all(camera.film, setting.focus, shown)
      and shown_at(camera.film, setting.focus, sights).size > shown.size
  }

  claim every rival: Setting {
    if bounds_always_hold(camera, sights)
        and leaves_none_soft(camera, rival, sights, limit)
        and shows_all(camera.film, rival.focus, shown)
        and shown_at(camera.film, rival.focus, sights).size > shown.size {
      result is some(setting) and is_as_full(camera.film, setting, rival, sights)
    }
  }

  if shown.size == sights.size { return none }

  marks = edges.marks_still_showing(camera, shown)
  best_setting(camera, marks, sights, limit, fewest: shown.size + 1)
}

// Returns the points that some focus mark has in frame.
fn visible_points(camera: Camera, sights: [Sight]) -> List<Visible> {
  claim every mark: Length {
    if camera.focus.has(mark) {
      identical(seen_at(result, mark), shown_at(camera.film, mark, sights))
    }
  }

  var points = List<Visible>()
  for index, sight in sights {
    invariant every mark: Length {
      if camera.focus.has(mark) {
        identical(seen_at(points, mark), shown_at(camera.film, mark, sights[..index]))
      }
    }

    if Visible.of(camera, index, sight) is some(point) { points.push(point) }
  }

  points
}

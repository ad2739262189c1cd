// Finds the focus marks at which the most points are in frame, with all of them sharp.
//
// Only the focus moves a point in or out of the frame, so the marks fall into runs that each show
// the same points. There may be thousands of runs. But if the points that a range of marks always
// shows can't be sharp, then no run in it will do, so the ranges are halved and ruled out whole.
part proofs/fullest

import ./camera { Camera, Setting }
import ./optics { Sight }
import ./scale { Scale }
import ./rivals { is_sharp_rival }
import ./search { View }
import ./units { Length }

// A point, and the focus marks that have it in frame.
pub data Visible { sight: Sight, marks: Scale<Length> }

pub spec fn seen_at(points: [Visible], mark: Length) -> [Sight] {
  opaque

  points.filter(point => point.marks.low <= mark <= point.marks.high).map(point => point.sight)
}

// Says whether the view has just the points that are in frame, at each of its marks.
pub spec fn is_view_of(view: View, points: [Visible]) -> Bool {
  opaque

  every mark: Length {
    if view.focus.has(mark) { identical(view.sights, seen_at(points, mark)) }
  }
}

// Says whether the views have more than `size` points, or have as many and include this mark.
pub spec fn is_matched(views: [View], mark: Length, size: Int) -> Bool {
  opaque

  views.size > 0
    and (views[0].sights.size > size
      or (views[0].sights.size == size and any view in views { view.focus.has(mark) }))
}

// Says whether the rival makes every point in its frame sharp.
pub spec fn qualifies(camera: Camera, rival: Setting, points: [Visible], limit: Length) -> Bool {
  opaque

  is_sharp_rival(camera, rival, seen_at(points, rival.focus), limit)
}

// Says whether these are views of the points within `focus`, all with the same number of them.
pub spec fn are_runs(views: [View], focus: Scale<Length>, points: [Visible], fewest: Int) -> Bool {
  opaque

  every view in views {
    view.focus.is_part_of(focus)
      and is_view_of(view, points)
      and view.sights.size == views[0].sights.size
      and view.sights.size >= fewest
  }
}

// No setting within `focus` has more points in frame and sharp than the views do, and one that has
// as many is in one of them.
pub spec fn misses_none(
  views: [View],
  camera: Camera,
  focus: Scale<Length>,
  points: [Visible],
  limit: Length,
  fewest: Int,
) -> Bool {
  every rival: Setting {
    if qualifies(camera, rival, points, limit)
        and focus.has(rival.focus)
        and seen_at(points, rival.focus).size >= fewest {
      is_matched(views, rival.focus, seen_at(points, rival.focus).size)
    }
  }
}

// Returns the marks at which these points come into the frame, and the first after they leave it.
fn crossings(focus: Scale<Length>, points: [Visible]) -> List<Length> {
  claim if result.is_empty() {
    every point in points {
      point.marks.low <= focus.low and focus.high <= point.marks.high
    }
  }

  var marks = List<Length>()
  for point in points {
    if point.marks.low > focus.low { marks.push(point.marks.low) }
    if point.marks.high < focus.high { marks.push(point.marks.high + focus.step) }
  }

  marks
}

// Of the runs in which some setting makes the whole frame sharp, returns those with the most
// points. A run with fewer than `fewest` is of no use.
pub fn views(
  camera: Camera,
  focus: Scale<Length>,
  points: [Visible],
  limit: Length,
  fewest: Int,
) -> List<View> {
  proved require focus.is_part_of(camera.focus)

  claim are_runs(result, focus, points, fewest)
  claim misses_none(result, camera, focus, points, limit, fewest)

  sometimes =
    points.filter(point => point.marks.low <= focus.high and focus.low <= point.marks.high)
  found = views_of_seen(camera, focus, sometimes, limit, fewest)
  proof unseen_points_have_no_say(found, camera, focus, points, limit, fewest)
  found
}

// The same, once the points that no mark shows are left out.
fn views_of_seen(
  camera: Camera,
  focus: Scale<Length>,
  points: [Visible],
  limit: Length,
  fewest: Int,
) -> List<View> {
  proved require focus.is_part_of(camera.focus)

  claim are_runs(result, focus, points, fewest)
  claim misses_none(result, camera, focus, points, limit, fewest)

  if points.size < fewest { return [] }

  always = points
    .filter(point => point.marks.low <= focus.low and focus.high <= point.marks.high)
    .map(point => point.sight)
  prove every rival: Setting {
    if focus.has(rival.focus) and qualifies(camera, rival, points, limit) {
      is_sharp_rival(camera, rival, always, limit)
    }
  } by {
    prove every sight in always { rivals.is_among(sight, seen_at(points, rival.focus)) }
    rivals.sharp_with_fewer(camera, rival, seen_at(points, rival.focus), always, limit)
  }

  if not can_be_sharp(camera, focus, always, limit) { return [] }

  cuts = crossings(focus, points).sorted()
  if cuts.is_empty() {
    prove every mark: Length {
      if focus.has(mark) { identical(always, seen_at(points, mark)) }
    }

    prove always.size == points.size
    return [View { focus, sights: always }]
  }

  (shorter_marks, longer_marks) = focus.split_at(cuts[cuts.size / 2])
  shorter = views(camera, shorter_marks, points, limit, fewest)
  most = shorter.first()?.sights.size else fewest
  longer = views(camera, longer_marks, points, limit, fewest: most)
  fuller_of(shorter, longer, most)
}

// Returns false only if no setting within `focus` makes these points sharp.
fn can_be_sharp(camera: Camera, focus: Scale<Length>, sights: [Sight], limit: Length) -> Bool {
  proved require focus.is_part_of(camera.focus)

  claim every rival: Setting {
    if focus.has(rival.focus) and is_sharp_rival(camera, rival, sights, limit) { result }
  }

  held = Camera { ..camera, focus }
  proof rivals.same_in_part(held, camera, sights, limit)
  sights.is_empty() or search.best_setting(held, sights, limit, needs_sharp: true) is not none
}

// Joins the views of two halves. Those of the shorter have `most` points, and the others no fewer.
fn fuller_of(take shorter: List<View>, take longer: List<View>, most: Int) -> List<View> {
  proved require every view in shorter { view.sights.size == most }
  proved require every view in longer {
    view.sights.size == longer[0].sights.size and view.sights.size >= most
  }

  claim every view in result { view.sights.size == result[0].sights.size }
  claim every view in result {
    any other in shorter + longer { identical(view, other) }
  }

  claim every mark: Length {
    every size: Int {
      if is_matched(shorter, mark, size)
          or is_matched(longer, mark, size)
          or (shorter.size > 0 and size < most) {
        is_matched(result, mark, size)
      }
    }
  }

  if longer.any(view => view.sights.size > most) { longer } else { shorter + longer }
}

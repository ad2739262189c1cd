// Finds the focus marks at which the most points are in frame, with all of them sharp.
//
// Only the focus moves a point in or out of the frame, so the marks fall into runs that each show
// the same points. There may be thousands of runs. But if the points that a range of marks always
// shows can't be sharp, then no run in it will do, so the ranges are halved and ruled out whole.
import ./camera { Camera }
import ./optics { Sight }
import ./scale { Scale }
import ./search { View }
import ./units { Length }

// A point, and the focus marks that have it in frame.
pub data Visible { sight: Sight, marks: Scale<Length> }

// Returns the marks at which these points come into the frame, and the first after they leave it.
fn crossings(focus: Scale<Length>, points: [Visible]) -> List<Length> {
  var marks = List<Length>()
  for point in points {
    if point.marks.low > focus.low { marks.push(point.marks.low) }
    if point.marks.high < focus.high { marks.push(point.marks.high + focus.step) }
  }

  marks
}

// Of the runs in which some setting makes the whole frame sharp, returns those with the most
// points. A run with fewer than `fewest` is of no use.
pub fn views(camera: Camera, points: [Visible], limit: Length, fewest: Int) -> List<View> {
  claim every view in result { view.focus.is_part_of(camera.focus) }

  focus = camera.focus
  sometimes =
    points.filter(point => point.marks.low <= focus.high and focus.low <= point.marks.high)
  if sometimes.size < fewest { return [] }

  always = sometimes
    .filter(point => point.marks.low <= focus.low and focus.high <= point.marks.high)
    .map(point => point.sight)
  if not always.is_empty()
      and search.best_setting(camera, always, limit, needs_sharp: true) is none {
    return []
  }

  cuts = crossings(focus, sometimes).sorted()
  if cuts.is_empty() { return [View { focus, sights: always }] }

  cut = cuts[cuts.size / 2]
  shorter_camera = Camera { ..camera, focus: focus.part(focus.low, cut - focus.step) }
  longer_camera = Camera { ..camera, focus: focus.part(cut, focus.high) }
  shorter = views(shorter_camera, sometimes, limit, fewest)
  most = shorter.first()?.sights.size else fewest
  longer = views(longer_camera, sometimes, limit, fewest: most)
  if longer.any(view => view.sights.size > most) { longer } else { shorter + longer }
}

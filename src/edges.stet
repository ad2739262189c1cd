// Finds the focus marks that have points in frame.
//
// As the bellows grows, a point moves steadily across the picture, so those marks are one run. That
// holds of the rounded floats too, so they agree with `optics.is_in_frame` even on the very edge.
import ./camera { Camera, Film }
import ./optics { Sight }
import ./scale { Scale }
import ./units { Length, millimeters }

// The same as `is_past_edge`, along one axis of the picture.
fn is_past(place: F64, slope: F64, reach: F64, is_outbound: Bool) -> Bool {
  is_leaving = (place > 0.0 and slope > 0.0) or (place < 0.0 and slope < 0.0)
  not (place.abs() <= reach) and is_leaving == is_outbound
}

// Says whether the point is outside the frame, and a longer bellows would take it further out. Or,
// if `is_outbound` is false, whether it's outside in a direction that a longer one wouldn't.
fn is_past_edge(film: Film, focus: Length, sight: Sight, is_outbound: Bool) -> Bool {
  place = optics.place_in_picture(film, focus, sight)
  is_past(place.x, sight.ray.x, optics.reach(film.width), is_outbound)
    or is_past(place.y, sight.ray.y, optics.reach(film.height), is_outbound)
}

pub spec fn shows_all(film: Film, focus: Length, sights: [Sight]) -> Bool {
  every sight in sights { optics.is_in_frame(film, focus, sight) }
}

pub spec fn shown_at(film: Film, focus: Length, sights: [Sight]) -> [Sight] {
  opaque

  claim result.size <= sights.size and shows_all(film, focus, result)

  sights.filter(sight => optics.is_in_frame(film, focus, sight))
}

// Returns the camera's focus marks that have all of these points in frame, if there are any.
pub fn marks_showing(camera: Camera, sights: [Sight]) -> Scale<Length>? {
  claim if result is some(marks) { marks.is_part_of(camera.focus) }
  claim every mark: Length {
    is_included = result is some(marks) and marks.has(mark)
    is_included == (camera.focus.has(mark) and shows_all(camera.film, mark, sights))
  }

  prove every shorter: Length {
    every longer: Length {
      every sight in sights { is_steady(camera.film, sight, shorter, longer) }
    }
  } by {
    moves_steadily(camera.film, sight, shorter, longer)
  }

  camera.focus.narrowed(
    focus => sights.any(sight => is_past_edge(camera.film, focus, sight, is_outbound: false)),
    focus => sights.any(sight => is_past_edge(camera.film, focus, sight, is_outbound: true)),
  )
}

// A point, and the focus marks that have it in frame.
pub data Visible {
  index: Int,  // the point's place in the list that it came from
  sight: Sight,
  marks: Scale<Length>,
}

// Returns none if no mark has the point in frame.
pub fn Visible.of(camera: Camera, index: Int, sight: Sight) -> Visible? {
  claim if result is some(point) { point.index == index and identical(point.sight, sight) }
  claim result?.marks == marks_showing(camera, [sight])

  Visible { index, sight, marks: try marks_showing(camera, [sight]) }
}

pub spec fn can_show(camera: Camera, sight: Sight) -> Bool {
  any mark: Length {
    camera.focus.has(mark) and optics.is_in_frame(camera.film, mark, sight)
  }
}

pub spec fn can_show_all(camera: Camera, sights: [Sight]) -> Bool {
  any mark: Length {
    camera.focus.has(mark) and shows_all(camera.film, mark, sights)
  }
}

// The same as `marks_showing`, for points that have been in frame together.
pub fn marks_still_showing(camera: Camera, sights: [Sight]) -> Scale<Length> {
  proved require can_show_all(camera, sights)

  claim marks_showing(camera, sights) == result

  marks = marks_showing(camera, sights)

  // So the panic is never reached.
  prove marks is not none
  marks else panic("one focus has shown these points together")
}

// A point that has left the frame stays out, and one that's yet to come in was out before.
spec fn is_steady(film: Film, sight: Sight, shorter: Length, longer: Length) -> Bool {
  shorter > longer
    or ((not is_past_edge(film, shorter, sight, true) or is_past_edge(film, longer, sight, true))
      and (not is_past_edge(film, longer, sight, false)
        or is_past_edge(film, shorter, sight, false)))
}

proof fn moves_steadily(film: Film, sight: Sight, shorter: Length, longer: Length) {
  claim is_steady(film, sight, shorter, longer)

  if shorter > longer { return }

  // Each rounding on the way from a mark to a place in the picture keeps the order.
  units.rounding_keeps_order(shorter.units, longer.units)
  (less, more) = (millimeters(shorter), millimeters(longer))
  moves_along_axis(sight.ray.x, less, more, millimeters(film.shift), optics.reach(film.width))
  moves_along_axis(sight.ray.y, less, more, millimeters(film.rise), optics.reach(film.height))
}

proof fn moves_along_axis(slope: F64, less: F64, more: F64, offset: F64, reach: F64) {
  require less <= more,
    less.abs() <= 1e13,
    more.abs() <= 1e13,
    offset.abs() <= 1e13,
    reach.abs() <= 1e13

  claim if is_past(slope * less - offset, slope, reach, true) {
    is_past(slope * more - offset, slope, reach, true)
  }

  claim if is_past(slope * more - offset, slope, reach, false) {
    is_past(slope * less - offset, slope, reach, false)
  }

  prove if slope == 0.0 { slope * less - offset == slope * more - offset }
  prove if slope > 0.0 { not (slope * less - offset > slope * more - offset) }
  prove if slope < 0.0 { not (slope * less - offset < slope * more - offset) }
  prove if slope.is_nan() { (slope * less - offset).is_nan() }
  prove if slope.is_finite() {
    not (slope * less - offset).is_nan() and not (slope * more - offset).is_nan()
  }
}

// The camera, and one way to set it.
//
// The center of the lens stays put, and is the origin: x is to the right, y is up and z is ahead,
// square to the film. The lens turns about its center, and focusing moves the film.
import ./apertures { Stop }
import ./scale { Scale }
import ./units { Angle, Length }

// `rise` and `shift` say how far the lens is above, and to the right of, the film's center. They're
// part of the composition, so they're given and not solved for.
pub data Film { width: Length, height: Length, rise: Length = 0, shift: Length = 0 }

pub data Camera {
  focal_length: Length,
  stops: List<Stop>,
  film: Film,
  tilt: Scale<Angle>,
  swing: Scale<Angle>,
  focus: Scale<Length>,                 // the marks, as lengths from the lens to the film
  reading_at_infinity: Length? = none,  // on the ruler that has those marks, if it's known
}

pub data Setting {
  stop: Stop,
  tilt: Angle,    // Positive points the lens down.
  swing: Angle,   // Positive points the lens to the right.
  focus: Length,  // from the lens to the film
}

pub fn Camera.allows(self, setting: Setting) -> Bool {
  @stops.has(setting.stop)
    and @tilt.has(setting.tilt)
    and @swing.has(setting.swing)
    and @focus.has(setting.focus)
}

// Says whether I can set every mark: its angle, or its reading on my ruler, is a multiple of the
// spacing. With no ruler, the reading is the length from lens to film.
pub spec fn Camera.has_true_marks(self) -> Bool {
  at_infinity = @reading_at_infinity else @focal_length
  @tilt.is_counted_from(0) and @swing.is_counted_from(0) and every focus: Length {
    reading = at_infinity.units + focus.units - @focal_length.units
    if @focus.has(focus) { reading % @focus.step.units == 0 }
  }
}

// Says whether this is the other camera, perhaps with fewer stops or marks.
pub spec fn Camera.is_part_of(self, whole: Camera) -> Bool {
  @focal_length == whole.focal_length
    and @film == whole.film
    and (every stop in @stops { whole.stops.has(stop) })
    and @tilt.is_part_of(whole.tilt)
    and @swing.is_part_of(whole.swing)
    and @focus.is_part_of(whole.focus)
}

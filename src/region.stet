// A block of settings, and bounds on the best that any of them could do. The bounds may be too
// hopeful, which only costs time. They must never be too gloomy, or the search would miss a
// setting.
import vectors { Vec3, vec3 }
import ./apertures { Stop }
import ./camera { Camera, Film, Setting }
import ./coverage
import ./optics { Sight }
import ./scale { Scale }
import ./units { Angle, Length, radians }

// Each bound is eased by this share, which is more than floats lose to rounding. They lose the
// most, about 3e-8, in the stretch of a spot that's nearly round.
const slack = 1e-7

// The same for a ratio that's subtracted from 1, where a share of the answer would be too little.
const ratio_slack = 1e-12

pub data Region { stop: Stop, tilt: Scale<Angle>, swing: Scale<Angle>, focus: Scale<Length> }

pub fn Region.whole(camera: Camera, stop: Stop) -> Region {
  Region { stop, tilt: camera.tilt, swing: camera.swing, focus: camera.focus }
}

pub fn Region.just(camera: Camera, setting: Setting) -> Region {
  require camera.allows(setting)

  Region {
    stop: setting.stop,
    tilt: camera.tilt.part(setting.tilt, setting.tilt),
    swing: camera.swing.part(setting.swing, setting.swing),
    focus: camera.focus.part(setting.focus, setting.focus),
  }
}

pub spec fn Region.is_within(self, camera: Camera) -> Bool {
  camera.stops.has(@stop)
    and @tilt.is_part_of(camera.tilt)
    and @swing.is_part_of(camera.swing)
    and @focus.is_part_of(camera.focus)
}

pub spec fn Region.has(self, setting: Setting) -> Bool {
  opaque

  setting.stop == @stop
    and @tilt.has(setting.tilt)
    and @swing.has(setting.swing)
    and @focus.has(setting.focus)
}

// Returns the region's setting, if it holds just one.
pub fn Region.only_setting(self) -> Setting? {
  if not (@tilt.is_one_mark() and @swing.is_one_mark() and @focus.is_one_mark()) { return none }
  Setting { stop: @stop, tilt: @tilt.low, swing: @swing.low, focus: @focus.low }
}

// Returns the setting halfway along each scale, which may be between two marks.
pub fn Region.middle(self) -> Setting {
  Setting { stop: @stop, tilt: halfway(@tilt), swing: halfway(@swing), focus: halfway(@focus) }
}

fn halfway<T: Decimal>(scale: Scale<T>) -> T {
  T.units(scale.low.units + (scale.high.units - scale.low.units) / 2)
}

// Splits the scale that leaves the blur least certain. In a normal lens's view, a radian of tilt
// moves an image about a third as far as doubling the bellows does.
pub fn Region.halves(self) -> [Region; 2] {
  require @only_setting() is none

  claim every half in result {
    half.stop == @stop
      and half.tilt.is_part_of(@tilt)
      and half.swing.is_part_of(@swing)
      and half.focus.is_part_of(@focus)
  }

  // No setting is lost.
  claim every setting: Setting {
    if @has(setting) { result[0].has(setting) or result[1].has(setting) }
  }

  tilt_doubt = radians(@tilt.high - @tilt.low) / 3.0
  swing_doubt = radians(@swing.high - @swing.low) / 3.0
  focus_doubt = F64(@focus.high - @focus.low) / F64(@focus.high)
  if focus_doubt >= max(tilt_doubt, swing_doubt) {
    (low, high) = @focus.halves()
    [Region { ..self, focus: low }, Region { ..self, focus: high }]
  } else if tilt_doubt >= swing_doubt {
    (low, high) = @tilt.halves()
    [Region { ..self, tilt: low }, Region { ..self, tilt: high }]
  } else {
    (low, high) = @swing.halves()
    [Region { ..self, swing: low }, Region { ..self, swing: high }]
  }
}

// The values that a quantity might have, somewhere in a region.
data Span { low: F64, high: F64 }

fn Span.exactly(value: F64) -> Span { Span { low: value, high: value } }

fn Span.plus(self, other: Span) -> Span { Span { low: @low + other.low, high: @high + other.high } }

fn Span.scale(self, factor: F64) -> Span {
  Span { low: min(@low * factor, @high * factor), high: max(@low * factor, @high * factor) }
}

fn Span.times(self, other: Span) -> Span {
  (first, second) = (@scale(other.low), @scale(other.high))
  Span { low: min(first.low, second.low), high: max(first.high, second.high) }
}

// The sine and the cosine over a scale, which stays within a right angle of zero.
data Turn { sine: Span, cosine: Span }

fn Turn.over(scale: Scale<Angle>) -> Turn {
  farthest = max(scale.low.abs(), scale.high.abs())
  Turn {
    sine: Span { low: radians(scale.low).sin(), high: radians(scale.high).sin() },
    cosine: Span { low: radians(farthest).cos(), high: radians(scale.nearest_zero()).cos() },
  }
}

// A region in floats, so that its sines are worked out once for all the points.
pub type Bounds {
  focal_length: F64,
  opening: F64,
  tilt: Turn,
  swing: Turn,
  focus: Span,
  middle_axis: Vec3<F64>,
  axis_spread: F64,  // No axis in the region is more radians than this from the middle one.
}

pub fn Bounds.of(focal_length: Length, region: Region) -> Bounds {
  Region { stop, tilt, swing, focus } = region
  (middle_tilt, middle_swing) = (halfway(tilt), halfway(swing))
  Bounds {
    focal_length: F64(focal_length),
    opening: F64(focal_length) / F64(stop.f_number),
    tilt: Turn.over(tilt),
    swing: Turn.over(swing),
    focus: Span { low: F64(focus.low), high: F64(focus.high) },
    middle_axis: optics.lens_axis(middle_tilt, middle_swing),
    axis_spread: radians(tilt.high - middle_tilt).hypot(radians(swing.high - middle_swing)),
  }
}

// The dot product of the lens's axis and a ray whose z is 1.
fn Bounds.along_axis(self, x: Span, y: Span) -> Span {
  level = @swing.sine.times(x).plus(@swing.cosine)
  @tilt.cosine.times(level).plus(@tilt.sine.times(y).scale(-1.0))
}

// Turning the lens by an angle changes the stretch by at most that angle times the ray's length.
fn Bounds.least_stretch(self, sight: Sight) -> F64 {
  max(optics.stretch(@middle_axis, sight.ray) - @axis_spread * sight.ray.length(), 1.0)
}

// No setting in the region blurs the point less than this.
pub fn Bounds.least_blur(self, sight: Sight) -> F64 {
  claim result >= 0.0

  along = @along_axis(Span.exactly(sight.ray.x), Span.exactly(sight.ray.y))
  convergence = along.scale(1.0 / @focal_length).plus(Span.exactly(-sight.nearness))
  ratio = @focus.times(convergence)  // It's 1 if the point is in focus.
  miss = max(max(ratio.low - 1.0, 1.0 - ratio.high) - ratio_slack, 0.0)
  defocus = @opening * @least_stretch(sight) * miss
  optics.combined(defocus, optics.diffraction(@opening, @focus.low)) * (1.0 - slack)
}

// Returns 1 over how far behind the lens the point's image is, for the axis in the region's middle.
pub fn Bounds.middle_convergence(self, sight: Sight) -> F64 {
  @middle_axis.dot(sight.ray) / @focal_length - sight.nearness
}

// No setting in the region blurs both points less than this, since the film can't be at both of
// their images. That says most if `far` is the one whose image is nearer to the lens.
//
// Turning the lens moves the images of a small subject almost as one. So this rules out wide
// regions, in which some setting would focus on either point by itself.
pub fn Bounds.least_blur_of_pair(self, far: Sight, near: Sight) -> F64 {
  claim result >= 0.0

  apart = far.ray - near.ray
  along = @tilt.cosine.times(@swing.sine.scale(apart.x)).plus(@tilt.sine.scale(-apart.y))
  gap = along.low / @focal_length - (far.nearness - near.nearness)  // between their convergences

  // Their misses add up to at least this, and are best shared so that the two blurs are equal.
  misses = max(@focus.low * gap - 2.0 * ratio_slack, 0.0)
  defocus = @opening * misses / (1.0 / @least_stretch(far) + 1.0 / @least_stretch(near))
  optics.combined(defocus, optics.diffraction(@opening, @focus.low)) * (1.0 - slack)
}

// Returns false only if every setting in the region leaves a corner outside the circle.
pub fn Bounds.may_cover(self, film: Film, stop: Stop) -> Bool {
  rim_cosine = @focal_length / @focal_length.hypot(F64(stop.circle) / 2.0)
  per_focus = Span { low: 1.0 / @focus.high, high: 1.0 / @focus.low }
  coverage.corners(film).all(corner => {
    along = @along_axis(per_focus.scale(corner.x), per_focus.scale(corner.y))
    shortest_ray = vec3(corner.x / @focus.high, corner.y / @focus.high, 1.0).length()
    along.high >= rim_cosine * shortest_ray * (1.0 - slack)
  })
}

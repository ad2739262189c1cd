// Finds the best of all the settings that a camera's marks allow.
//
// Solving with real numbers and then rounding can lose a stop, since a rounded tilt wants another
// focus. So this searches the marks themselves, by branch and bound: it halves the most promising
// region until no region could beat the best setting so far.
import ./apertures { FNumber }
import ./camera { Camera, Setting }
import ./coverage
import ./optics { Lens, Sight }
import ./region { Bounds, Region }
import ./scale { Scale }
import ./units { Angle, Length }

// A lower rank is better. The fields are compared in order.
data Rank {
  softness: F64,  // the same as `microns`, but 0 for every setting that makes the points sharp
  f_number: FNumber,
  microns: F64,
  movement: Angle,
  blur: F64,

  // These only settle exact ties, so that the order of the points can't change the answer.
  tilt_up: Angle,
  swing_left: Angle,
  focus: Length,
}

Rank is Ordered

// Ranks a setting by its blur, or gives a region a rank that none of its settings can beat.
fn Rank.of(region: Region, blur: F64, limit: Length) -> Rank {
  microns = optics.microns(blur)
  Rank {
    softness: if optics.is_sharp(microns, limit) { 0.0 } else { microns },
    f_number: region.stop.f_number,
    microns,
    movement: region.tilt.nearest_zero().abs() + region.swing.nearest_zero().abs(),
    blur,
    tilt_up: -region.tilt.high,
    swing_left: -region.swing.high,
    focus: region.focus.low,
  }
}

data Ranked { rank: Rank, region: Region }

fn is_better(a: Ranked, b: Ranked) -> Bool { a.rank < b.rank }

spec fn all_within(queue: Heap<Ranked>, camera: Camera) -> Bool {
  every ranked in queue.items() { ranked.region.is_within(camera) }
}

// Returns none if no setting in the region covers the film.
fn promise(camera: Camera, region: Region, sights: [Sight], limit: Length) -> Ranked? {
  claim if result is some(ranked) { ranked.region == region }

  bounds = Bounds.of(camera, region)
  if not bounds.may_cover(camera, region.stop) { return none }

  var blur = 0.0
  for sight in sights { blur = max(blur, bounds.least_blur(sight)) }
  Ranked { rank: Rank.of(region, blur, limit), region }
}

fn blurriest(lens: Lens, sights: [Sight]) -> Sight {
  sights.max_by(sight => lens.blur(sight)) else panic("there's a point to focus on")
}

// Returns the setting with the least blur, at the widest stop that can make every point sharp. If
// no stop can, it's the one with the least blur at any stop. A tie goes to the wider stop, and then
// to the smaller movements. Returns none if no setting covers the film.
//
// With `needs_sharp`, it returns none in place of a soft setting, and so can give up much sooner.
pub fn best_setting(
  camera: Camera,
  sights: [Sight],
  limit: Length,
  needs_sharp: Bool = false,
) -> Setting? {
  require not sights.is_empty()

  claim if result is some(setting) { camera.allows(setting) and coverage.covers(camera, setting) }

  // Only a few points ever matter, so the bounds use just those that have been the blurriest.
  var troublesome: List<Sight> = [sights[0]]
  var queue = Heap<Ranked>()
  for stop in camera.stops {
    whole = promise(camera, Region.whole(camera, stop), troublesome, limit) else continue
    queue.push(whole, is_better)
  }

  var best: (Rank, Setting)? = none
  while queue.pop(is_better) is some(next) {
    invariant all_within(queue, camera)
    invariant if best is some((_, kept)) { camera.allows(kept) and coverage.covers(camera, kept) }

    if best is some((best_rank, _)) and best_rank <= next.rank { break }
    if needs_sharp and next.rank.softness > 0.0 { break }

    if next.region.only_setting() is some(setting) {
      if not coverage.covers(camera, setting) { continue }
      lens = Lens.at(camera, setting)
      worst = blurriest(lens, sights)
      troublesome.push_unique(worst)

      rank = Rank.of(next.region, lens.blur(worst), limit)
      if needs_sharp and rank.softness > 0.0 { continue }
      if best is some((best_rank, _)) and best_rank <= rank { continue }
      best = (rank, setting)
    } else {
      for half in next.region.halves() {
        if promise(camera, half, troublesome, limit) is some(ranked) {
          queue.push(ranked, is_better)
        }
      }
    }
  }

  best.map(((_, setting)) => setting)
}

// Some of a camera's focus marks, and the points that count at them.
pub data View { focus: Scale<Length>, sights: List<Sight> }

// A setting, and the largest blur of the points that count at it, in whole microns.
pub data Found { setting: Setting, microns: F64 }

// Returns the best of the settings in all the views, in the same order as `best_setting`.
pub fn best_among(camera: Camera, views: [View], limit: Length, needs_sharp: Bool) -> Found? {
  proved require every view in views { view.focus.is_part_of(camera.focus) }

  claim if result is some(found) {
    camera.allows(found.setting) and coverage.covers(camera, found.setting)
  }

  var held = copy camera, best: (Rank, Setting)? = none
  for view in views {
    held.focus = view.focus
    setting = best_setting(held, view.sights, limit, needs_sharp) else continue
    lens = Lens.at(camera, setting)
    rank = Rank.of(Region.just(camera, setting), lens.blur(blurriest(lens, view.sights)), limit)
    if best is some((best_rank, _)) and best_rank <= rank { continue }
    best = (rank, setting)
  }

  best.map(((rank, setting)) => Found { setting, microns: rank.microns })
}

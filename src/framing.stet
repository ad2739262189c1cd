// Settles which points are in the picture.
//
// The frame narrows as the bellows grows, so the focus decides which points are in it, and they
// decide the focus. This finds a setting that was chosen for just the points that it has in frame.
// The search never gains by pushing a point out, since it's judged on a fixed set of them. That
// setting then gives way to any fuller one, which shows those points and more, all of them sharp.
import ./camera { Camera, Film, Setting }
import ./coverage
import ./edges { holding, still_holding }
import ./fullest { Visible }
import ./movements
import ./optics { Sight }
import ./units { Length }

pub type NoSetting = film_not_covered | nothing_in_frame

// Returns a setting that has every point in frame and sharp, if there is one.
fn perfect(camera: Camera, sights: [Sight], limit: Length) -> Setting? {
  claim if result is some(setting) { camera.allows(setting) and coverage.covers(camera, setting) }

  movements.simplest_setting(try holding(camera, sights), sights, limit, needs_sharp: true)
}

// Says whether the point is on the ground glass with the lens straight, and focused as near to it
// as the bellows allows.
fn is_seen_when_focused(camera: Camera, sight: Sight) -> Bool {
  convergence = 1.0 / F64(camera.focal_length) - sight.nearness
  reaching = camera.focus.narrowed(focus => F64(focus) * convergence < 1.0, _ => false)
  optics.is_in_frame(camera.film, reaching?.low else camera.focus.high, sight)
}

// A point only moves down this list, so the rounds below come to an end.
type Role =
  | on_trial  // It counts, until a setting leaves it out of frame.
  | left_out  // It doesn't count, until a setting has it in frame.
  | held      // It counts, and the focus has to keep it in frame.

table next_role(role: Role, is_in_frame: Bool) -> Role {
  :on_trial | true  => :on_trial
  :on_trial | false => :left_out
  :left_out | true  => :held
  :left_out | false => :left_out
  :held     | _     => :held
}

fn compromise(camera: Camera, sights: [Sight], limit: Length) -> Setting {
  claim if succeeds { camera.allows(result) and coverage.covers(camera, result) }

  var cast = sights.map(sight => {
    (sight, if is_seen_when_focused(camera, sight) { Role.on_trial } else { Role.left_out })
  })

  spec var last_focus = camera.focus.low
  loop {
    invariant camera.focus.has(last_focus)
    invariant every (sight, role) in cast {
      role is not :held or optics.is_in_frame(camera.film, last_focus, sight)
    }

    counted = cast.filter_map(((sight, role)) => if role is :left_out { none } else { sight })
    if counted.is_empty() { fail NoSetting.nothing_in_frame }

    kept = cast.filter_map(((sight, role)) => if role is :held { sight } else { none })
    prove edges.shows_all(camera.film, last_focus, kept)
    held = still_holding(camera, kept)
    setting = movements.simplest_setting(held, counted, limit) else fail NoSetting.film_not_covered

    next_cast = cast.map(((sight, role)) => {
      (sight, next_role(role, optics.is_in_frame(camera.film, setting.focus, sight)))
    })

    if next_cast == cast { return setting }
    cast = next_cast
    spec last_focus = setting.focus
  }
}

// Of the settings that have more in frame than the points that are `shown`, and all of it sharp,
// returns the best of those that have the most.
fn fuller(camera: Camera, sights: [Sight], limit: Length, shown: [Sight]) -> Setting? {
  proved require edges.can_show_all(camera, shown)

  claim if result is some(setting) { camera.allows(setting) and coverage.covers(camera, setting) }

  if shown.size == sights.size { return none }

  held = still_holding(camera, shown)
  visible = sights.filter_map(sight => Visible { sight, marks: (try holding(held, [sight])).focus })
  views = fullest.views(held, held.focus, visible, limit, fewest: shown.size + 1)
  movements.simplest_among(held, views, limit, needs_sharp: true)
}

pub fn frame(camera: Camera, sights: [Sight], limit: Length) -> Setting {
  claim if succeeds { camera.allows(result) and coverage.covers(camera, result) }

  if sights.is_empty() { fail NoSetting.nothing_in_frame }
  if perfect(camera, sights, limit) is some(setting) { return setting }

  settled = compromise(camera, sights, limit) catch :nothing_in_frame {
    return fuller(camera, sights, limit, shown: []) else fail NoSetting.nothing_in_frame
  }

  shown = sights.filter(sight => optics.is_in_frame(camera.film, settled.focus, sight))
  fuller(camera, sights, limit, shown) else settled
}

// Settles which points are in the picture.
//
// The frame narrows as the bellows grows, so the focus decides which points are in it, and they
// decide the focus. This finds a setting that was chosen for just the points that it has in frame.
// The search never gains by pushing a point out, since it's judged on a fixed set of them. That
// setting then gives way to any fuller one, which shows those points and more, all of them sharp.
import ./camera { Camera, Film, Setting }
import ./coverage
import ./fullest { Visible }
import ./movements
import ./optics { Sight }
import ./units { Length }

pub type NoSetting = film_not_covered | nothing_in_frame

// Says whether the point is outside the frame, and a longer bellows would take it further out. Or,
// if `is_outbound` is false, whether it's outside in a direction that a longer one wouldn't.
fn is_past_edge(film: Film, focus: Length, sight: Sight, is_outbound: Bool) -> Bool {
  place = optics.place_in_picture(film, focus, sight)
  (place.x.abs() > F64(film.width) / 2.0 and (place.x * sight.ray.x > 0.0) == is_outbound)
    or (place.y.abs() > F64(film.height) / 2.0 and (place.y * sight.ray.y > 0.0) == is_outbound)
}

// Returns the camera with just the focus marks that have all of these points in frame.
fn holding(camera: Camera, sights: [Sight]) -> Camera? {
  focus = try camera.focus.narrowed(
    focus => sights.any(sight => is_past_edge(camera.film, focus, sight, is_outbound: false)),
    focus => sights.any(sight => is_past_edge(camera.film, focus, sight, is_outbound: true)),
  )

  Camera { ..camera, focus }
}

// Returns a setting that has every point in frame and sharp, if there is one.
fn perfect(camera: Camera, sights: [Sight], limit: Length) -> Setting? {
  claim if result is some(setting) { camera.allows(setting) and coverage.covers(camera, setting) }

  movements.simplest_setting(try holding(camera, sights), sights, limit, needs_sharp: true)
}

// Says whether the point is on the ground glass with the lens straight, and focused as near to it
// as the bellows allows.
fn is_seen_when_focused(camera: Camera, sight: Sight) -> Bool {
  convergence = 1.0 / F64(camera.focal_length) - sight.nearness
  reaching = camera.focus.narrowed(focus => F64(focus) * convergence < 1.0, _ => false)
  optics.is_in_frame(camera.film, reaching?.low else camera.focus.high, sight)
}

// A point only moves down this list, so the rounds below come to an end.
type Role =
  | on_trial  // It counts, until a setting leaves it out of frame.
  | left_out  // It doesn't count, until a setting has it in frame.
  | held      // It counts, and the focus has to keep it in frame.

table next_role(role: Role, is_in_frame: Bool) -> Role {
  :on_trial | true  => :on_trial
  :on_trial | false => :left_out
  :left_out | true  => :held
  :left_out | false => :left_out
  :held     | _     => :held
}

fn compromise(camera: Camera, sights: [Sight], limit: Length) -> Setting {
  claim if succeeds { camera.allows(result) and coverage.covers(camera, result) }

  var cast = sights.map(sight => {
    (sight, if is_seen_when_focused(camera, sight) { Role.on_trial } else { Role.left_out })
  })

  loop {
    counted = cast.filter_map(((sight, role)) => if role is :left_out { none } else { sight })
    if counted.is_empty() { fail NoSetting.nothing_in_frame }

    kept = cast.filter_map(((sight, role)) => if role is :held { sight } else { none })
    held = holding(camera, kept) else panic("the last round's focus has the held points in frame")
    setting = movements.simplest_setting(held, counted, limit) else fail NoSetting.film_not_covered

    next_cast = cast.map(((sight, role)) => {
      (sight, next_role(role, optics.is_in_frame(camera.film, setting.focus, sight)))
    })

    if next_cast == cast { return setting }
    cast = next_cast
  }
}

// Of the settings that have more in frame than the points that are `shown`, and all of it sharp,
// returns the best of those that have the most.
fn fuller(camera: Camera, sights: [Sight], limit: Length, shown: [Sight]) -> Setting? {
  claim if result is some(setting) { camera.allows(setting) and coverage.covers(camera, setting) }

  if shown.size == sights.size { return none }

  held = holding(camera, shown) else panic("one focus has shown these points together")
  visible = sights.filter_map(sight => Visible { sight, marks: (try holding(held, [sight])).focus })
  views = fullest.views(held, visible, limit, fewest: shown.size + 1)
  movements.simplest_among(held, views, limit, needs_sharp: true)
}

pub fn frame(camera: Camera, sights: [Sight], limit: Length) -> Setting {
  claim if succeeds { camera.allows(result) and coverage.covers(camera, result) }

  if sights.is_empty() { fail NoSetting.nothing_in_frame }
  if perfect(camera, sights, limit) is some(setting) { return setting }

  settled = compromise(camera, sights, limit) catch :nothing_in_frame {
    return fuller(camera, sights, limit, shown: []) else fail NoSetting.nothing_in_frame
  }

  shown = sights.filter(sight => optics.is_in_frame(camera.film, settled.focus, sight))
  fuller(camera, sights, limit, shown) else settled
}

// Finds a setting that was chosen for just the points that it has in frame.
//
// The frame narrows as the bellows grows, so the focus decides which points are in it, and they
// decide the focus. Each round searches for the points that count, and then looks at which are in
// frame. A search never gains by pushing a point out, since it's judged on a fixed set of them.
part proofs/rounds

import ./camera { Camera, Film, Setting }
import ./coverage
import ./edges { can_show, shown_at, shows_all }
import ./focused { is_seen_at_its_mark }
import ./movements
import ./optics { Sight }
import ./refusal { NoSetting }
import ./rivals {
  all_sharp, bounds_always_hold, can_cover, can_offer, is_as_wide, is_best_for_shown, is_rival,
}
import ./units { Length }

// Returns the best setting for the `counted` points, of those that have the `held` ones in frame.
pub fn best_holding(
  camera: Camera,
  counted: [Sight],
  held: [Sight],
  limit: Length,
  needs_sharp: Bool,
) -> Setting? {
  claim if result is some(setting) {
    camera.allows(setting)
      and coverage.covers(camera, setting)
      and shows_all(camera.film, setting.focus, held)
      and (not needs_sharp or all_sharp(camera, setting, counted, limit))
  }

  claim every rival: Setting {
    if is_rival(camera, rival, counted) and shows_all(camera.film, rival.focus, held) {
      if all_sharp(camera, rival, counted, limit) {
        result is some(setting) and is_as_wide(camera, setting, rival, counted, limit)
      } else {
        needs_sharp or result is not none
      }
    }
  }

  narrowed = Camera { ..camera, focus: try edges.marks_showing(camera, held) }
  proof rivals.same_in_part(narrowed, camera, counted, limit)
  movements.simplest_setting(narrowed, counted, limit, needs_sharp)
}

// A point only moves down this list, so the rounds below come to an end.
type Role =
  | on_trial  // It counts, until a setting leaves it out of frame.
  | left_out  // It doesn't count, until a setting has it in frame.
  | held      // It counts, and the focus has to keep it in frame.

table next_role(role: Role, is_in_frame: Bool) -> Role {
  :on_trial | true  => :on_trial
  :on_trial | false => :left_out
  :left_out | true  => :held
  :left_out | false => :left_out
  :held     | _     => :held
}

// Returns the best setting for the points that count, of those that have the held ones in frame.
fn best_for_cast(
  camera: Camera,
  cast: [(Sight, Role)],
  limit: Length,
  sights: ProofOnly<[Sight]>,
) -> Setting {
  proved require is_cast_of(cast, camera, sights)

  claim if succeeds { keeps_held(camera, result, cast) }
  claim if succeeds and counts_just_shown(camera.film, result.focus, cast) {
    is_best_for_shown(camera, result, sights, limit)
  }

  claim if fails :nothing_in_frame { not holds_a_point(cast) }
  claim if fails :film_not_covered and bounds_always_hold(camera, sights) {
    not can_keep_held(camera, cast)
  }

  counted = cast.filter_map(((sight, role)) => if role is :left_out { none } else { sight })
  if counted.is_empty() { fail NoSetting.nothing_in_frame }

  held = cast.filter_map(((sight, role)) => if role is :held { sight } else { none })
  prove every setting: Setting {
    if keeps_held(camera, setting, cast) and bounds_always_hold(camera, sights) {
      is_rival(camera, setting, counted) and shows_all(camera.film, setting.focus, held)
    }
  } by {
    rivals.is_rival_if_bounds_hold(camera, setting, sights, counted)
  }

  setting = best_holding(camera, counted, held, limit, needs_sharp: false)
    else fail NoSetting.film_not_covered

  prove if counts_just_shown(camera.film, setting.focus, cast) {
    is_best_for_shown(camera, setting, sights, limit)
  } by {
    counted_are_shown(camera.film, setting.focus, sights, cast)
    prove every mark: Length {
      if shows_all(camera.film, mark, counted) { shows_all(camera.film, mark, held) }
    }
  }

  setting
}

// Changes the points' roles, round by round, until those that count are just those in frame.
fn settle(
  camera: Camera,
  first_cast: [(Sight, Role)],
  limit: Length,
  sights: ProofOnly<[Sight]>,
) -> Setting {
  proved require is_cast_of(first_cast, camera, sights)

  claim if succeeds { camera.allows(result) and coverage.covers(camera, result) }
  claim if succeeds { is_best_for_shown(camera, result, sights, limit) }
  claim if fails :nothing_in_frame { not holds_a_point(first_cast) }
  claim if fails :film_not_covered and bounds_always_hold(camera, sights) {
    not can_keep_held(camera, first_cast)
  }

  var cast = copy first_cast
  loop {
    // A round only changes the points' roles.
    invariant is_cast_of(cast, camera, sights)

    // The last round's setting has the held points in frame, so holding them never costs the film.
    invariant if can_keep_held(camera, first_cast) { can_keep_held(camera, cast) }

    setting = best_for_cast(camera, cast, limit, sights)
    next_cast = cast.map(((sight, role)) => {
      (sight, next_role(role, optics.is_in_frame(camera.film, setting.focus, sight)))
    })

    if next_cast == cast { return setting }

    // This setting shows that the next round has one to find.
    prove keeps_held(camera, setting, next_cast)
    cast = next_cast
  }
}

// Starts with the points that are in frame at their own marks. Returns none if the rounds lose them
// all.
pub fn starting_with_seen(camera: Camera, sights: [Sight], limit: Length) -> Setting? {
  claim if succeeds and result is some(setting) {
    camera.allows(setting)
      and coverage.covers(camera, setting)
      and is_best_for_shown(camera, setting, sights, limit)
  }

  claim never fails :nothing_in_frame
  claim if fails :film_not_covered and bounds_always_hold(camera, sights) { not can_cover(camera) }

  cast = sights.map(sight => {
    (sight, if is_seen_at_its_mark(camera, sight) { Role.on_trial } else { Role.left_out })
  })

  some(settle(camera, cast, limit, proof_only(sights))) catch :nothing_in_frame { none }
}

// Starts with just one point, which is held, so the frame can't end up empty.
pub fn starting_with_held(
  camera: Camera,
  sights: [Sight],
  limit: Length,
  held_index: Int,
) -> Setting {
  proved require 0 <= held_index < sights.size, can_offer(camera, sights[held_index])

  claim if succeeds { camera.allows(result) and coverage.covers(camera, result) }
  claim if succeeds { is_best_for_shown(camera, result, sights, limit) }
  claim never fails :nothing_in_frame
  claim if bounds_always_hold(camera, sights) { succeeds }

  cast = List.filled_by(sights.size, index => {
    (sights[index], if index == held_index { Role.held } else { Role.left_out })
  })

  settle(camera, cast, limit, proof_only(sights))
}

// Why the rounds end at the best setting for the points that it has in frame.
part of rounds

// Says whether each point has a role, and all that count are in frame at some mark.
spec fn is_cast_of(cast: [(Sight, Role)], camera: Camera, sights: [Sight]) -> Bool {
  cast.size == sights.size and every index, (sight, role) in cast {
    identical(sight, sights[index]) and (role is :left_out or can_show(camera, sight))
  }
}

spec fn keeps_held(camera: Camera, setting: Setting, cast: [(Sight, Role)]) -> Bool {
  opaque

  camera.allows(setting) and coverage.covers(camera, setting) and every (sight, role) in cast {
    role is not :held or optics.is_in_frame(camera.film, setting.focus, sight)
  }
}

spec fn can_keep_held(camera: Camera, cast: [(Sight, Role)]) -> Bool {
  any setting: Setting { keeps_held(camera, setting, cast) }
}

spec fn holds_a_point(cast: [(Sight, Role)]) -> Bool {
  any (_, role) in cast { role is :held }
}

spec fn counts_just_shown(film: Film, focus: Length, cast: [(Sight, Role)]) -> Bool {
  every (sight, role) in cast {
    (role is not :left_out) == optics.is_in_frame(film, focus, sight)
  }
}

proof fn counted_are_shown(film: Film, focus: Length, sights: [Sight], cast: [(Sight, Role)]) {
  require cast.size == sights.size
  require every index, (sight, role) in cast {
    identical(sight, sights[index])
      and (role is not :left_out) == optics.is_in_frame(film, focus, sight)
  }

  claim identical(
    cast.filter_map(((sight, role)) => if role is :left_out { none } else { sight }),
    shown_at(film, focus, sights),
  )
}

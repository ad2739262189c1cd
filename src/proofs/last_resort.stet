// Why no point that could be held is passed over.
part of last_resort

// Says whether these are just the camera's focus marks that have the point in frame.
spec fn are_marks_of(marks: Scale<Length>, camera: Camera, sight: Sight) -> Bool {
  opaque

  marks.is_part_of(camera.focus) and every mark: Length {
    marks.has(mark) == (camera.focus.has(mark) and optics.is_in_frame(camera.film, mark, sight))
  }
}

spec fn is_one_of(point: Visible, camera: Camera, sights: [Sight]) -> Bool {
  0 <= point.index < sights.size and are_marks_of(point.marks, camera, sights[point.index])
}

// Says whether no setting at these focus marks covers the film, so long as the bounds hold.
spec fn never_covers(camera: Camera, marks: Scale<Length>, sights: [Sight]) -> Bool {
  opaque

  every setting: Setting {
    if bounds_always_hold(camera, sights) and camera.allows(setting) and marks.has(setting.focus) {
      not coverage.covers(camera, setting)
    }
  }
}

proof fn covers_in_part(part: Camera, whole: Camera, sights: [Sight]) {
  require part == Camera { ..whole, focus: part.focus }, part.focus.is_part_of(whole.focus)

  claim never_covers(whole, part.focus, sights) or any rival: Setting { is_rival(part, rival, []) }

  rivals.same_in_part(part, whole, [], 0)
  prove every setting: Setting {
    if bounds_always_hold(whole, sights)
        and whole.allows(setting)
        and coverage.covers(whole, setting) {
      is_rival(whole, setting, [])
    }
  } by {
    rivals.is_rival_if_bounds_hold(whole, setting, sights, [])
  }
}

// Why halving the focus marks loses none of the fullest runs.
part of fullest

spec fn seen_at(points: [Visible], mark: Length) -> [Sight] {
  opaque

  points.filter(point => point.marks.low <= mark <= point.marks.high).map(point => point.sight)
}

// Says whether the view has just the points that are in frame, at each of its marks.
spec fn is_view_of(view: View, points: [Visible]) -> Bool {
  opaque

  every mark: Length {
    if view.focus.has(mark) { identical(view.sights, seen_at(points, mark)) }
  }
}

// Says whether the views have more than `size` points, or have as many and include this mark.
spec fn is_matched(views: [View], mark: Length, size: Int) -> Bool {
  opaque

  views.size > 0
    and (views[0].sights.size > size
      or (views[0].sights.size == size and any view in views { view.focus.has(mark) }))
}

// Says whether the rival makes every point in its frame sharp.
spec fn qualifies(camera: Camera, rival: Setting, points: [Visible], limit: Length) -> Bool {
  opaque

  is_sharp_rival(camera, rival, seen_at(points, rival.focus), limit)
}

// Says whether these are views of the points within `focus`, all with the same number of them.
spec fn are_runs(views: [View], focus: Scale<Length>, points: [Visible], fewest: Int) -> Bool {
  opaque

  every view in views {
    view.focus.is_part_of(focus)
      and is_view_of(view, points)
      and view.sights.size == views[0].sights.size
      and view.sights.size >= fewest
  }
}

// No setting within `focus` has more points in frame and sharp than the views do, and one that has
// as many is in one of them.
spec fn misses_none(
  views: [View],
  camera: Camera,
  focus: Scale<Length>,
  points: [Visible],
  limit: Length,
  fewest: Int,
) -> Bool {
  every rival: Setting {
    if qualifies(camera, rival, points, limit)
        and focus.has(rival.focus)
        and seen_at(points, rival.focus).size >= fewest {
      is_matched(views, rival.focus, seen_at(points, rival.focus).size)
    }
  }
}

spec fn ever_seen(points: [Visible], focus: Scale<Length>) -> [Visible] {
  points.filter(point => point.marks.low <= focus.high and focus.low <= point.marks.high)
}

proof fn same_at_mark(points: [Visible], focus: Scale<Length>, mark: Length) {
  claim if focus.has(mark) {
    identical(seen_at(ever_seen(points, focus), mark), seen_at(points, mark))
  }
}

proof fn unseen_points_have_no_say(
  views: [View],
  camera: Camera,
  focus: Scale<Length>,
  points: [Visible],
  limit: Length,
  fewest: Int,
) {
  require are_runs(views, focus, ever_seen(points, focus), fewest)
  require misses_none(views, camera, focus, ever_seen(points, focus), limit, fewest)

  claim are_runs(views, focus, points, fewest)
  claim misses_none(views, camera, focus, points, limit, fewest)

  seen = ever_seen(points, focus)
  prove every mark: Length {
    if focus.has(mark) { identical(seen_at(seen, mark), seen_at(points, mark)) }
  } by {
    same_at_mark(points, focus, mark)
  }
}

// The same as `is_view_of`, in terms of the verdict on each point.
spec fn shows_just(view: View, film: Film, sights: [Sight]) -> Bool {
  opaque

  every mark: Length {
    if view.focus.has(mark) { identical(view.sights, shown_at(film, mark, sights)) }
  }
}

proof fn none_soft_competes(
  runs: [View],
  index: Int,
  camera: Camera,
  setting: Setting,
  sights: [Sight],
  limit: Length,
) {
  require 0 <= index < runs.size,
    shows_just(runs[index], camera.film, sights),
    runs[index].focus.has(setting.focus)
  require bounds_always_hold(camera, sights), leaves_none_soft(camera, setting, sights, limit)

  claim search.competes_in(runs, camera, setting, limit, true)

  rivals.none_soft_is_rival(camera, setting, sights, limit)
}

proof fn first_run_competes(runs: [View], camera: Camera, sights: [Sight], limit: Length) {
  require runs.size > 0, runs[0].sights.size > 0, bounds_always_hold(camera, sights)
  require every run in runs { shows_just(run, camera.film, sights) }
  require has_sharp_setting(camera, runs[0].focus, runs[0].sights, limit)

  claim any setting: Setting { search.competes_in(runs, camera, setting, limit, true) }

  prove every setting: Setting {
    if all_sharp(camera, setting, runs[0].sights, limit)
        and camera.allows(setting)
        and coverage.covers(camera, setting)
        and runs[0].focus.has(setting.focus) {
      search.competes_in(runs, camera, setting, limit, true)
    }
  } by {
    none_soft_competes(runs, 0, camera, setting, sights, limit)
  }
}

// Why halving the focus marks loses none of the fullest runs.
part of fullest

spec fn ever_seen(points: [Visible], focus: Scale<Length>) -> [Visible] {
  points.filter(point => point.marks.low <= focus.high and focus.low <= point.marks.high)
}

proof fn same_at_mark(points: [Visible], focus: Scale<Length>, mark: Length) {
  claim if focus.has(mark) {
    identical(seen_at(ever_seen(points, focus), mark), seen_at(points, mark))
  }
}

proof fn unseen_points_have_no_say(
  views: [View],
  camera: Camera,
  focus: Scale<Length>,
  points: [Visible],
  limit: Length,
  fewest: Int,
) {
  require are_runs(views, focus, ever_seen(points, focus), fewest)
  require misses_none(views, camera, focus, ever_seen(points, focus), limit, fewest)

  claim are_runs(views, focus, points, fewest)
  claim misses_none(views, camera, focus, points, limit, fewest)

  kept = ever_seen(points, focus)
  prove every mark: Length {
    if focus.has(mark) { identical(seen_at(kept, mark), seen_at(points, mark)) }
  } by {
    same_at_mark(points, focus, mark)
  }

  prove every view in views { is_view_of(view, points) } by { prove is_view_of(view, kept) }
  prove every rival: Setting {
    if qualifies(camera, rival, points, limit) and focus.has(rival.focus) {
      qualifies(camera, rival, kept, limit)
    }
  }
}

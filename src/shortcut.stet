// Keeps an optional point without a search, when it's known that a search would keep it.
//
// If a point is sharp at the setting so far, a search would find that same stop. So the point could
// only fail by leading to a harmful setting, and often no setting at that stop is one.
part of optional

type Shortcut {
  risky: List<Scale<Length>>,
  is_harm_ruled_out: Bool = false,  // at the stop of the setting so far, once a point is kept
}

fn Shortcut.new(scene: Scene, first: Setting) -> Shortcut {
  Shortcut { risky: if scene.has_optional() { risky_marks(scene, first) } else { [] } }
}

fn Shortcut.keeps(self, scene: Scene, choice: Choice, point: Point) -> Bool {
  @is_harm_ruled_out and judge(scene, choice.setting, point) is :sharp(_)
}

// Takes account of a search, which has a new setting if it kept its point. More points only rule
// out more settings, so what's learned here holds until another search keeps a point.
fn Shortcut.follow_search(edit self, scene: Scene, choice: Choice, first: ProofOnly<Setting>) {
  proved require @knows_the_risks(scene, first), choice.is_right(scene, first)
  proved require if choice.fates.last() == :kept {
    choice.basis is :with_kept(points) and are_had(points, scene, first, choice.fates)
  } else {
    not @is_harm_ruled_out or choice.can_do_no_harm(scene, first)
  }

  claim @knows_the_risks(scene, first)
  claim if @is_harm_ruled_out { choice.can_do_no_harm(scene, first) }

  if choice.fates.last() == :kept and choice.basis is :with_kept(points) {
    proof had_are_served(points, scene, first, choice.fates)
    prove scene.has_optional() and is_theirs(scene, first, choice.fates, choice.setting)
    @is_harm_ruled_out = rules_out_harm(scene, points, choice.setting.stop.f_number, @risky)
  }
}

// Gives any points that were kept without a search their say in the setting.
fn Shortcut.finish(self, scene: Scene, first: Setting, take choice: Choice) -> Choice {
  proved require choice.fates.size == scene.points.size
  proved require choice.is_right(scene, first)
  proved require if @is_harm_ruled_out { choice.can_do_no_harm(scene, first) }

  claim result.fates == (old choice).fates and result.is_right(scene, first)

  if not @is_harm_ruled_out { return choice }

  points = points_had(scene, first, choice.fates)
  proof had_are_served(points, scene, first, choice.fates)
  if harmless_setting(scene, points) is some(setting)
      and setting.stop.f_number <= choice.setting.stop.f_number {
    return Choice { setting, fates: take choice.fates, basis: :with_kept(points) }
  }

  // So the panic is never reached, as long as the bounds hold.
  prove not bounds_hold(scene)
  panic("they're all sharp at this stop, where no setting does any harm")
}

// Returns the focus marks, on either side of `first`'s, from where a required point that it leaves
// out would first come into frame. Only a setting at one of those can be harmful.
fn risky_marks(scene: Scene, first: Setting) -> List<Scale<Length>> {
  claim every marks in result { marks.is_part_of(scene.camera.focus) }
  claim has_every_risk(result, scene, first)

  focus = scene.camera.focus
  var shorter: Length? = none, longer: Length? = none
  for index, point in scene.points {
    invariant focus.has(shorter else focus.low) and focus.has(longer else focus.low)
    invariant every earlier in scene.points[..index] {
      every setting: Setting {
        if brings_in(scene, first, setting, earlier) {
          (shorter is some(mark) and setting.focus <= mark)
            or (longer is some(mark) and setting.focus >= mark)
        }
      }
    }

    if point.is_optional or judge(scene, first, point) is not :out_of_frame { continue }
    sight = scene.sight(point) else continue
    Visible { marks, .. } = Visible.of(scene.camera, index, sight) else continue
    if marks.high < first.focus {
      shorter = max(shorter else marks.high, marks.high)
    } else {
      longer = min(longer else marks.low, marks.low)
    }
  }

  var risky = List<Scale<Length>>()
  if shorter is some(mark) { risky.push(focus.part(focus.low, mark)) }
  if longer is some(mark) { risky.push(focus.part(mark, focus.high)) }
  risky
}

// Says whether every setting that makes the points sharp at this stop is clear of the risky marks,
// and so is harmless.
fn rules_out_harm(
  scene: Scene,
  points: [Point],
  f_number: FNumber,
  risky: [Scale<Length>],
) -> Bool {
  proved require every focus in risky { focus.is_part_of(scene.camera.focus) }
  proved require every point in points { scene.points.has(point) }

  claim every rival: Setting {
    if bounds_hold(scene)
        and is_sharp_for(scene, points, rival)
        and rival.stop.f_number == f_number {
      not result or every focus in risky { not focus.has(rival.focus) }
    }
  }

  stops = scene.camera.stops.filter(stop => stop.f_number == f_number)
  camera = Camera { ..scene.camera, stops }
  sights = scene.sights(points)
  proof sharp_goes_by_sights(scene, points, sights)
  proof rivals.same_in_part(camera, scene.camera, sights, scene.blur_limit)
  not risky.any(focus => search.can_be_sharp(camera, focus, sights, scene.blur_limit))
}

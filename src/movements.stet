// Leaves out a tilt or a swing that the scene doesn't call for.
//
// Turning the lens also moves the focus a little, so the very least blur often comes from a swing
// that does nothing but land the image between two focus marks. That's poor advice for a flat
// scene.
import ./camera { Camera, Setting }
import ./coverage
import ./optics { Lens, Sight }
import ./rivals { all_sharp, is_rival, is_sharp_rival }
import ./scale { Scale }
import ./search { Found, View, competes_in, is_sharp_in }
import ./units { Angle, Length }

// A scale that can't be set to zero is left as it is.
fn locked(scale: Scale<Angle>) -> Scale<Angle> {
  if scale.has(0) { scale.part(0, 0) } else { scale }
}

// Returns the blur, in microns, that comes from missing the focus by half a mark. It's rounded, so
// that a whole number of microns doesn't come out a hair short.
fn rounding_blur(camera: Camera, setting: Setting) -> F64 {
  lens = Lens.at(camera, setting)
  (lens.opening * F64(camera.focus.step) / 2.0 / lens.focus * 1000.0).round_to(3)
}

// Fewer movements come first, and then smaller ones.
fn effort(setting: Setting) -> (Int, Angle) {
  (
    [setting.tilt, setting.swing].count(angle => angle != 0),
    setting.tilt.abs() + setting.swing.abs(),
  )
}

// Returns the search's best setting, or one at the same stop with fewer movements. That one has to
// keep sharp points sharp, and add no more blur than rounding the focus might.
pub fn simplest_among(camera: Camera, views: [View], limit: Length, needs_sharp: Bool) -> Setting? {
  proved require every view in views { view.focus.is_part_of(camera.focus) }

  claim if result is some(setting) { camera.allows(setting) and coverage.covers(camera, setting) }
  claim if needs_sharp and result is some(setting) { is_sharp_in(views, camera, setting, limit) }
  claim every rival: Setting {
    if competes_in(views, camera, rival, limit, needs_sharp) { result is not none }
  }

  // Leaving out a movement never costs a stop, or a point's sharpness.
  claim every rival: Setting {
    if competes_in(views, camera, rival, limit, needs_sharp: true) {
      result is some(setting)
        and is_sharp_in(views, camera, setting, limit)
        and setting.stop.f_number <= rival.stop.f_number
    }
  }

  Found { setting: best, microns: least_blur } =
    try search.best_among(camera, views, limit, needs_sharp)

  var chosen = best
  for (locks_tilt, locks_swing) in [(true, true), (false, true), (true, false)] {
    invariant camera.allows(chosen) and coverage.covers(camera, chosen) and chosen.stop == best.stop
    invariant if optics.is_sharp(least_blur, limit) { is_sharp_in(views, camera, chosen, limit) }

    simpler_camera = Camera {
      ..camera,
      stops: [best.stop],
      tilt: if locks_tilt { locked(camera.tilt) } else { camera.tilt },
      swing: if locks_swing { locked(camera.swing) } else { camera.swing },
    }

    Found { setting: simpler, microns: blur } =
      search.best_among(simpler_camera, views, limit, needs_sharp) else continue
    prove every view in views {
      all_sharp(simpler_camera, simpler, view.sights, limit)
        == all_sharp(camera, simpler, view.sights, limit)
    } by {
      rivals.same_in_part(simpler_camera, camera, view.sights, limit)
    }

    is_as_good = blur <= least_blur + rounding_blur(camera, best)
      and optics.is_sharp(blur, limit) == optics.is_sharp(least_blur, limit)
    if is_as_good and effort(simpler) < effort(chosen) { chosen = simpler }
  }

  chosen
}

// The same, for points that count at every focus.
pub fn simplest_setting(
  camera: Camera,
  sights: [Sight],
  limit: Length,
  needs_sharp: Bool = false,
) -> Setting? {
  require not sights.is_empty()

  claim if result is some(setting) { camera.allows(setting) and coverage.covers(camera, setting) }
  claim if needs_sharp and result is some(setting) { all_sharp(camera, setting, sights, limit) }
  claim every rival: Setting {
    if not needs_sharp and is_rival(camera, rival, sights) { result is not none }
  }

  claim every rival: Setting {
    if is_sharp_rival(camera, rival, sights, limit) {
      result is some(setting)
        and all_sharp(camera, setting, sights, limit)
        and setting.stop.f_number <= rival.stop.f_number
    }
  }

  simplest_among(camera, [View { focus: camera.focus, sights }], limit, needs_sharp)
}

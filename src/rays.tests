// Traces rays through the lens, to check the blur without any of the formulas in optics.stet.
import math { tau }
import vectors { Vec3, vec3 }
import ./camera { Camera, Setting }

// Traces rays through the rim of the opening, and returns the width of the spot on the film. Each
// ray is bent by the thin lens's rule: it meets the parallel central ray in the focal plane.
pub fn traced_spot(
  point: Vec3<F64>,
  focal_length: F64,
  tilt: F64,
  swing: F64,
  focus: F64,
  opening: F64,
) -> F64 {
  across = vec3(swing.cos(), 0.0, -swing.sin())
  upward = vec3(tilt.sin() * swing.sin(), tilt.cos(), tilt.sin() * swing.cos())
  backward = upward.cross(across)

  hits = List.filled_by(180, index => {
    turn = tau * F64(index) / 180.0
    rim = (across.scale(turn.cos()) + upward.scale(turn.sin())).scale(opening / 2.0)
    incoming = rim - point
    outgoing = incoming.scale(focal_length / incoming.dot(backward)) - rim
    rim + outgoing.scale((-focus - rim.z) / outgoing.z)
  })

  List.filled_by(90, index => (hits[index] - hits[index + 90]).length()).max() else 0.0
}

// Returns the blur, in microns, that comes from missing this focus by half a mark. It traces the
// rays of a point straight ahead, and rounds off what floats lose on the way.
pub fn half_mark_blur(camera: Camera, chosen: Setting) -> F64 {
  (focal_length, focus) = (F64(camera.focal_length), F64(chosen.focus))
  ahead = if focus == focal_length { 1e15 } else { 1.0 / (1.0 / focal_length - 1.0 / focus) }
  missed = focus + F64(camera.focus.step) / 2.0
  opening = focal_length / F64(chosen.stop.f_number)
  (traced_spot(vec3(0.0, 0.0, ahead), focal_length, 0.0, 0.0, missed, opening) * 1000.0).round_to(3)
}

// Cameras and points that several modules' tests share.
import vectors { vec3 }
import ./apertures { Circle, FNumber, Stop }
import ./camera { Camera, Film, Setting }
import ./optics { Sight }
import ./scale { Scale }
import ./units { Angle, Length }

pub fn marks<T: Decimal>(low: T, high: T, step: T) -> Scale<T> {
  Scale.between(low, high, step) else panic("a test's scale has marks")
}

pub fn whole<T: Decimal>(number: Int) -> T { T.units(number * 10.pow(T.places)) }

// A 4x5 camera with a 150 mm lens.
pub fn field_camera(circle: Length = 230) -> Camera {
  Camera {
    focal_length: 150,
    stops: apertures.stops(apertures.f_numbers(5.6, 64, :wholes), [
      Circle { diameter: circle, from: none },
    ]),
    film: Film { width: 120, height: 96 },
    tilt: marks<Angle>(-20, 20, 1),
    swing: marks<Angle>(-20, 20, 1),
    focus: marks<Length>(80, 320, 0.5),
  }
}

pub fn setting(f_number: FNumber, tilt: Angle, swing: Angle, focus: Length) -> Setting {
  Setting { stop: Stop { f_number, circle: 230 }, tilt, swing, focus }
}

pub fn sight(right: F64, up: F64, ahead: F64) -> Sight {
  Sight.of(vec3(right, up, ahead)) else panic("a test's point is ahead of the lens")
}

// The order in which settings are preferred.
import ./apertures { FNumber }
import ./camera { Camera, Setting }
import ./optics { Lens, Sight }
import ./region { Region }
import ./rivals { Standing }
import ./units { Angle, Length }

// A lower rank is better. The fields are compared in order.
pub type Rank {
  pub readonly is_soft: Bool,
  softness: F64,  // the same as `microns`, but 0 for every setting that makes the points sharp
  f_number: FNumber,
  pub readonly microns: F64,
  movement: Angle,
  blur: F64,

  // These only settle exact ties, so that the order of the points can't change the answer.
  tilt_up: Angle,
  swing_left: Angle,
  focus: Length,
}
  // With no NaN, any two ranks can be compared, which the search's queue relies on.
  claim @softness >= 0.0 and @microns >= 0.0 and @blur >= 0.0

pub Rank is Ordered

pub spec fn Rank.standing(self) -> Standing { (@is_soft, @softness, @f_number, @microns) }

// Says whether the rank has this setting's stop, and is sharp or soft as its blur says.
pub spec fn Rank.is_for(self, setting: Setting, limit: Length) -> Bool {
  @standing() == rivals.standing(setting.stop.f_number, @microns, limit)
}

// Ranks a setting by its blur, or gives a region a rank that none of its settings can beat.
pub fn Rank.of(region: Region, blur: F64, limit: Length) -> Rank {
  proved require blur >= 0.0

  claim result.standing() == rivals.standing(region.stop.f_number, optics.microns(blur), limit)

  microns = optics.microns(blur)
  is_soft = not optics.is_sharp(microns, limit)
  Rank {
    is_soft,
    softness: if is_soft { microns } else { 0.0 },
    f_number: region.stop.f_number,
    microns,
    movement: region.tilt.nearest_zero().abs() + region.swing.nearest_zero().abs(),
    blur,
    tilt_up: -region.tilt.high,
    swing_left: -region.swing.high,
    focus: region.focus.low,
  }
}

// Returns a setting's rank, and the point that it blurs the most.
pub fn rank_setting(
  camera: Camera,
  setting: Setting,
  sights: [Sight],
  limit: Length,
) -> (Rank, Sight) {
  claim result.0.standing() == rivals.standing_of(camera, setting, sights, limit)
  claim rivals.is_among(result.1, sights)

  lens = Lens.at(camera, setting)
  worst = lens.blurriest(sights)
  prove every sight in sights {
    rivals.microns_at(camera, setting, sight) <= optics.microns(lens.blur(worst))
  } by {
    optics.microns_keep_order(lens.blur(sight), lens.blur(worst))
  }

  (Rank.of(Region.just(camera, setting), lens.blur(worst), limit), worst)
}

// The regions that a search has yet to look into, with the most promising first.
import ./camera { Camera, Setting }
import ./optics { Lens, Sight }
import ./rank { Rank, rank_setting }
import ./region { Bounds, Region }
import ./rivals { is_among, is_rival, largest_blur, standing_of }
import ./units { Length }

pub data Ranked { rank: Rank, region: Region }

fn is_better(a: Ranked, b: Ranked) -> Bool { a.rank < b.rank }

// No rival in the region stands better than its rank.
spec fn Ranked.is_hopeful(self, camera: Camera, sights: [Sight], limit: Length) -> Bool {
  opaque

  every rival: Setting {
    if @region.has(rival) and is_rival(camera, rival, sights) {
      @rank.standing() <= standing_of(camera, rival, sights, limit)
    }
  }
}

pub type Frontier {
  pub readonly camera: read Camera,
  pub readonly sights: [Sight],
  pub readonly limit: Length,

  // Only a few points ever matter, so the bounds use just those that have been the blurriest.
  troublesome: List<Sight>,
  queue: Heap<Ranked>,
  visits: Int = 0,
}
  claim every sight in @troublesome { is_among(sight, @sights) }
  claim is_heap(@queue.items(), is_better)
  claim every ranked in @queue.items() {
    ranked.region.is_within(@camera) and ranked.is_hopeful(@camera, @sights, @limit)
  }

pub fn Frontier.new(camera: Camera, sights: [Sight], limit: Length) -> Frontier {
  require not sights.is_empty()

  Frontier { camera, sights, limit, troublesome: [sights[0]], queue: Heap() }
}

pub spec fn Frontier.has(self, rival: Setting) -> Bool {
  opaque

  any ranked in @queue.items() { ranked.region.has(rival) }
}

// Returns none if no setting in the region covers the film.
fn Frontier.promise(self, region: Region) -> Ranked? {
  proved require region.is_within(@camera)

  claim if result is some(ranked) {
    ranked.region == region and ranked.is_hopeful(@camera, @sights, @limit)
  }

  claim every rival: Setting {
    if region.has(rival) and is_rival(@camera, rival, @sights) { result is not none }
  }

  bounds = Bounds.of(@camera.focal_length, region)
  if not bounds.may_cover(@camera.film, region.stop) { return none }

  var blur = 0.0
  for sight in @troublesome {
    invariant every rival: Setting {
      if region.has(rival) and is_rival(@camera, rival, @sights) {
        optics.microns(blur) <= largest_blur(@camera, rival, @sights)
      }
    }

    prove every rival: Setting {
      if region.has(rival) and is_rival(@camera, rival, @sights) {
        optics.microns(bounds.least_blur(sight)) <= largest_blur(@camera, rival, @sights)
      }
    } by {
      prove bounds.least_blur(sight) <= Lens.at(@camera, rival).blur(sight)
      optics.microns_keep_order(bounds.least_blur(sight), Lens.at(@camera, rival).blur(sight))
    }

    blur = max(blur, bounds.least_blur(sight))
  }

  far = @troublesome.max_by(sight => bounds.middle_convergence(sight)) else panic("it has a point")
  near = @troublesome.min_by(sight => bounds.middle_convergence(sight)) else panic("it has a point")
  pair_blur = bounds.least_blur_of_pair(far, near)
  prove every rival: Setting {
    if region.has(rival) and is_rival(@camera, rival, @sights) {
      optics.microns(pair_blur) <= largest_blur(@camera, rival, @sights)
    }
  } by {
    spec lens = Lens.at(@camera, rival)
    spec worse = if pair_blur <= lens.blur(far) { far } else { near }
    prove pair_blur <= lens.blur(worse)
    optics.microns_keep_order(pair_blur, lens.blur(worse))
  }

  Ranked { rank: Rank.of(region, max(blur, pair_blur), @limit), region }
}

pub fn Frontier.add(edit self, region: Region) {
  proved require region.is_within(@camera)

  claim every rival: Setting {
    if (old self).has(rival) or (region.has(rival) and is_rival(@camera, rival, @sights)) {
      @has(rival)
    }
  }

  ranked = @promise(region) else return
  proof ranks_are_ordered(@queue.items() + [ranked])
  @queue.push(ranked, is_better)
}

// Takes out the most promising region.
pub fn Frontier.pop(edit self) -> Ranked? {
  claim if result is some(next) { next.region.is_within(@camera) }

  // No rival is lost, and none stands better than that region's rank.
  claim every rival: Setting {
    if (old self).has(rival) and is_rival(@camera, rival, @sights) {
      result is some(next)
        and next.rank.standing() <= standing_of(@camera, rival, @sights, @limit)
        and (next.region.has(rival) or @has(rival))
    }
  }

  proof ranks_are_ordered(@queue.items())
  @queue.pop(is_better)
}

// Counts a region that the search is looking into. Every so often, it has later bounds take into
// account the blurriest point at the region's middle.
//
// Without this, thousands of regions would be halved down to single marks for want of a point that
// rules them out. With more points it's done less often, so it costs a small share of the search.
pub fn Frontier.learn_from(edit self, region: Region) {
  @visits += 1
  if @visits % (32 + @sights.size / 8) == 0 {
    @troublesome.push_unique(Lens.at(@camera, region.middle()).blurriest(@sights))
  }
}

// Ranks a setting, and has later bounds take its blurriest point into account.
pub fn Frontier.try_out(edit self, setting: Setting) -> Rank {
  claim result.standing() == standing_of(@camera, setting, @sights, @limit)

  (rank, worst) = rank_setting(@camera, setting, @sights, @limit)
  @troublesome.push_unique(worst)
  rank
}

proof fn ranks_are_ordered(queue: [Ranked]) { claim is_strict_weak_order(queue, is_better) }

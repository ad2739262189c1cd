// The marks on one of a camera's scales, which are `step` apart from `low` to `high`.
pub type Scale<T: Decimal> { pub readonly low: T, pub readonly high: T, pub readonly step: T }
  claim @step.units > 0 and @low.units <= @high.units
  claim are_in_step(@low, @high, @step)

// Says whether the two are a whole number of steps apart.
fn are_in_step<T: Decimal>(first: T, second: T, step: T) -> Bool {
  first.units.floor_mod(step.units) == second.units.floor_mod(step.units)
}

// Returns the marks within a movement's limits, or none if there are none. They're counted from
// `zero`, which may be outside the limits. A limit needn't be on a mark.
pub fn Scale.between<T: Decimal>(low: T, high: T, step: T, zero: T = T.units(0)) -> Scale<T>? {
  require step.units > 0

  claim every value: T {
    is_mark = low <= value <= high and (value.units - zero.units) % step.units == 0
    is_mark == (result is some(scale) and scale.has(value))
  }

  claim if result is some(scale) { scale.step == step }

  prove every value: T {
    are_in_step(value, zero, step) == ((value.units - zero.units) % step.units == 0)
  }

  offset = zero.units.floor_mod(step.units)
  first = (low.units - offset).ceil_div(step.units)
  last = (high.units - offset).floor_div(step.units)
  prove every value: T {
    if low <= value <= high and (value.units - zero.units) % step.units == 0 {
      index = (value.units - offset).floor_div(step.units)
      value.units == offset + index * step.units and first <= index <= last
    }
  }

  if first > last { return none }
  prove (offset + first * step.units).floor_mod(step.units) == offset
  Scale {
    low: T.units(offset + first * step.units),
    high: T.units(offset + last * step.units),
    step,
  }
}

pub fn Scale.has<T: Decimal>(self, value: T) -> Bool {
  @low <= value <= @high and are_in_step(value, @low, @step)
}

// Says whether each mark is a whole number of steps from `zero`, which is in T's units.
pub spec fn Scale.is_counted_from<T: Decimal>(self, zero: Int) -> Bool {
  every mark: T {
    if @has(mark) { (mark.units - zero) % @step.units == 0 }
  }
}

pub spec fn Scale.is_part_of<T: Decimal>(self, whole: Scale<T>) -> Bool {
  @step == whole.step and whole.has(@low) and @high <= whole.high
}

pub fn Scale.is_one_mark<T: Decimal>(self) -> Bool { @low == @high }

// Returns the marks from `low` to `high`, which are marks of this scale.
pub fn Scale.part<T: Decimal>(self, low: T, high: T) -> Scale<T> {
  proved require @has(low), @has(high), low <= high

  Scale { low, high, step: @step }
}

// Returns the marks below this one, and the rest.
pub fn Scale.split_at<T: Decimal>(self, mark: T) -> (Scale<T>, Scale<T>) {
  require @has(mark), mark > @low

  claim every value: T { @has(value) == (result.0.has(value) or result.1.has(value)) }
  claim result.0.is_part_of(self) and result.1.is_part_of(self)

  (@part(@low, mark - @step), @part(mark, @high))
}

pub fn Scale.halves<T: Decimal>(self) -> (Scale<T>, Scale<T>) {
  require not @is_one_mark()

  // No mark is lost, and none is made up.
  claim every value: T { @has(value) == (result.0.has(value) or result.1.has(value)) }
  claim result.0.is_part_of(self) and result.1.is_part_of(self)

  steps = (@high.units - @low.units) / @step.units
  middle = @low.units + steps / 2 * @step.units
  (@part(@low, T.units(middle)), @part(T.units(middle + @step.units), @high))
}

pub fn Scale.nearest_zero<T: Decimal>(self) -> T {
  claim @has(result)

  if @low.units >= 0 { return @low }
  if @high.units <= 0 { return @high }
  above = @low.units.floor_mod(@step.units)
  T.units(if above <= @step.units / 2 { above } else { above - @step.units })
}

spec fn is_rising<T: Decimal>(test: fn(T) -> Bool) -> Bool {
  every less: T {
    every more: T {
      if less <= more and test(less) { test(more) }
    }
  }
}

spec fn is_falling<T: Decimal>(test: fn(T) -> Bool) -> Bool {
  every less: T {
    every more: T {
      if less <= more and test(more) { test(less) }
    }
  }
}

// Returns the marks that are neither too low nor too high, if there are any. Every mark below one
// that's too low has to be too low as well, and likewise above.
pub fn Scale.narrowed<T: Decimal>(
  self,
  is_too_low: fn(T) -> Bool,
  is_too_high: fn(T) -> Bool,
) -> Scale<T>? {
  claim if result is some(part) { part.is_part_of(self) }
  claim if result is some(part) {
    every value: T {
      if part.has(value) { @has(value) }
    }
  }

  claim if is_falling(is_too_low) and is_rising(is_too_high) {
    every value: T {
      is_included = @has(value) and not is_too_low(value) and not is_too_high(value)
      is_included == (result is some(part) and part.has(value))
    }
  }

  var first = self, last = self
  while not first.is_one_mark() {
    invariant first.is_part_of(self)
    invariant first.low == @low or is_too_low(first.low - @step)
    invariant first.high == @high or not is_too_low(first.high)

    (lower, upper) = first.halves()
    first = if is_too_low(lower.high) { upper } else { lower }
  }

  while not last.is_one_mark() {
    invariant last.is_part_of(self)
    invariant last.high == @high or is_too_high(last.high + @step)
    invariant last.low == @low or not is_too_high(last.low)

    (lower, upper) = last.halves()
    last = if is_too_high(upper.low) { lower } else { upper }
  }

  if first.low > last.low or is_too_low(first.low) or is_too_high(last.low) { return none }
  @part(first.low, last.low)
}

// The arithmetic of oily water: how a low and a high estimate of its oil follow it as it's poured,
// skimmed, drained and sampled.
import json { Json }
import sql { Row }

// The most that one container can hold. It is more than any storage barge does.
pub const max_liters = 100_000_000

pub type Liters = Int where 0 <= it <= max_liters
pub type SomeLiters = Int where 1 <= it <= max_liters

// Liters of oil. With four places, a percentage of whole liters needs no rounding.
pub type Oil = Decimal(4)
const one_liter: Oil = 1

pub type Percent = Decimal(2) where 0 <= it <= 100

// How much of a liquid is oil, as a range.
pub data OilContent is Json { low: Percent, high: Percent }
  where low <= high, "can't have a low that's above its high"

pub const unknown_content = OilContent { low: 0, high: 100 }

pub type Mixture {
  pub readonly liters: Liters,
  pub readonly oil_low: Oil,
  pub readonly oil_high: Oil,
}
  claim 0 <= @oil_low <= @oil_high <= one_liter * @liters

pub Mixture is Json
pub Mixture is Row

pub const empty = Mixture { liters: 0, oil_low: 0, oil_high: 0 }

fn oil_in(liters: Liters, percent: Percent) -> Oil { Oil.units(liters * percent.units) }

pub fn Mixture.new(liters: Liters, content: OilContent) -> Mixture {
  claim result.liters == liters

  // A hundredth of a percent of a liter is one unit of Oil.
  claim result.oil_low.units == liters * content.low.units
  claim result.oil_high.units == liters * content.high.units

  Mixture { liters, oil_low: oil_in(liters, content.low), oil_high: oil_in(liters, content.high) }
}

// A total of mixtures, or the difference between two, so it has no bounds of its own.
pub data Amount is Json, Row { liters: Int, oil_low: Oil, oil_high: Oil }

pub fn Amount.negated(self) -> Amount {
  Amount { liters: -@liters, oil_low: -@oil_low, oil_high: -@oil_high }
}

pub spec fn differ_by(more: Mixture, less: Mixture, amount: Amount) -> Bool {
  more.liters == less.liters + amount.liters
    and more.oil_low == less.oil_low + amount.oil_low
    and more.oil_high == less.oil_high + amount.oil_high
}

pub fn Mixture.minus(self, other: Mixture) -> Amount {
  claim differ_by(self, other, result)

  Amount {
    liters: @liters - other.liters,
    oil_low: @oil_low - other.oil_low,
    oil_high: @oil_high - other.oil_high,
  }
}

// Returns none if no container could hold the result.
pub fn Mixture.plus(self, amount: Amount) -> Mixture? {
  claim if result is some(sum) { differ_by(sum, self, amount) }

  liters = try Liters.of(@liters + amount.liters)
  (oil_low, oil_high) = (@oil_low + amount.oil_low, @oil_high + amount.oil_high)
  if not 0 <= oil_low <= oil_high <= one_liter * liters { return none }
  Mixture { liters, oil_low, oil_high }
}

pub proof fn any_change_can_be_undone(before: Mixture, after: Mixture) {
  claim after.plus(before.minus(after)) == before
  claim after.plus(after.minus(before).negated()) == before
}

pub fn Mixture.amount(self) -> Amount { @minus(empty) }

// Whether two parts have exactly the liquid and the oil of the whole.
pub spec fn add_up_to(a: Mixture, b: Mixture, whole: Mixture) -> Bool {
  a.liters + b.liters == whole.liters
    and a.oil_low + b.oil_low == whole.oil_low
    and a.oil_high + b.oil_high == whole.oil_high
}

pub type Refusal = not_enough_liquid | not_enough_room | not_enough_water

// Returns what a container of this capacity holds once `added` is poured in.
pub fn Mixture.mixed_with(self, added: Mixture, capacity: Liters) -> Mixture {
  claim fails == (@liters + added.liters > capacity)
  claim if succeeds { add_up_to(self, added, result) }

  if @liters + added.liters > capacity { fail Refusal.not_enough_room }

  Mixture {
    liters: @liters + added.liters,
    oil_low: @oil_low + added.oil_low,
    oil_high: @oil_high + added.oil_high,
  }
}

fn share(oil: Oil, part: Liters, whole: SomeLiters) -> Oil {
  require part <= whole

  oil.mul_div(part, whole, :floor) else panic("a share is no more than the whole")
}

pub data Split { taken: Mixture, left: Mixture }

fn Mixture.without(self, taken: Mixture) -> Split {
  proved require taken.liters <= @liters
  proved require 0 <= @oil_low - taken.oil_low <= @oil_high - taken.oil_high
  proved require @oil_high - taken.oil_high <= one_liter * (@liters - taken.liters)

  Split {
    taken,
    left: Mixture {
      liters: @liters - taken.liters,
      oil_low: @oil_low - taken.oil_low,
      oil_high: @oil_high - taken.oil_high,
    },
  }
}

// Takes some liters out, with their share of the oil. What's rounded off that share stays behind.
pub fn Mixture.split(self, liters: Liters) -> Split {
  claim fails == (liters > @liters)
  claim if succeeds {
    result.taken.liters == liters and add_up_to(result.taken, result.left, self)
  }

  claim if succeeds and liters > 0 {
    result.taken.oil_low.units == @oil_low.units * liters / @liters
      and result.taken.oil_high.units == @oil_high.units * liters / @liters
  }

  if liters > @liters { fail Refusal.not_enough_liquid }
  if liters == 0 { return Split { taken: empty, left: self } }

  oil_low = share(@oil_low, liters, @liters)
  oil_high = share(@oil_high, liters, @liters)
  @without(Mixture { liters, oil_low, oil_high })
}

// A settled tank has an oily top, which is skimmed, and a watery bottom, which is decanted.
pub type Layer = top | bottom

// Takes some liters from one layer, with as near to the oil in the reading as the estimate allows.
// The reading only says where the oil went, so it can't narrow the total.
pub fn Mixture.split_layer(self, layer: Layer, liters: Liters, reading: OilContent) -> Split {
  claim never panics
  claim fails == (liters > @liters)
  claim if succeeds {
    result.taken.liters == liters and add_up_to(result.taken, result.left, self)
  }

  claim if succeeds and liters > 0 {
    result.taken.oil_low.units == nearest_allowed(layer, liters, reading.low, @oil_low, @liters)
  }

  // The high is worked out as the low is, or else is just enough less to leave an exact estimate.
  claim if succeeds and liters > 0 {
    high = nearest_allowed(layer, liters, reading.high, @oil_high, @liters)
    result.taken.oil_high.units == high
      or (result.taken.oil_high.units < high and result.left.oil_low == result.left.oil_high)
  }

  plain = @split(liters).taken
  measured = Mixture(liters, reading)
  liters_left = @liters - liters
  oil_low = layer.carries(measured.oil_low, plain.oil_low, @oil_low, liters_left)
  wanted_high = layer.carries(measured.oil_high, plain.oil_high, @oil_high, liters_left)

  // Any more than this would leave a low estimate that's above the high.
  oil_high = min(wanted_high, @oil_high - (@oil_low - oil_low))
  @without(Mixture { liters, oil_low, oil_high })
}

// What one end of a reading comes to, in units of Oil, once it's moved within its layer's bounds.
spec fn nearest_allowed(layer: Layer, part: Int, percent: Percent, held: Oil, whole: Int) -> Int {
  require whole > 0

  plain = held.units * part / whole
  (least, most) = match layer {
    :top => (plain, held.units)
    :bottom => (max(held.units - one_liter.units * (whole - part), 0), plain)
  }

  measured = part * percent.units
  if measured < least { least } else if measured > most { most } else { measured }
}

// The oil that's carried at one end of the estimate. The source has `held` at that end, of which a
// plain transfer would carry `plain`.
fn Layer.carries(self, measured: Oil, plain: Oil, held: Oil, liters_left: Liters) -> Oil {
  match self {
    :top => measured.clamp(plain, held)
    :bottom => measured.clamp(held - one_liter * liters_left, plain)
  }
}

// Returns what's left once some water is drained off. The high estimate only falls if what's left
// is too little to hold that much oil.
pub fn Mixture.drained(self, water: Liters) -> Mixture {
  // Oil that's known to be there can't be written off as water.
  claim fails == (one_liter * water > one_liter * @liters - @oil_low)
  claim if succeeds {
    result.liters + water == @liters and result.oil_low == @oil_low
  }

  claim if succeeds { result.oil_high == min(@oil_high, one_liter * result.liters) }

  // Draining water never rules out an amount of oil that could still be there.
  claim if succeeds {
    every oil: Oil {
      result.allows(oil) == (@allows(oil) and oil <= one_liter * result.liters)
    }
  }

  if water > @liters { fail Refusal.not_enough_liquid }
  liters = @liters - water
  if one_liter * liters < @oil_low { fail Refusal.not_enough_water }

  Mixture { liters, oil_low: @oil_low, oil_high: min(@oil_high, one_liter * liters) }
}

spec fn Mixture.allows(self, oil: Oil) -> Bool { @oil_low <= oil <= @oil_high }

// Whether some amount of oil fits both the estimate and the sample.
pub fn Mixture.agrees_with(self, sample: OilContent) -> Bool {
  claim result == any oil: Oil { @allows(oil) and Mixture(@liters, sample).allows(oil) }

  measured = Mixture(@liters, sample)
  spec least = max(@oil_low, measured.oil_low)
  prove if least <= min(@oil_high, measured.oil_high) { @allows(least) and measured.allows(least) }
  measured.oil_low <= @oil_high and @oil_low <= measured.oil_high
}

// A sample narrows the estimate to what both allow. If they disagree it changes nothing, since more
// oil may already be counted in another container, and less may hide a theft.
pub fn Mixture.sampled(self, sample: OilContent) -> Mixture {
  claim result.liters == @liters and result.oil_high <= @oil_high
  claim if @agrees_with(sample) {
    every oil: Oil {
      result.allows(oil) == (@allows(oil) and Mixture(@liters, sample).allows(oil))
    }
  } else {
    result == self
  }

  // No sample writes off oil that's known to be there.
  claim result.oil_low >= @oil_low

  if not @agrees_with(sample) { return self }

  measured = Mixture(@liters, sample)
  Mixture {
    liters: @liters,
    oil_low: max(@oil_low, measured.oil_low),
    oil_high: min(@oil_high, measured.oil_high),
  }
}

pub data Arrival { delivered: Mixture, missing: Mixture }

// Divides a load by what the site measured. Liters beyond those that were sent bring no oil.
pub fn Mixture.arriving_as(self, received: Liters) -> Arrival {
  claim result.delivered.liters == received and result.missing.liters == max(@liters - received, 0)
  claim result.delivered.oil_low + result.missing.oil_low == @oil_low
  claim result.delivered.oil_high + result.missing.oil_high == @oil_high
  claim if received >= @liters {
    result.missing == empty
  } else {
    result.delivered.oil_low.units == @oil_low.units * received / @liters
      and result.delivered.oil_high.units == @oil_high.units * received / @liters
  }

  // A shortfall can't be passed off as water: what's missing is at least as oily as the load was.
  claim result.missing.oil_low.units * @liters >= @oil_low.units * result.missing.liters
  claim result.missing.oil_high.units * @liters >= @oil_high.units * result.missing.liters

  if received >= @liters {
    return Arrival { delivered: Mixture { ..self, liters: received }, missing: empty }
  }

  parts = @split(received) catch _ { panic("less was received than was sent") }
  Arrival { delivered: parts.taken, missing: parts.left }
}

const oily_water = Mixture(1000, OilContent { low: 5, high: 12.5 })

expect oily_water == Mixture { liters: 1000, oil_low: 50, oil_high: 125 }
expect Mixture(1, OilContent { low: 0.01, high: 100 }).oil_low == 0.0001

expect oily_water.split(400).taken == Mixture { liters: 400, oil_low: 20, oil_high: 50 }
expect oily_water.split(1000) == Split { taken: oily_water, left: empty }
expect oily_water.split(1001) fails :not_enough_liquid
expect empty.split(0).taken == empty

expect oily_water.mixed_with(oily_water, 2000).oil_high == 250
expect oily_water.mixed_with(oily_water, 1999) fails :not_enough_room

expect oily_water.drained(500) == Mixture { liters: 500, oil_low: 50, oil_high: 125 }
expect oily_water.drained(950) == Mixture { liters: 50, oil_low: 50, oil_high: 50 }
expect oily_water.drained(951) fails :not_enough_water
expect oily_water.drained(1001) fails :not_enough_liquid

test "emptying a tank a liter at a time rounds no oil into being, or away" {
  start = Mixture { liters: 997, oil_low: 0.0333, oil_high: 996.9999 }
  var from = start, to = empty
  while from.liters > 0 {
    parts = from.split(1)
    from = parts.left
    to = to.mixed_with(parts.taken, 997)
  }

  expect to == start
}

test "the largest container splits without overflow" {
  parts = Mixture(max_liters, unknown_content).split(max_liters - 1)
  expect parts.left == Mixture { liters: 1, oil_low: 0, oil_high: 1 }
}

fn carried(layer: Layer, liters: Liters, low: Percent, high: Percent) -> (Oil, Oil) {
  taken = oily_water.split_layer(layer, liters, OilContent { low, high }).taken
  (taken.oil_low, taken.oil_high)
}

expect carried(:top, 100, 40, 50) == (40, 50)
expect carried(:top, 100, 1, 2) == (5, 12.5)     // What a plain transfer would carry.
expect carried(:top, 100, 90, 100) == (50, 100)  // The low is all that there is.
expect carried(:top, 200, 90, 100) == (50, 125)
expect carried(:top, 1000, 0, 0) == (50, 125)
expect carried(:top, 1001, 40, 50) fails :not_enough_liquid

expect carried(:bottom, 500, 1, 2) == (5, 10)
expect carried(:bottom, 500, 40, 50) == (25, 62.5)  // What a plain transfer would carry.
expect carried(:bottom, 900, 0, 1) == (0, 25)       // Only 100 L of oil could stay behind.
expect carried(:bottom, 990, 0, 1) == (40, 115)
expect carried(:bottom, 1000, 0, 0) == (50, 125)
expect carried(:bottom, 1001, 1, 2) fails :not_enough_liquid

test "a layer never leaves its source with a low that's above the high" {
  exact = Mixture { liters: 1000, oil_low: 90, oil_high: 90 }
  expect exact.split_layer(:top, 50, OilContent { low: 80, high: 90 }).left
    == Mixture { liters: 950, oil_low: 50, oil_high: 50 }
  expect exact.split_layer(:bottom, 500, OilContent { low: 1, high: 5 }).left
    == Mixture { liters: 500, oil_low: 85, oil_high: 85 }
}

test "emptying a tank by layers, a liter at a time, rounds no oil into being, or away" (
  layer: Layer,
  reading: OilContent,
) {
  start = Mixture { liters: 97, oil_low: 0.0333, oil_high: 96.9999 }
  var from = start, to = empty
  while from.liters > 0 {
    parts = from.split_layer(layer, 1, reading)
    from = parts.left
    to = to.mixed_with(parts.taken, 97)
  }

  expect to == start
}

fn after_sample(low: Percent, high: Percent) -> (Oil, Oil) {
  sampled = oily_water.sampled(OilContent { low, high })
  (sampled.oil_low, sampled.oil_high)
}

expect after_sample(6, 7) == (60, 70)
expect after_sample(0, 100) == (50, 125)
expect after_sample(12.5, 20) == (125, 125)
expect after_sample(1, 5) == (50, 50)
expect after_sample(12.51, 20) == (50, 125)
expect after_sample(1, 4.99) == (50, 125)

expect oily_water.arriving_as(0) == Arrival { delivered: empty, missing: oily_water }
expect oily_water.arriving_as(800).missing == Mixture { liters: 200, oil_low: 10, oil_high: 25 }

expect oily_water.arriving_as(1200).delivered
  == Mixture { liters: 1200, oil_low: 50, oil_high: 125 }

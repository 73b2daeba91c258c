// At 0 °C sound takes 603,682 ns to cross 200 mm, and the first path's delay out is 9,200 ns.
const still_arrival = 612_882

fn arrival(take head: SimulatedHead, direction: Direction, gain: Gain) -> Int? {
  with Head = take head { Head.fire(0, direction, gain).arrival.map(ns => Int(ns)) }
}

fn with_water(water: Water) -> SimulatedHead {
  var head = SimulatedHead { celsius: 0.0 }
  head.paths[0].water = water
  head
}

test "a pulse is quicker with the wind than against it" {
  var head = with_water(0.0)
  expect arrival(head, :out, 6) == still_arrival
  head.blow(180.0, 20.0)
  expect arrival(head, :out, 6) == 569_314 + 9_200
  expect arrival(head, :back, 6) == 642_467 + 9_900
}

test "water makes the detector skip a wave, until the gain is raised" {
  expect arrival(with_water(35.0), :out, 11) == still_arrival + 25_000
  expect arrival(with_water(35.0), :out, 13) == still_arrival
}

test "too much gain trips the detector early" {
  expect arrival(with_water(0.0), :out, 15) == still_arrival - 25_000
}

test "a soaked path is silent at any gain" (gain: Gain) {
  expect arrival(with_water(100.0), :out, gain) is none
}

test "a heater dries its path" {
  var head = with_water(100.0)
  head.dry_for(10s)
  expect head.paths[0].water == 99.0
  with Head = edit head { Head.set_heater(0, true) }
  head.dry_for(25s)
  expect head.paths[0].water == 0.0
}

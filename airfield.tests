import ./arc { Arc }
import ./rounds { blowing, minute, second, still_air }
import ./summary { Summary }
import ./units { knots }

fn beach(mark: Bearing = 360) -> Airfield { Airfield.new([250, 70, 290, 110, 330, 150], mark) }

fn Airfield.after(take self, rounds: Int, wind: Wind?) -> Airfield {
  for _ in 0..rounds { @record(wind) }
  self
}

// Winds that are too scattered to make a span.
fn Airfield.after_scattered(take self, readings: Int, wind: Wind) -> Airfield {
  for _ in 0..3 * second { @record(none) }
  for round in 1..=3 * readings {
    @record(if round % 3 == 0 { wind } else { none })
  }

  self
}

fn Airfield.using(take self, heading: Int) -> Airfield {
  @use_runway(heading)
  self
}

fn Airfield.usual(self) -> Briefing { @briefing(Limits { crosswind: 25, tailwind: 5 }) }

fn after_a_swing(first: Int, then: Int, speed: F64) -> Airfield {
  beach().after(minute, blowing(first, speed)).after(minute, blowing(then, speed))
}

// A steady wind for 2 minutes, with runway 250 in use.
fn on_250_in(from: Int, speed: F64, mark: Bearing = 360) -> Airfield {
  beach(mark).using(250).after(2 * minute, blowing(from, speed))
}

fn within_limits(given: Briefing) -> List<Bearing> {
  given.runways.filter(runway => runway.is_within_limits).map(runway => runway.heading)
}

fn headwinds(given: Briefing) -> List<Int> { given.runways.map(runway => knots(runway.headwind)) }

// ---- The runways and the mark ----

test "an airfield has one to eight runways" {
  count = each(0..=9)
  headings = Runways.of(List.filled_by(count, at => Bearing(40 * at)))
  expect (headings is not none) == (1 <= count <= 8)
  if headings is some(valid) {
    expect Airfield.new(valid, 360).after(minute, still_air).usual().runways.size == count
  }
}

test "the mark's bearing is added to the direction" {
  expect beach(350).after(2 * minute, blowing(15, 20.0)).usual().direction == 5
  expect beach(350).after(2 * minute, blowing(10, 20.0)).usual().direction == 360
  expect beach(each(0, 360)).after(2 * minute, blowing(360, 20.0)).usual().direction == 360
}

test "the mark is added before a span's direction is put in tens" {
  expect beach(3).after(minute, blowing(282, 20.0)).usual().range == Arc { from: 290, to: 290 }
}

test "a head that doesn't point north gives a briefing from the airfield's" {
  given = beach(350).after(2 * minute, blowing(15, 20.0)).usual()
  expect given.direction == 5 and given.words() == "010 degrees 20 knots" and given.advised == 330
  expect given.runways.map(runway => runway.heading) == [250, 70, 290, 110, 330, 150]
  expect knots(given.runways[4].headwind) == 16 and knots(given.runways[1].crosswind) == -18
}

// ---- Rounds with no wind ----

test "a briefing needs a minute of winds, and one in the latest round" {
  expect beach().usual() fails :no_reading
  expect beach().after(minute - 1, still_air).usual() fails :too_few_readings
  expect beach().after(minute, still_air).usual() succeeds
  expect beach().after(minute, still_air).after(1, none).usual() fails :no_reading
}

test "rounds with no wind make no lull, and no wider range" {
  steady = blowing(290, 20.0)
  given = beach().after(minute, steady).after(each(1..30), none).after(1, steady).usual()
  expect given.lull == given.speed and given.range == Arc { from: 290, to: 290 }
}

test "a new airfield has missed the rest of its first 10 minutes" {
  (rounds, missed) = each((480, 1_920), (2_399, 1), (2_400, 0), (2_401, 0))
  expect beach().after(rounds, blowing(250, 15.0)).usual().missed == missed
}

test "a round with no wind is missed until its 5 seconds leave the gust's period" {
  (rounds, missed) = each((2_419, 1), (2_420, 0))
  var airfield = beach(), tower = Summary.new(250)
  for round in 1..=rounds {
    wind = if round == 1 { none } else { some(blowing(250, 15.0)) }
    airfield.record(wind)
    tower.record(wind)
  }

  expect airfield.usual().missed == missed and tower.report().missed == missed
}

test "a blackout shows in the rounds that were missed, and nowhere else" {
  steady = blowing(250, 15.0)
  before = beach().using(250).after(10 * minute, steady)
  blind = before.after(30 * second, none).after(3 * second, steady)
  expect blind.usual() == Briefing { ..before.after(33 * second, steady).usual(), missed: 120 }
}

test "a squall that's heard too seldom to make a gust shows in the rounds that were missed" {
  steady = blowing(250, 15.0)
  squall = List<Wind?>.filled(5, blowing(340, 45.0)) + List<Wind?>.filled(7, none)
  var rounds = List<Wind?>.filled(2_400, steady) + List<Wind?>.filled(12, none)
  for _ in 0..10 { rounds.extend(squall) }
  rounds.grow_by(12, steady)

  var airfield = beach().using(250), tower = Summary.new(250)
  for round in rounds {
    airfield.record(round)
    tower.record(round)
  }

  given = airfield.usual()
  expect given.words() == "270 degrees 19 knots" and given.advised == 250
  expect given.missed == 82 and tower.report().missed == 82

  for _ in 0..2_420 { tower.record(steady) }
  expect airfield.after(2_420, steady).usual().missed == 0 and tower.report().missed == 0
}

// ---- The lull and the range ----

test "a lull is a mean over 3 seconds, and is kept for 10 minutes" {
  steady = blowing(270, 20.0)
  airfield = beach().after(minute + each(0..20), steady).after(3 * second, blowing(270, 8.0))
  expect knots(airfield.usual().lull) == 8

  // As with a gust, the round in which it ends is the first of the 10 minutes.
  expect knots(airfield.after(10 * minute - 1, steady).usual().lull) == 8
  expect knots(airfield.after(10 * minute + 8 * second, steady).usual().lull) == 20
  expect knots(beach().after(minute, steady).after(1, blowing(270, 8.0)).usual().lull) == 19
}

test "the lull is never above the mean speed" {
  given = beach().after(minute, blowing(270, 20.0)).after_scattered(60, still_air).usual()
  expect knots(given.speed) == 16 and given.lull == given.speed
}

test "the range forgets after 2 minutes" {
  steady = blowing(270, 20.0)
  airfield = beach().after(minute + each(0..20), steady).after(3 * second, blowing(360, 10.0))
  expect airfield.after(2 * minute - 1, steady).usual().range == Arc { from: 270, to: 360 }
  expect airfield.after(2 * minute + 8 * second, steady).usual().range == Arc { from: 270, to: 270 }
}

test "a span has no direction if its mean vector rounds to 0 knots" {
  expect beach().after(minute, Wind { east: 257, north: 0 }).usual().range is none
  expect beach().after(minute, Wind { east: 258, north: 0 }).usual().range
    == Arc { from: 270, to: 270 }
}

// ---- The words ----

test "a steady wind is given to the nearest ten degrees, and the runway into it is advised" {
  (from, words, advised) = each(
    (284, "280 degrees 20 knots", 290),
    (285, "290 degrees 20 knots", 290),
    (4, "360 degrees 20 knots", 330),
  )
  given = beach().after(2 * minute, blowing(from, 20.0)).usual()
  expect given.words() == words and given.advised == advised
}

test "a breath of air is calm" {
  given = beach().after(2 * minute, blowing(70, 0.3)).usual()
  expect given.words() == "calm" and given.range is none and given.advised == 250
}

test "a calm can have a gust" {
  given = beach()
    .after(minute, still_air)
    .after(3 * second, blowing(70, 15.0))
    .after(3 * minute, still_air)
    .usual()
  expect given.words() == "calm, maximum 15, minimum 0" and given.advised == 70
}

fn after_a_gust_of(speed: F64) -> Briefing {
  beach()
    .after(2 * minute, blowing(270, 20.0))
    .after(3 * second, blowing(270, speed))
    .after(3 * second, blowing(270, 12.0))
    .after(minute, blowing(270, 20.0))
    .usual()
}

test "the gust and the lull are spoken from 10 knots above the mean, once rounded" {
  expect after_a_gust_of(each(30.0, 29.6)).words() == "270 degrees 20 knots, maximum 30, minimum 12"
  given = after_a_gust_of(29.0)
  expect given.words() == "270 degrees 20 knots"
  expect knots(given.gust) == 29 and knots(given.lull) == 12
}

test "a range is spoken from 60 degrees, and makes a wind under 3 knots variable" {
  (first, speed, words) = each(
    (340, 12.0, "010 degrees 12 knots, varying between 340 and 040"),
    (340, 3.0, "010 degrees 3 knots, varying between 340 and 040"),
    (340, 2.0, "variable 2 knots"),
    (340, 1.0, "variable 1 knot"),
    (346, 12.0, "010 degrees 12 knots"),
    (346, 1.0, "010 degrees 1 knot"),
  )
  expect after_a_swing(first, 40, speed).usual().words() == words
  expect after_a_swing(340, 40, 12.0).usual().advised == 330
  expect after_a_swing(346, 40, 12.0).usual().range == Arc { from: 350, to: 40 }
}

test "a range of 180 degrees is variable even with a mean direction, and one of 170 isn't" {
  airfield = beach().after(30 * second, blowing(90, 12.0)).after(minute, blowing(180, 12.0))
  expect airfield.after(30 * second, blowing(270, 12.0)).usual().words() == "variable 12 knots"
  expect airfield.after(30 * second, blowing(260, 12.0)).usual().words()
    == "180 degrees 12 knots, varying between 090 and 260"
}

test "a wind that flips from east to west is variable, and shows its tailwinds" {
  given = after_a_swing(90, 270, 12.0).usual()
  expect given.words() == "variable 12 knots"
  expect given.range == Arc { from: 90, to: 270 } and knots(given.lull) == 12
  expect given.runways.map(runway => knots(runway.tailwind_gust)) == [11, 11, 11, 11, 6, 6]
}

test "winds that cancel in every span have no range, and are variable unless they have a mean" {
  (west, words) = each((6_000, "variable 12 knots"), (6_100, "270 degrees 12 knots"))
  var airfield = beach()
  for _ in 0..2 * minute {
    airfield.record(Wind { east: -6_000, north: 0 })
    airfield.record(Wind { east: west, north: 0 })
  }

  expect airfield.usual().range is none and airfield.usual().words() == words
}

// ---- Each runway's gusts ----

test "a headwind makes no tailwind gust" {
  expect beach().after(minute, blowing(250, 20.0)).usual().runways[0].tailwind_gust == 0
}

test "a tailwind is seen in full if spray comes on its heels" {
  given = beach()
    .after(minute, blowing(250, 20.0))
    .after(6, blowing(70, 9.0))
    .after(6, none)
    .after(minute, blowing(250, 20.0))
    .usual()
  expect knots(given.runways[0].tailwind_gust) == 9
}

test "neither gust is below its mean, though the wind was in no span" {
  runway =
    beach().after(minute, still_air).after_scattered(60, blowing(115, 50.0)).usual().runways[0]
  expect knots(runway.tailwind_gust) == 7 and runway.tailwind_gust == -runway.headwind
  expect knots(runway.crosswind_gust) == 7 and runway.crosswind_gust == -runway.crosswind
}

test "a gust on a runway is the mean of each round's part, and not the mean vector's part" {
  var rounds = List.filled(minute, still_air)
  for _ in 0..6 {
    rounds.extend([Wind { east: 0, north: 10_001 }, Wind { east: 0, north: 10_003 }])
  }

  var airfield = Airfield.new([30, 60], 360), tower = Summary.new(30)
  for round in rounds {
    airfield.record(round)
    tower.record(round)
  }

  // The mean vector's would be 5,001.
  given = airfield.usual()
  expect given.gust == 10_002 and tower.report().gust == 10_002
  expect given.runways[0].crosswind_gust == 5_000 and tower.report().crosswind_gust == 5_000
  expect given.runways[1].tailwind_gust == 5_000
}

// ---- An aircraft's limits ----

fn one_runway_in(wind: Wind) -> Airfield { Airfield.new([360], 360).after(2 * minute, wind) }

test "gusts are compared with the limits unrounded" {
  expect one_runway_in(each(blowing(90, 24.9), blowing(180, 4.9))).usual().advised == 360
  expect one_runway_in(each(blowing(90, 25.3), blowing(180, 5.3))).usual().advised is none
}

test "a gust that's just at its limit is within it" {
  // 9 kt is exactly 4,630 mm/s.
  limits = Limits { crosswind: 9, tailwind: 9 }
  expect one_runway_in(Wind { east: 4_630, north: 4_630 }).briefing(limits).advised == 360
  expect one_runway_in(Wind { east: 4_631, north: 4_630 }).briefing(limits).advised is none
  expect one_runway_in(Wind { east: 4_630, north: 4_631 }).briefing(limits).advised is none
}

test "a wind that rounds to 0 knots is within a limit of 0, and other limits have no such room" {
  (limit, most) = each((0, 257), (1, 514), (5, 2_572))
  speed = each(most, most + 1)
  (wind, limits) = each(
    (Wind { east: 0, north: speed }, Limits { crosswind: 25, tailwind: limit }),
    (Wind { east: speed, north: 0 }, Limits { crosswind: limit, tailwind: 5 }),
    (Wind { east: -speed, north: 0 }, Limits { crosswind: limit, tailwind: 5 }),
  )
  expect one_runway_in(wind).briefing(limits).runways[0].is_within_limits == (speed == most)
}

test "limits may be zero, or as large as an Int" {
  straight_down = beach().after(minute, blowing(290, 20.0))
  expect straight_down.briefing(Limits { crosswind: 0, tailwind: 0 }).advised == 290

  across = beach().after(minute, blowing(340, 20.0)).briefing(Limits { crosswind: 25, tailwind: 0 })
  expect within_limits(across) == [250, 70, 290, 330]

  huge = Limits { crosswind: Int.max_value(), tailwind: Int.max_value() }
  expect one_runway_in(Wind { east: 250_000, north: 250_000 }).briefing(huge).advised == 360
}

test "after a flip, the advice depends on the aircraft's tailwind limit" {
  airfield = after_a_swing(90, 270, 12.0)
  expect airfield.usual().advised is none and within_limits(airfield.usual()) == []
  given = airfield.briefing(Limits { crosswind: 25, tailwind: 10 })
  expect within_limits(given) == [330, 150] and given.advised == 330
}

test "a gust across a runway closes it for 10 minutes" {
  steady = blowing(290, 20.0)
  airfield = beach().after(2 * minute, steady).after(3 * second, blowing(360, 32.0))

  soon = airfield.after(minute, steady).usual()
  expect soon.words() == "290 degrees 20 knots, varying between 290 and 360, maximum 32, minimum 20"
  expect knots(soon.runways[2].crosswind_gust) == 30
  expect within_limits(soon) == [330] and soon.advised == 330

  later = airfield.after(595 * second, steady).usual()
  expect later.words() == "290 degrees 20 knots, maximum 32, minimum 20" and later.advised == 330

  at_last = airfield.after(610 * second, steady).usual()
  expect at_last.words() == "290 degrees 20 knots" and at_last.advised == 290
}

// ---- Only staff change the runway in use ----

test "a briefing names the runway that staff last put in use" {
  var airfield = beach(each(360, 350)).after(2 * minute, blowing(275, 20.0))
  expect airfield.usual().in_use is none
  for heading in [250, 70, 290, 110, 330, 150, 150] {
    airfield.use_runway(heading)
    expect airfield.usual().in_use == heading
  }

  airfield.use_no_runway()
  expect airfield.usual().in_use is none
}

test "0 and 360 name the same runway, and a briefing names it as it's first listed" {
  (listed, named) = (each(0, 360), each(0, 360))
  headings: Runways = each([40, listed], [40, listed, 360 - listed])
  airfield = Airfield.new(headings, 360).after(minute, still_air)
  expect airfield.using(named).usual().in_use == listed
  expect airfield.using(each(720, -360)) fails UnknownRunway { .. }
}

test "a heading that isn't the airfield's is refused, and nothing changes" {
  var airfield = each(beach(), beach().using(70)).after(2 * minute, blowing(275, 20.0))
  before = airfield.usual()
  heading = each(180, 251, 25, 0, 360, 610, -110, Int.min_value(), Int.max_value())
  expect airfield.use_runway(heading) fails UnknownRunway { .. }
  expect airfield.usual() == before
}

test "a refusal says which heading it was" {
  var message = ""
  _ = beach().using(90) catch e { message = "{e}" }
  expect message == "the airfield has no runway with the heading 090"
}

test "a runway that was put in use as 0 is still advised as 360 after a refusal" {
  var airfield = Airfield.new([40, 360], 360).after(2 * minute, blowing(25, 20.0))
  airfield.use_runway(0)
  expect airfield.use_runway(180) fails UnknownRunway { heading: 180 }
  given = airfield.usual()
  expect headwinds(given) == [19, 18] and given.in_use == 360 and given.advised == 360
}

test "staff can change the runway in use while the wind is unavailable, and no wind is lost" {
  steady = blowing(290, 20.0)
  untold = beach().after(2 * minute, steady).after(3 * second, blowing(360, 32.0)).after(5, none)
  expected = untold.after(1, steady).usual()

  var told = untold.using(70)
  expect told.usual() fails :no_reading
  expect told.after(1, steady).usual() == Briefing { ..expected, in_use: 70 }

  told.use_no_runway()
  expect told.after(1, steady).usual() == expected
}

test "advice to change doesn't change the runway in use" {
  airfield = on_250_in(300, 20.0)
  expect airfield.usual().advised == 290 and airfield.usual().in_use == 250
  expect airfield.after(3 * minute, blowing(275, 20.0)).usual().advised == 250
}

test "the runway in use outlasts a blackout" {
  given = on_250_in(275, 20.0).after(15 * minute, none).after(minute, blowing(275, 20.0)).usual()
  expect given.in_use == 250 and given.advised == 250
}

// ---- The best runway is advised, unless a change would gain under 5 knots ----

test "the first runway listed wins a tie of rounded headwinds" {
  expect beach().after(2 * minute, blowing(each(270, 271), 20.0)).usual().advised == 250
}

test "a knot more of headwind is no reason to change, until no runway is in use" {
  var airfield = each(on_250_in(275, 20.0), on_250_in(285, 20.0, mark: 350))
  given = airfield.usual()
  expect headwinds(given) == [18, -18, 19, -19, 11, -11]
  expect given.in_use == 250 and given.advised == 250

  airfield.use_no_runway()
  expect airfield.usual() == Briefing { ..given, in_use: none, advised: 290 }
}

test "a change is advised from a gain of 5 knots, once each headwind is rounded" {
  short = on_250_in(288, 20.0).usual()
  expect headwinds(short) == [16, -16, 20, -20, 15, -15] and short.advised == 250

  // Unrounded, this gain is 4.7.
  enough = on_250_in(290, 20.0).usual()
  expect headwinds(enough) == [15, -15, 20, -20, 15, -15] and enough.advised == 290

  // And this one is 4.8.
  rounded_away = on_250_in(290, 20.4).usual()
  expect headwinds(rounded_away) == [16, -16, 20, -20, 16, -16] and rounded_away.advised == 250
}

test "the last of eight runways can be advised, on a head that doesn't point north" {
  airfield = Airfield.new([360, 180, 40, 220, 310, 130, 270, 90], 350).using(360)
  given = airfield.after(2 * minute, blowing(100, 20.0)).usual()
  expect given.words() == "090 degrees 20 knots"
  expect within_limits(given) == [360, 180, 40, 130, 90] and given.advised == 90
}

test "a change is to the best runway, and the first listed wins a tie" {
  veered = on_250_in(325, 20.0).usual()
  expect headwinds(veered) == [5, -5, 16, -16, 20, -20] and veered.advised == 330

  tied = on_250_in(310, 20.0).usual()
  expect headwinds(tied) == [10, -10, 19, -19, 19, -19] and tied.advised == 290
}

test "the runway in use wins a tie, wherever it's listed" {
  expect beach().using(290).after(2 * minute, blowing(270, 20.0)).usual().advised == 290
  expect beach().using(150).after(2 * minute, still_air).usual().advised == 150
}

test "a tailwind on the runway in use counts toward the gain" {
  given = on_250_in(70, 2.0).usual()
  expect headwinds(given)[..2] == [-2, 2] and given.advised == 250
  expect on_250_in(70, 3.0).usual().advised == 70
}

// ---- A runway that's over the limits is never advised, even if it's in use ----

test "a gust across the runway in use closes it for 10 minutes, however small the gain" {
  steady = blowing(275, 20.0)
  airfield = on_250_in(275, 20.0).after(3 * second, blowing(330, 30.0)).after(minute, steady)
  given = airfield.usual()
  expect headwinds(given)[..3] == [18, -18, 19] and within_limits(given) == [290, 330]
  expect given.in_use == 250 and given.advised == 290

  expect airfield.briefing(Limits { crosswind: 30, tailwind: 5 }).advised == 250
  expect airfield.after(535 * second, steady).usual().advised == 290
  expect airfield.after(550 * second, steady).usual().advised == 250
}

test "a runway in use that's over the limits is left even for less headwind" {
  given = on_250_in(250, 20.0).after(3 * second, blowing(330, 30.0)).usual()
  expect headwinds(given)[..3] == [20, -20, 16] and given.advised == 290
}

test "the runway in use isn't advised over the tailwind limit" {
  expect on_250_in(70, 2.0).briefing(Limits { crosswind: 25, tailwind: 1 }).advised == 70
}

test "more headwind on a runway that's over the limits is no reason to change" {
  given = on_250_in(295, 20.0).after(3 * second, blowing(210, 30.0)).usual()
  expect headwinds(given)[..3] == [14, -14, 20] and given.advised == 250
}

test "with no runway within limits, the one in use is named and none is advised" {
  given = after_a_swing(90, 270, 12.0).using(250).usual()
  expect given.in_use == 250 and given.advised is none
}

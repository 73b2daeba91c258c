// Compares briefings with a plain version, which keeps every round and works in floats.

import ./airfield { Airfield, Runways, UnknownRunway }
import ./plain { is_near, mean_of, start_of, whole, winds_in }
import ./rounds { with_losses }
import ./summary { Summary }
import ./wind { Wind }

fn nearest(x: F64) -> Int { x.round().to_int() else panic("it's finite") }

fn in_knots(speed: Int) -> F64 { F64(speed) * 3_600.0 / 1_852_000.0 }

fn rounded(speed: Int) -> Int { nearest(in_knots(speed)) }

fn on_the_compass(degrees: Int) -> Int {
  if degrees.floor_mod(360) == 0 { 360 } else { degrees.floor_mod(360) }
}

fn nearest_ten(degrees: Int) -> Int {
  on_the_compass(10 * nearest(F64(on_the_compass(degrees)) / 10.0))
}

// The mean of some winds, and the round in which they ended.
type Mean { end: Int, speed: F64, east: F64, north: F64 }

fn Mean.new(winds: [Wind], end: Int) -> Mean {
  Mean {
    end,
    speed: mean_of(winds, whole),
    east: mean_of(winds, wind => F64(wind.east)),
    north: mean_of(winds, wind => F64(wind.north)),
  }
}

fn Mean.toward(self, bearing: Int) -> F64 {
  @east * F64(bearing).to_radians().sin() + @north * F64(bearing).to_radians().cos()
}

// Like any wind, a mean vector is in whole millimeters a second.
fn Mean.tens(self, mark: Int) -> Int? {
  (east, north) = (@east.trunc(), @north.trunc())
  if rounded(nearest(east.hypot(north).floor())) == 0 { return none }
  nearest_ten(nearest((-east).atan2(-north).to_degrees()) + mark)
}

fn plain_range(directions: Set<Int>) -> Arc? {
  if directions.is_empty() { return none }
  for width in 0..360 by 10 {
    for from in 10..=360 by 10 {
      if directions.all(direction => (direction - from).floor_mod(360) <= width) {
        return Arc { from, to: on_the_compass(from + width) }
      }
    }
  }

  panic("350 degrees hold every direction")
}

fn plain_words(given: Briefing) -> Text {
  speed = rounded(given.speed)
  unit = if speed == 1 { "knot" } else { "knots" }
  (from, to) = given.range.map(arc => (Int(arc.from), Int(arc.to))) else (0, 0)
  width = (to - from).floor_mod(360)
  wind = if speed == 0 {
    "calm"
  } else if given.direction is none or width >= 180 or (width >= 60 and speed < 3) {
    "variable {speed} {unit}"
  } else {
    direction = nearest_ten(given.direction else panic("it has a direction"))
    varying = if width >= 60 {
      ", varying between {from.zero_pad(3)} and {to.zero_pad(3)}"
    } else {
      ""
    }

    "{direction.zero_pad(3)} degrees {speed} {unit}{varying}"
  }

  if rounded(given.gust) - speed < 10 { return wind }
  "{wind}, maximum {rounded(given.gust)}, minimum {rounded(given.lull)}"
}

fn plain_advice(runways: [RunwayWind], in_use: Bearing?) -> Bearing? {
  usable = runways.filter(runway => runway.is_within_limits)
  best = try usable.map(runway => rounded(runway.headwind)).max()
  if usable.any(runway => runway.heading == in_use and rounded(runway.headwind) + 5 > best) {
    return in_use
  }

  usable.first_where(runway => rounded(runway.headwind) == best)?.heading
}

type PlainAirfield {
  headings: List<Bearing>,
  mark: Int,
  summaries: List<Summary>,
  rounds: List<Wind?> = [],
  spans: List<Mean> = [],
  in_use: Bearing? = none,
}

fn PlainAirfield.record(edit self, wind: Wind?) {
  for edit summary in @summaries { summary.record(wind) }
  @rounds.push(wind)
  winds = winds_in(@rounds.last_items(12))
  if winds.size >= 6 { @spans.push(Mean(winds, @rounds.size - 1)) }
}

fn can_take(speed: Int, limit: Int) -> Bool { rounded(speed) == 0 or in_knots(speed) <= F64(limit) }

fn PlainAirfield.check(self, given: Briefing, limits: Limits) {
  now = @rounds.size
  mean = Mean(winds_in(@rounds[start_of(2, now)..]), now - 1)
  spans = @spans.filter(span => span.end >= start_of(10, now))

  var lull = mean.speed
  for span in spans { lull = min(lull, span.speed) }
  expect is_near(given.lull, lull)

  directions =
    spans.filter(span => span.end >= start_of(2, now)).filter_map(span => span.tens(@mark))
  expect given.range == plain_range(Set.of(directions))
  expect given.words() == plain_words(given)
  expect given.in_use == @in_use and given.advised == plain_advice(given.runways, @in_use)
  expect given.runways.map(runway => runway.heading) == @headings

  for at, runway in given.runways {
    report = @summaries[at].report()
    expect given.speed == report.speed and given.gust == report.gust
    expect given.missed == report.missed
    expect given.direction == report.direction.map(bearing => on_the_compass(bearing + @mark))
    expect runway.headwind == report.headwind and runway.crosswind == report.crosswind
    expect runway.crosswind_gust == report.crosswind_gust

    var tailwind = max(mean.toward(runway.heading - @mark), 0.0)
    for span in spans {
      tailwind = max(tailwind, span.toward(runway.heading - @mark))
    }

    expect is_near(runway.tailwind_gust, tailwind)
    expect runway.is_within_limits
      == (can_take(runway.crosswind_gust, limits.crosswind)
        and can_take(runway.tailwind_gust, limits.tailwind))
  }
}

// A spell of one wind, in which every nth round may be lost. Its wind is usually a breeze near the
// prevailing one, or nearly every range would be wide and every runway over its limits.
type BreezeSpell { air: SpellAir, length: SpellLength, lose_every: u8 }
type SpellAir = breeze(i8, u8) | breath(i8, u8) | anything(Wind?)
type SpellLength = flurry(FlurryRounds) | lasting(LastingRounds)
type FlurryRounds = Int where 1 <= it <= 15
type LastingRounds = Int where 240 <= it <= 900

fn SpellAir.wind(self, prevailing: Bearing) -> Wind? {
  (veer, speed) = match self {
    :breeze(veer, strength) => (veer, 60.0 * F64(strength))
    :breath(veer, strength) => (veer, 8.0 * F64(strength))
    :anything(wind) => return wind
  }

  from = F64(prevailing + Int(veer)).to_radians()
  Wind { east: nearest(-speed * from.sin()), north: nearest(-speed * from.cos()) }
}

// What staff say after a spell. A bearing that's drawn at random is seldom one of the airfield's.
type Order = nothing | use_listed(u8) | use_heading(Bearing) | use_none

fn Order.give(self, edit airfield: Airfield, edit plain: PlainAirfield) {
  heading = match self {
    :nothing => return
    :use_listed(pick) => plain.headings[pick % plain.headings.size]
    :use_heading(bearing) => bearing
    :use_none => {
      airfield.use_no_runway()
      plain.in_use = none
      return
    }
  }

  if plain.headings.first_where(listed => listed % 360 == heading % 360) is some(listed) {
    airfield.use_runway(heading)
    plain.in_use = listed
  } else {
    expect airfield.use_runway(heading) fails UnknownRunway { .. }
  }
}

type Limit = Int where 0 <= it <= 40

test "briefings agree with a plain version, and exactly with each runway's summary" (
  headings: Runways,
  mark: Bearing,
  prevailing: Bearing,
  spells: [(BreezeSpell, Order, Limit, Limit); 12],
) {
  set_time_limit(120s)
  summaries = headings.map(heading => Summary.new(on_the_compass(heading - mark)))
  var airfield = Airfield.new(headings, mark), plain = PlainAirfield { headings, mark, summaries }
  for (spell, order, crosswind, tailwind) in spells {
    rounds: Int = match spell.length {
      :flurry(few) => few
      :lasting(many) => many
    }

    for wind in with_losses(spell.air.wind(prevailing), rounds, spell.lose_every) {
      airfield.record(wind)
      plain.record(wind)
    }

    order.give(edit airfield, edit plain)
    limits = Limits { crosswind, tailwind }
    _ = plain.summaries[0].report() catch reason {
      expect (airfield.briefing(limits).words() catch e { e.name }) == reason.name
      continue
    }

    plain.check(airfield.briefing(limits), limits)
  }
}

// In millimeters a second. No wind with two such parts reaches half a knot.
type Stir = Int where -182 <= it <= 182

test "air that never stirs to half a knot closes no runway to any aircraft" (
  headings: Runways,
  mark: Bearing,
  stirs: [(Stir, Stir); 6],
  limits: Limits,
) {
  var airfield = Airfield.new(headings, mark)
  for (east, north) in stirs {
    for _ in 0..40 { airfield.record(Wind { east, north }) }
  }

  given = airfield.briefing(each(limits, Limits { crosswind: 0, tailwind: 0 }))
  expect given.words() == "calm" and given.advised == headings[0]
  expect given.runways.all(runway => runway.is_within_limits)
}

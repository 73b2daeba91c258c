// Directions in tens of degrees, and the shortest arc that holds some of them.

must not panic

import ./compass { Bearing }

// North is 360.
pub type Tens = Int where 10 <= it <= 360, it % 10 == 0

// The nearest ten, with 5 going up.
pub fn in_tens(bearing: Bearing) -> Tens {
  claim -4 <= result - bearing <= 5 or (bearing <= 4 and result == 360)

  if bearing < 5 { 360 } else { (bearing + 5) / 10 * 10 }
}

// It runs clockwise. If both ends are the same, it's that one direction.
pub data Arc { from: Tens, to: Tens }

pub fn Arc.width(self) -> Int {
  if @from <= @to { @to - @from } else { @to + 360 - @from }
}

// A set of directions, with a bit for each.
pub type Directions { bits: u64 }

pub const no_directions = Directions { bits: 0 }

pub fn only(direction: Tens) -> Directions { Directions { bits: u64(1) << (direction / 10) } }

pub fn Directions.has(self, direction: Tens) -> Bool { (@bits & only(direction).bits) != 0 }

pub fn Directions.union(self, other: Directions) -> Directions {
  Directions { bits: @bits | other.bits }
}

pub spec fn Arc.holds(self, direction: Tens) -> Bool {
  if @from <= @to { @from <= direction <= @to } else { @from <= direction or direction <= @to }
}

spec fn Arc.holds_all(self, directions: Directions) -> Bool {
  every direction: Tens {
    if directions.has(direction) { @holds(direction) }
  }
}

// The shortest arc that holds them all. Of equal arcs, it's the one with the lowest start.
pub fn Directions.range(self) -> Arc? {
  claim if result is some(arc) {
    arc.holds_all(self) and @has(arc.from) and @has(arc.to)
  } else {
    every direction: Tens { not @has(direction) }
  }

  var shortest: Arc? = none
  for ten in 1..37 {
    invariant if shortest is some(best) {
      best.holds_all(self) and @has(best.from) and @has(best.to)
    } else {
      every direction: Tens {
        if direction < 10 * ten { not @has(direction) }
      }
    }

    if not @has(10 * ten) { continue }
    arc = @arc_from(10 * ten)
    if shortest is some(best) and best.width() <= arc.width() { continue }
    shortest = arc
  }

  shortest
}

// The arc from a direction to the one in the set that's furthest clockwise of it.
fn Directions.arc_from(self, from: Tens) -> Arc {
  claim result.from == from and result.holds_all(self) and (result.to == from or @has(result.to))

  var widest = Arc { from, to: from }
  for ten in 1..37 {
    invariant widest.from == from and (widest.to == from or @has(widest.to))
    invariant every direction: Tens {
      if direction < 10 * ten and @has(direction) { widest.holds(direction) }
    }

    arc = Arc { from, to: 10 * ten }
    if @has(arc.to) and arc.width() > widest.width() { widest = arc }
  }

  widest
}

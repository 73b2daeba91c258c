test in_tens {
  0   => 360
  4   => 360
  5   => 10
  284 => 280
  285 => 290
  354 => 350
  355 => 360
  360 => 360
}

fn range_of(directions: [Int]) -> (Int, Int)? {
  var set = no_directions
  for direction in directions { set = set.union(only(direction)) }
  arc = try set.range()
  (arc.from, arc.to)
}

test "a range is the shortest arc, even across north" {
  expect range_of([]) is none
  expect range_of([290]) == (290, 290)
  expect range_of([310, 240, 270]) == (240, 310)
  expect range_of([40, 340, 360]) == (340, 40)
  expect range_of([10, 360]) == (360, 10)
  expect Arc { from: 340, to: 40 }.width() == 60 and Arc { from: 290, to: 290 }.width() == 0
}

test "of equal arcs the lowest start wins, and north is the highest" {
  expect range_of([270, 90]) == (90, 270)
  expect range_of([360, 180]) == (180, 360)
  expect range_of([120, 240, 360]) == (120, 360)
  expect range_of(List.filled_by(36, ten => 10 * ten + 10)) == (10, 360)
}

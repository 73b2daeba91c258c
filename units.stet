// The driver works in millimeters a second, and pilots in knots. A knot is 1,852 meters an hour.

must not panic

pub type Knots = Int where 0 <= it

// The nearest knot.
pub fn knots(speed: Int) -> Int {
  claim 2 * (result * 1_852_000 - speed * 3_600).abs() <= 1_852_000

  Int((i128(speed) * 3_600 + speed.sign() * 926_000) / 1_852_000)
}

// Neither side is rounded, but a speed that rounds to 0 kt is over no limit. Otherwise the noise in
// a calm would be over a limit of 0.
pub fn is_over(speed: Int, limit: Knots) -> Bool {
  i128(speed) * 3_600 > i128(limit) * 1_852_000 and knots(speed) > 0
}

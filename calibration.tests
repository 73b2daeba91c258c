import ./head { Echo, Head }
import ./simulator { SimulatedHead }

with Head = SimulatedHead { celsius: 10.0 }

fn is_near_the_truth(calibration: Calibration, tolerance_ns: F64) -> Bool {
  3.all_below(path => {
    [out, back] = Head.paths[path].delays_ns
    (F64(calibration.paths[path].out) - out).abs() <= tolerance_ns
      and (F64(calibration.paths[path].back) - back).abs() <= tolerance_ns
  })
}

test "still air gives each delay, at any temperature" (temperature: Temperature) {
  Head.celsius = F64(temperature) / 10.0
  expect is_near_the_truth(calibrate(temperature), 3.0)
}

test "noise is averaged out" {
  Head.jitter_ns = 100.0
  expect is_near_the_truth(calibrate(100), 50.0)
}

test "a blocked path is named" {
  Head.paths[2].water = 100.0
  expect calibrate(100) fails CalibrationError { path: 2, fault: :not_heard }
}

test "a draft is refused, from any side" {
  Head.blow(F64(each(0..36) * 10), 1.0)
  expect calibrate(100) fails CalibrationError { fault: :not_still, .. }
}

test "a path's timings may span 2 µs, and no more" {
  Head.paths[0].delays_ns = each([9_000.0, 10_995.0], [10_995.0, 9_000.0])
  expect is_near_the_truth(calibrate(100), 3.0)
  Head.paths[1].delays_ns = each([9_000.0, 11_005.0], [11_005.0, 9_000.0])
  expect calibrate(100) fails CalibrationError { path: 1, fault: :not_still }
}

test "any delay of up to 20 µs is measured, at any temperature" (temperature: Temperature) {
  Head.celsius = F64(temperature) / 10.0
  Head.paths[each(0..3)].delays_ns = [each(5.0, 19_995.0); 2]
  expect is_near_the_truth(calibrate(temperature), 3.0)
}

test "a skipped wave isn't taken for a delay" {
  Head.paths[1].forced_skips = each([u8(1), 0], [u8(0), 1], [u8(1), 1])
  expect calibrate(100) fails CalibrationError { path: 1, fault: :implausible_delay }
}

test "a skipped wave is refused beside the shortest delay, even with the thermometer 1 °C off" (
  temperature: Temperature,
) {
  Head.celsius = F64(temperature) / 10.0 + each(-1.0, 0.0, 1.0)
  path = each(0..3)
  Head.paths[path].delays_ns = [0.0, 0.0]
  Head.paths[path].forced_skips = [1, 1]
  expect calibrate(temperature) fails error
    and error == CalibrationError { path, fault: :implausible_delay }
}

test "one skipped wave among the first path's 32 pairs is refused" {
  late = each(0..64)
  for pulse in 0..=(late | 1) {
    arrival = u32(595_000 + if pulse == late { 25_000 } else { 0 })
    Head.fire.answer_next(Echo { arrival, strength: 200 })
  }

  expect calibrate(100) fails CalibrationError { path: 0, fault: :implausible_delay }
}

test "a puff during any one pulse is refused" {
  stray = each(0..64)
  puff = each(-2_001, 2_001)
  for pulse in 0..64 {
    arrival = u32(603_000 + if pulse == stray { puff } else { 0 })
    Head.fire.answer_next(Echo { arrival, strength: 200 })
  }

  expect calibrate(100) fails CalibrationError { path: 0, fault: :not_still }
}

test "a temperature that's far off is refused" {
  expect calibrate(each(-100, 300)) fails CalibrationError { fault: :implausible_delay, .. }
}

test "an error says what to do" {
  error = CalibrationError { path: 1, fault: :not_still }
  expect "{error}"
    == "can't calibrate path 1: the air isn't still, or the path's two delays differ by over 2 µs, "
      + "so cover the head, and have it serviced if it's already covered"
}

test "a head with unequal delays is told of them, in air that's still" {
  Head.paths[2].delays_ns = [7_000.0, 10_000.0]
  expect calibrate(100) fails error and "{error}".contains("two delays differ by over 2 µs")
}

test "each direction loses its own delay, and an impossible time is garbled" {
  delays = Delays { out: 9_000, back: 11_000 }
  expect remove_delays(delays, :both(609_000, 591_000))
    == :timed(Transit { out: 600_000, back: 580_000 })
  expect remove_delays(delays, :both(each(u32(0), 448_999, 909_001, 0xffff_ffff), 600_000))
    == :garbled
}

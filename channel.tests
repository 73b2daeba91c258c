import ./simulator { SimulatedHead }

with Head = SimulatedHead { celsius: 0.0 }

const on_time = Heard.both(612_882, 613_582)

test "the gain settles just below overload, and then one pair is enough" {
  var channel = Channel.new()
  expect channel.listen(0) == on_time
  expect channel.gain == 8
  fired = Head.fire.calls.size
  expect channel.listen(0) == on_time
  expect Head.fire.calls.size == fired + 2
}

test "a path is back in the round that it clears" {
  var channel = Channel.new()
  _ = channel.listen(0)
  Head.paths[0].water = 100.0
  expect channel.listen(0) == :silent
  expect channel.gain == max_gain
  Head.paths[0].water = 0.0
  expect channel.listen(0) == on_time
}

test "a pair is silent if either pulse is lost" {
  var channel = Channel { ..Channel.new(), gain: 8 }
  lost = each(0..2)
  for pulse in 0..2 {
    Head.fire.answer_next(Echo {
      arrival: if pulse == lost { none } else { 600_000 },
      strength: 200,
    })
  }

  expect channel.listen(0) == :silent
}

test "a pair that overloads the lowest gain isn't timed" {
  var channel = Channel { ..Channel.new(), gain: 0 }
  Head.fire.answer_next(Echo { arrival: 600_000, strength: 255 })
  Head.fire.answer_next(Echo { arrival: 600_000, strength: 200 })
  expect channel.listen(0) == :overloaded
}

test "one bad round raises the gain, and doesn't heat" {
  var channel = Channel { ..Channel.new(), gain: 5 }
  channel.adapt(0, false)
  expect channel.gain == 6 and not Head.paths[0].is_heated
}

test "the heater comes on after 2 seconds of trouble, and goes off 30 seconds after a long spell" {
  var channel = Channel.new()
  for round in 1..=100 {
    channel.adapt(1, false)
    expect Head.paths[1].is_heated == (round >= 8)
  }

  for round in 1..=130 {
    channel.adapt(1, true)
    expect Head.paths[1].is_heated == (round < 120)
  }
}

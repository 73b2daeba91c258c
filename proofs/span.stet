// Lemmas about the totals of the last 3 seconds.

part of span

// The code adds its samples up as they lie in the ring, and the claims add rounds oldest first.
proof fn order_changes_no_total(recent: Recent, runway: Heading) {
  spec rounds = recent.rounds()

  claim recent.readings() == rounds.count(round => round is not none)
  claim recent.samples.sum(sample => runway.crosswind(sample.wind))
    == rounds.sum(round => if round is some(wind) { runway.crosswind(wind) } else { 0 })
  claim recent.samples.sum(sample => -runway.headwind(sample.wind))
    == rounds.sum(round => if round is some(wind) { -runway.headwind(wind) } else { 0 })

  spec newer = recent.samples[..recent.oldest]
  spec older = recent.samples[recent.oldest..]
  gaps_add_nothing(older + newer, runway)

  // A total is the same whichever part of the ring comes first.
  sum_join(older, newer, sample => runway.crosswind(sample.wind))
  sum_join(newer, older, sample => runway.crosswind(sample.wind))
  sum_join(older, newer, sample => -runway.headwind(sample.wind))
  sum_join(newer, older, sample => -runway.headwind(sample.wind))
}

proof fn gaps_add_nothing(samples: [Sample], runway: Heading) {
  spec rounds = samples.map(sample => sample.round())

  claim samples.sum(sample => runway.crosswind(sample.wind))
    == rounds.sum(round => if round is some(wind) { runway.crosswind(wind) } else { 0 })
  claim samples.sum(sample => -runway.headwind(sample.wind))
    == rounds.sum(round => if round is some(wind) { -runway.headwind(wind) } else { 0 })

  if samples.size > 0 { gaps_add_nothing(samples[..samples.size - 1], runway) }
}

// A total is within any bounds on its winds, times the number of them.
proof fn speeds_add_up(samples: [Sample]) {
  spec total = samples.sum(sample => sample.speed)
  spec readings = samples.sum(sample => sample.readings)

  claim every limit: Speed {
    if every sample in samples { sample.speed <= limit } { total <= limit * readings }
  }

  claim every least: Speed {
    if every sample in samples { sample.readings == 0 or sample.speed >= least } {
      total >= least * readings
    }
  }

  if samples.size > 0 { speeds_add_up(samples[..samples.size - 1]) }
}

proof fn tailwinds_add_up(samples: [Sample], runway: Heading) {
  spec total = samples.sum(sample => -runway.headwind(sample.wind))
  spec readings = samples.sum(sample => sample.readings)

  claim total <= 500_000 * readings
  claim every most: Speed {
    if every sample in samples { -runway.headwind(sample.wind) <= most } {
      total <= most * readings
    }
  }

  if samples.size > 0 { tailwinds_add_up(samples[..samples.size - 1], runway) }
}

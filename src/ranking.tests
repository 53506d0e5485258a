import ./harmonics { Phase }
import ./inventory { Rating }
import ./phasor { Sinusoid, MeasuredAmps }

// A rack whose whole load is on L1, and so returns through the neutral.
fn single_phase(name: Str, amps: MeasuredAmps, rating: Rating) -> Finding {
  idle = Phase { fundamental: Sinusoid { amps: 0, angle: 0.0 } }
  reading = card.Reading {
    l1: Phase { fundamental: Sinusoid { amps, angle: 37.0 } },
    l2: idle,
    l3: idle,
  }

  assess(Polled { rack: Rack { name, rating }, answer: :reading(reading) })
}

fn unanswered(name: Str) -> Finding {
  assess(Polled { rack: Rack { name, rating: 32 }, answer: :failed("timed out") })
}

test "a rack is over only when it exceeds its rating" {
  at_rating = single_phase("A", 32, 32)
  expect at_rating.status() == :ok and at_rating.load() == 1000

  just_over = single_phase("A", 32.01, 32)
  expect just_over.status() == :over and just_over.load() == 1001
}

test "a rack is incomplete if any phase is missing, however large the others are" {
  phase = Phase { fundamental: Sinusoid { amps: 500, angle: 0.0 } }
  whole = card.Reading { l1: phase, l2: phase, l3: phase }
  reading = each(
    card.Reading { ..whole, l1: none },
    card.Reading { ..whole, l2: none },
    card.Reading { ..whole, l3: none },
  )
  finding = assess(Polled { rack: Rack { name: "A", rating: 32 }, answer: :reading(reading) })
  expect finding.status() == :incomplete and finding.neutral is none and finding.load() is none
}

test "racks are ranked by their share of the rating, and ties keep the inventory's order" {
  findings = [
    unanswered("silent"),
    single_phase("idle", 0, 32),
    single_phase("tie B", 50, 100),
    single_phase("tie A", 8, 16),
    single_phase("thin wire", 17, 16),
  ]
  expect rank(findings).map(finding => finding.rack.name)
    == ["thin wire", "tie B", "tie A", "idle", "silent"]
}

test "the extremes of current and rating fit" {
  expect single_phase("A", 1_000_000, 0.01).load() == 100_000_000_000
  expect single_phase("A", 0.01, 1_000_000).load() == 1
}

import ./harmonics { Harmonics, Phase }
import ./inventory { Rating }
import ./phasor { Sinusoid, MeasuredAmps }

// A rack whose whole load is on L1, and so returns through the neutral.
fn single_phase(
  name: Str,
  amps: MeasuredAmps,
  rating: Rating,
  harmonics: Harmonics = :not_given,
) -> Finding {
  idle = Phase { fundamental: Sinusoid { amps: 0, angle: 0.0 } }
  reading = Reading {
    l1: Phase { fundamental: Sinusoid { amps, angle: 37.0 }, harmonics },
    l2: idle,
    l3: idle,
  }

  assess(Polled { rack: Rack { name, rating }, answer: :reading(reading) }, 0)
}

fn unanswered(name: Str) -> Finding {
  assess(Polled { rack: Rack { name, rating: 32 }, answer: :failed("timed out") }, 0)
}

test "a rack is over only when it exceeds its rating" {
  at_rating = single_phase("A", 32, 32)
  expect at_rating.status() == :ok and at_rating.load() == 1000

  just_over = single_phase("A", 32.01, 32)
  expect just_over.status() == :over and just_over.load() == 1001
}

test "a rack is incomplete if any phase is missing, however large the others are" {
  phase = Phase { fundamental: Sinusoid { amps: 500, angle: 0.0 } }
  whole = Reading { l1: phase, l2: phase, l3: phase }
  reading = each(
    Reading { ..whole, l1: none },
    Reading { ..whole, l2: none },
    Reading { ..whole, l3: none },
  )
  finding = assess(Polled { rack: Rack { name: "A", rating: 32 }, answer: :reading(reading) }, 0)
  expect finding.status() == :incomplete and finding.neutral is none and finding.load() is none
}

test "racks are ranked by their share of the rating, and ties keep the inventory's order" {
  findings = [
    unanswered("silent"),
    single_phase("idle", 0, 32),
    single_phase("tie B", 50, 100),
    single_phase("tie A", 8, 16),
    single_phase("thin wire", 17, 16),
  ]
  expect rank(findings).map(finding => finding.rack.name)
    == ["thin wire", "tie B", "tie A", "idle", "silent"]
}

test "a rack is suspect only when its worst exceeds its rating, or isn't known" {
  // The worst of 24 A with a THD of 75% is 30 A.
  expect single_phase("A", 24, 30, :thd(75)).status() == :ok
  expect single_phase("A", 24, 29.99, :thd(75)).status() == :suspect
  expect single_phase("A", 24, 24, :thd(75)).load() == 1000
  expect single_phase("A", 0, 30, :unreadable).status() == :suspect
}

test "a rack whose fundamental is over is over, whatever its harmonics are" {
  expect single_phase("A", 30.01, 30, each(:unreadable, :thd(75))).status() == :over
}

test "suspects come between over and ok, by their worst's share, with the unknown first" {
  findings = [
    unanswered("silent"),
    single_phase("ok, nearly suspect", 24, 30, :thd(75)),
    single_phase("ok, full", 29, 30),
    single_phase("worst 125%", 24, 24, :thd(75)),
    single_phase("worst 260%", 5, 5, :thd(240)),
    single_phase("worst 150%", 30, 52, :thd(240)),
    single_phase("unknown", 0, 30, :unreadable),
    single_phase("just over", 31, 30, :unreadable),
    single_phase("far over", 60, 30),
  ]
  expect rank(findings).map(finding => finding.rack.name) == [
    "far over", "just over", "unknown", "worst 260%", "worst 150%", "worst 125%", "ok, full",
    "ok, nearly suspect", "silent",
  ]
}

test "suspects that tie keep the inventory's order, whatever their loads are" {
  // The first two both round up to 125.0%.
  tied: List<Finding> = each(
    [single_phase("A", 50, 104.05, :thd(240)), single_phase("B", 80, 80, :thd(75))],
    [single_phase("A", 1, 30, :unreadable), single_phase("B", 29, 30, :unreadable)],
  )
  findings = each(tied, tied.reversed())
  expect findings.all(finding => finding.status() is :suspect) and rank(findings) == findings
}

test "the extremes of current and rating fit" {
  expect single_phase("A", 1_000_000, 0.01).load() == 100_000_000_000
  expect single_phase("A", 0.01, 1_000_000).load() == 1
}

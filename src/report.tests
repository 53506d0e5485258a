import ./card { Answer }
import ./harmonics { Harmonics }
import ./inventory { Rack, RackName }
import ./phasor { MeasuredAmps, Sinusoid }
import ./round { Polled }

fn finding_for(name: Str, answer: Answer) -> Finding {
  ranking.assess(Polled { rack: Rack { name, rating: 20 }, answer }, 0)
}

fn amps_on(l1: MeasuredAmps, l2: MeasuredAmps, l3: MeasuredAmps) -> Reading {
  Reading {
    l1: Phase { fundamental: Sinusoid { amps: l1, angle: 0.0 } },
    l2: Phase { fundamental: Sinusoid { amps: l2, angle: 240.0 } },
    l3: Phase { fundamental: Sinusoid { amps: l3, angle: 120.0 } },
  }
}

test "the table marks racks that are over, and says what an incomplete one lacks" {
  findings = [
    finding_for("A1", :reading(amps_on(5.0, 30.0, 5.0))),
    finding_for("A2", :reading(amps_on(10.0, 10.0, 10.0))),
    finding_for("B1", :reading(Reading { ..amps_on(40.0, 1.0, 1.0), l2: none })),
    finding_for("B2", :failed("it timed out")),
  ]
  expect render(findings) == """
    RANK  RACK  STATUS        LOAD  RATING  NEUTRAL  WORST  FUNDAMENTAL         L1           L2           L3
       1  A1    OVER        125.0%   20.00    25.00  25.00  25.00@240.0   5.00@0.0  30.00@240.0   5.00@120.0  0.0% THD assumed
       2  A2    ok            0.0%   20.00     0.00   0.00     0.00@0.0  10.00@0.0  10.00@240.0  10.00@120.0  0.0% THD assumed
       -  B1    INCOMPLETE       -   20.00        -      -            -  40.00@0.0      missing   1.00@120.0
       -  B2    INCOMPLETE       -   20.00        -      -            -          -            -            -  it timed out

    4 racks: 1 over, 0 suspect, 1 ok, 2 incomplete.
    Currents are RMS amps, and angles are the fundamental's. WORST is the most that NEUTRAL could be.

    """
}

// 20 A on each phase.
fn balanced(l1: Harmonics, l2: Harmonics, l3: Harmonics) -> Reading {
  Reading {
    l1: Phase { fundamental: Sinusoid { amps: 20, angle: 0.0 }, harmonics: l1 },
    l2: Phase { fundamental: Sinusoid { amps: 20, angle: 240.0 }, harmonics: l2 },
    l3: Phase { fundamental: Sinusoid { amps: 20, angle: 120.0 }, harmonics: l3 },
  }
}

const third = Harmonics.listed(Map.of_pairs([(3, Sinusoid { amps: 12, angle: 0.0 })]), none)
const short = Harmonics.listed(Map(), 60)

// The cells of a rack's row, from STATUS on.
fn cells_for(reading: Reading) -> Text {
  row(1, finding_for("A1", :reading(reading)))[2..].join(" | ")
}

test "listed harmonics count in NEUTRAL, in LOAD and in each phase, but not in FUNDAMENTAL" {
  expect cells_for(balanced(third, third, third))
    == "OVER | 180.0% | 20.00 | 36.00 | 36.00 | 0.00@0.0 | 23.33@0.0 | 23.33@240.0 | 23.33@120.0"
}

test "an incomplete rack has no neutral values, and its phases still count their harmonics" {
  expect cells_for(Reading { ..balanced(each(:thd(60), short), third, :unreadable), l2: none })
    == "INCOMPLETE | - | 20.00 | - | - | - | 23.33@0.0 | missing | 20.00@120.0"
}

test "a complete row ends with the least that's known of any phase's harmonics" {
  (least, others, words): (Harmonics, List<Harmonics>, Str) = each(
    (:unreadable, [:unreadable, :not_given, :thd(60), short, third], "harmonics can't be read"),
    (:not_given, [:not_given, :thd(60), short, third], "0.0% THD assumed"),
    (:thd(0), [:thd(60), short, third], "THD only"),
    (short, [short, third], "THD exceeds its list"),
  )
  var given: List<Harmonics> = [each(others), each(others)]
  given.insert(each(0..3), least)
  expect row(1, finding_for("A1", :reading(balanced(given[0], given[1], given[2]))))[11..]
    == [words]
}

test "the assumed THD that's shown is the rack's own, if it has one" {
  rack = Rack { name: "A1", rating: 20, assumed_thd: 12.5 }
  finding = ranking.assess(Polled { rack, answer: :reading(amps_on(1, 1, 1)) }, 50)
  expect row(1, finding).last() == "12.5% THD assumed"
}

test "an angle is never shown as a full turn" {
  expect current(1, 359.94) == "1.00@359.9"
  expect current(1, 359.96) == "1.00@0.0"
}

test "a rack's name can't add a line to the table" {
  expect render([finding_for("A1\n   1  A2  ok", :failed("no"))]).lines().size == 5
}

test "each rack has one line, whatever its name and its answer" (racks: List<(RackName, Answer)>) {
  findings = racks.map(((name, answer)) => finding_for(name, answer))
  lines = render(findings).lines()
  expect lines.size == findings.size + 4
  for i, finding in findings { expect lines[1 + i].contains(label(finding.status())) }
}

import math { tau }
import ./phasor { Degrees, MeasuredAmps }

fn one_order(order: Order, amps: MeasuredAmps, angle: Degrees, thd: Thd? = none) -> Harmonics {
  :listed(Map.of_pairs([(order, Sinusoid { amps, angle })]), thd)
}

fn loaded(amps: MeasuredAmps, harmonics: Harmonics, angle: Degrees = 0.0) -> Phase {
  Phase { fundamental: Sinusoid { amps, angle }, harmonics }
}

// NEUTRAL and WORST, for 20 A on each phase at 0°, 240° and 120°.
fn balanced(l1: Harmonics, l2: Harmonics, l3: Harmonics, assumed: Thd = 0) -> (Amps, Amps?) {
  current = neutral(loaded(20, l1), loaded(20, l2, 240.0), loaded(20, l3, 120.0), assumed)
  expect current.fundamental.amps == 0
  (current.amps, current.worst)
}

test "third harmonics add up in the neutral of a balanced rack" {
  third = one_order(3, 12, 0.0)
  expect balanced(third, third, third) == (36, 36)
  expect loaded(20, third).rms_amps(0) == 23.33
}

test "fifth harmonics that are a third of a turn apart cancel" {
  expect balanced(one_order(5, 12, 0.0), one_order(5, 12, 120.0), one_order(5, 12, 240.0)) == (0, 0)
}

test "different orders don't cancel" {
  expect balanced(one_order(2, 3, 0.0), one_order(63, 4, 180.0), :listed(Map(), none)) == (5, 5)
}

test "a THD only bounds the neutral" {
  expect balanced(:thd(60), :thd(60), :thd(60)) == (0, 36)
  expect loaded(20, :thd(60)).rms_amps(0) == 23.33
}

test "a THD is assumed just for the phases that give nothing" {
  expect balanced(:not_given, :not_given, :not_given, assumed: 50) == (0, 30)
  expect balanced(:listed(Map(), none), :thd(0), :not_given, assumed: 50) == (0, 10)
  expect loaded(20, :not_given).rms_amps(50) == 22.37
}

test "two lists aren't enough to cancel anything" {
  expect balanced(one_order(3, 12, 0.0), one_order(3, 12, 180.0), :not_given) == (0, 24)
}

test "one short list is enough for nothing to cancel in the worst, but the neutral keeps its lists" {
  // A THD of 60% is 12 A.
  opposite = one_order(3, 12, 180.0, thd: 10)
  expect balanced(one_order(3, 11.8, 0.0, thd: 60), opposite, :listed(Map(), none)) == (0.2, 0.2)
  expect balanced(one_order(3, 11.79, 0.0, thd: 60), opposite, :listed(Map(), none)) == (0.21, 24)
}

test "a short list's THD counts beside phases that have no list too" {
  expect balanced(:listed(Map(), 60), :thd(10), :not_given, assumed: 5) == (0, 15)
  expect balanced(:listed(Map(), 60), :thd(10), :unreadable) == (0, none)
}

test "unreadable harmonics on any phase leave the worst unknown, and nothing is assumed for them" {
  var given = List.filled(3, each(one_order(3, 12, 0.0), :thd(60), :not_given))
  given[each(0..3)] = :unreadable
  expect balanced(given[0], given[1], given[2], assumed: 50) == (0, none)
  expect loaded(20, :unreadable).rms_amps(50) == 20
}

test "each harmonic current is rounded up before it's used" {
  // 0.1% of 0.01 A becomes 0.01 A.
  faint = loaded(0.01, :thd(0.1))
  expect faint.rms_amps(0) == 0.02 and neutral(faint, faint, faint, 0).worst == 0.05

  // The RSS of 1 A and 1 A becomes 1.42 A.
  one_amp = Sinusoid { amps: 1, angle: 0.0 }
  two_orders = Harmonics.listed(Map.of_pairs([(3, one_amp), (5, one_amp)]), none)
  expect balanced(two_orders, two_orders, :not_given) == (0, 2.84)
}

test "an order's sum is rounded to the nearest, and the sums aren't rounded again before the RSS" {
  expect balanced(one_order(3, 1, 0.0), one_order(3, 1, 90.0), :listed(Map(), none)) == (1.41, 1.41)

  // Taking 1.42 A for the two orders, and then adding the fundamental, would give 1.43 A.
  idle = loaded(0, :listed(Map(), none))
  expect neutral(loaded(0.01, one_order(3, 1, 0.0)), loaded(0, one_order(5, 1, 0.0)), idle, 0).amps
    == 1.42
}

test "two roundings up can add almost 0.02 A to a phase" {
  spectrum: Spectrum = Map.of_pairs([
    (2, Sinusoid { amps: 0.01, angle: 0.0 }),
    (4, Sinusoid { amps: 428_372.26, angle: 229.3 }),
  ])
  expect loaded(0.01, :listed(spectrum, none)).rms_amps(0) == 428_372.28
}

test "the largest currents fit" {
  largest = Sinusoid { amps: 1_000_000, angle: 0.0 }
  full = loaded(1_000_000, :listed(Map.of_pairs(List.filled_by(62, i => (2 + i, largest))), none))
  expect full.rms_amps(0) == 7_937_253.94
  expect neutral(full, full, full, 0).amps == 23_811_761.80
  expect neutral(full, full, loaded(1_000_000, :not_given), 500).worst == 20_963_782.06
}

// ## Drawn racks

// Few orders are drawn, so that the phases often share one.
type LowOrder = Int where 2 <= it <= 5
data DrawnPhase { fundamental: Sinusoid, listed: List<(LowOrder, Sinusoid)>, thd: Thd }

// The phase of a card that sends its list, its THD or both.
fn DrawnPhase.phase(self, has_list: Bool = true, has_thd: Bool = false) -> Phase {
  if not has_list {
    return Phase { fundamental: @fundamental, harmonics: :thd(@thd) }
  }

  var spectrum = Spectrum()
  for (order, harmonic) in @listed { spectrum[order] = harmonic }
  thd = if has_thd { some(@thd) } else { none }
  Phase { fundamental: @fundamental, harmonics: :listed(spectrum, thd) }
}

fn Sinusoid.within_40_amps(self) -> Sinusoid {
  Sinusoid { ..self, amps: Amps.units(@amps.units % 4001) }
}

// Among a real rack's currents, a list and a THD are far more often near each other.
fn DrawnPhase.within_40_amps(self) -> DrawnPhase {
  listed = @listed.map(((order, harmonic)) => (order, harmonic.within_40_amps()))
  DrawnPhase { ..self, fundamental: @fundamental.within_40_amps(), listed }
}

data Figures { neutral: Amps, worst: Amps, phases: List<Amps> }

fn figures(drawn: [DrawnPhase], has_list: Bool, has_thd: Bool) -> Figures {
  phases = drawn.map(each_phase => each_phase.phase(has_list, has_thd))
  current = neutral(phases[0], phases[1], phases[2], 0)
  worst = current.worst else panic("the harmonics are readable")
  Figures { neutral: current.amps, worst, phases: phases.map(phase => phase.rms_amps(0)) }
}

// The current at one point of the mains cycle, scaled so that its RMS value is in amps.
fn Phase.instant(self, radians: F64) -> F64 {
  var waves: List<(Int, Sinusoid)> = [(1, @fundamental)]
  if @harmonics is :listed(spectrum, _) {
    for order, harmonic in spectrum { waves.push((order, harmonic)) }
  }

  var total = 0.0
  for (order, wave) in waves {
    total += F64(wave.amps.units) / 100.0 * (F64(order) * radians + wave.angle.to_radians()).cos()
  }

  total * (2.0).sqrt()
}

// What a meter on a wire that carries these phases would read. It uses no phasors.
fn metered(phases: [Phase]) -> F64 {
  var square = 0.0
  for sample in 0..16 {
    var amps = 0.0
    for phase in phases { amps += phase.instant(tau * F64(sample) / 16.0) }
    square += amps * amps / 16.0
  }

  square.sqrt()
}

test "listed harmonics give what a meter would read" (drawn: [DrawnPhase; 3]) {
  phases = drawn.map(each_phase => each_phase.phase())

  // Five sums are each within half a hundredth, and the RSS is rounded up.
  slack = 0.005 * (5.0).sqrt() + 1e-6
  excess = F64(neutral(phases[0], phases[1], phases[2], 0).amps.units) / 100.0 - metered(phases)
  expect -slack <= excess <= slack + 0.01

  // A phase is rounded up twice. Here too, 1e-6 is for the meter's own floats.
  phase_excess = F64(phases[0].rms_amps(0).units) / 100.0 - metered(phases[..1])
  expect -1e-6 <= phase_excess <= 0.02 + 1e-6
}

test "a card that gives a THD for a list never makes the worst look better" (
  drawn: [DrawnPhase; 3],
) {
  var phases = drawn.map(each_phase => each_phase.phase())
  actual = neutral(phases[0], phases[1], phases[2], 0).amps

  // One phase gives the lowest THD that covers its list, if there is one.
  edit hidden = phases[each(0..3)]
  harmonic_amps = hidden.harmonic_amps(0) else panic("a list is readable")
  if harmonic_amps > hidden.fundamental.amps * 5 { return }
  tenths = (harmonic_amps.units * 1000).ceil_div(max(hidden.fundamental.amps.units, 1))
  thd: Thd = Percent.units(tenths)
  hidden.harmonics = each(:thd(thd), :not_given)
  expect neutral(phases[0], phases[1], phases[2], thd).worst is some(worst) and worst >= actual
}

test "neither a list nor a THD hides the current that the other shows" (large: [DrawnPhase; 3]) {
  drawn = each(large.map(phase => phase.within_40_amps()), copy large[..])
  both = figures(drawn, has_list: true, has_thd: true)
  lists = figures(drawn, has_list: true, has_thd: false)
  thds = figures(drawn, has_list: false, has_thd: true)
  expect both.neutral == lists.neutral and both.worst >= lists.worst

  for i, amps in both.phases {
    expect amps >= lists.phases[i] and amps + 0.2 >= thds.phases[i]

    // This list leaves current out, so nothing is known to cancel. The other two may be 0.20 A low.
    if thds.phases[i] > lists.phases[i] + 0.2 { expect both.worst + 0.4 >= thds.worst }
  }
}

test "the neutral lies between its fundamental and the sum of the phases" (
  l1: Phase,
  l2: Phase,
  l3: Phase,
  assumed: Thd,
) {
  current = neutral(l1, l2, l3, assumed)
  total = l1.rms_amps(assumed) + l2.rms_amps(assumed) + l3.rms_amps(assumed)
  expect current.fundamental.amps <= current.amps <= (current.worst else current.amps) <= total
}

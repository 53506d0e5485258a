// A phase's harmonics, and what they add to the neutral.
import ./phasor { Amps, MeasuredAmps, Sinusoid, Sum, SumAmps }
import ./rss { RmsAmps }

pub type Percent = Decimal(1)

// Total harmonic distortion: the harmonic current as a share of the fundamental.
pub type Thd = Percent where 0 <= it <= 500

const lowest_order = 2
const highest_order = 63
const order_count = highest_order - lowest_order + 1
pub type Order = Int where lowest_order <= it <= highest_order

// An order that's left out is 0 A.
pub type Spectrum = Map<Order, Sinusoid>

// What a card says of a phase's harmonics.
pub type Harmonics = listed(Spectrum) | thd(Thd) | unreadable | not_given

pub data Phase { fundamental: Sinusoid, harmonics: Harmonics = :not_given }

// `amps` is the current that's known to flow, and `worst` is the most that it could be. That's none
// if a phase's harmonics are unreadable.
pub data Neutral { fundamental: Sum, amps: RmsAmps, worst: RmsAmps? }

// Rounded up.
fn share_of(amps: MeasuredAmps, thd: Thd) -> Amps {
  Amps.units((amps.units * thd.units).ceil_div(1000))
}

// Position 0 is the lowest order.
fn harmonic(spectrum: Spectrum, position: Int) -> Sinusoid {
  spectrum.get(lowest_order + position) else Sinusoid { amps: 0, angle: 0.0 }
}

fn magnitudes(spectrum: Spectrum) -> List<Amps> {
  List.filled_by(order_count, i => harmonic(spectrum, i).amps)
}

fn rss_of(spectrum: Spectrum) -> Amps {
  claim never panics
  claim result <= 8_000_000 and rss.is_within(magnitudes(spectrum), result)

  proof rss.few_parts_are_within(magnitudes(spectrum), 1_000_000)
  rss.of(magnitudes(spectrum))
}

// Returns none if the harmonics are unreadable.
fn Phase.harmonic_amps(self, assumed: Thd) -> Amps? {
  claim never panics
  claim 0 <= (result else 0) <= 8_000_000

  match @harmonics {
    :listed(spectrum) => rss_of(spectrum)
    :thd(thd) => share_of(@fundamental.amps, thd)
    :not_given => share_of(@fundamental.amps, assumed)
    :unreadable => none
  }
}

// Unreadable harmonics count as 0 A here.
pub fn Phase.rms_amps(self, assumed: Thd) -> RmsAmps {
  claim never panics
  claim rss.is_within([@fundamental.amps, @harmonic_amps(assumed) else 0], result)

  rss.of([@fundamental.amps, @harmonic_amps(assumed) else 0])
}

// Only currents of one frequency can cancel, so each order is added up by itself.
fn order_sums(a: Spectrum, b: Spectrum, c: Spectrum) -> List<Amps> {
  claim rss.is_bounded_by(result, magnitudes(a), magnitudes(b), magnitudes(c))

  List.filled_by(order_count, i => phasor.sum(harmonic(a, i), harmonic(b, i), harmonic(c, i)).amps)
}

// The neutral current when all three phases have lists. It's no more than if they were all in step.
fn listed_amps(fundamental: SumAmps, a: Spectrum, b: Spectrum, c: Spectrum) -> Amps {
  claim fundamental <= result
  claim every limit: Amps {
    if rss.is_within([fundamental, rss_of(a) + rss_of(b) + rss_of(c)], limit) { result <= limit }
  }

  sums = order_sums(a, b, c)
  proof rss.triangle_inequality(
    sums,
    magnitudes(a),
    magnitudes(b),
    magnitudes(c),
    rss_of(a),
    rss_of(b),
    rss_of(c),
  )
  prove rss.squares([fundamental] + sums)
    <= rss.squares([fundamental, rss_of(a) + rss_of(b) + rss_of(c)])
  rss.of([fundamental] + sums)
}

// With no angles to go by, the three phases' harmonics may all be in step.
fn in_step_amps(l1: Phase, l2: Phase, l3: Phase, assumed: Thd) -> Amps? {
  (try l1.harmonic_amps(assumed))
    + (try l2.harmonic_amps(assumed))
    + (try l3.harmonic_amps(assumed))
}

pub fn neutral(l1: Phase, l2: Phase, l3: Phase, assumed: Thd) -> Neutral {
  claim result.fundamental.amps <= result.amps <= (result.worst else result.amps)
  claim (result.worst else result.amps)
    <= l1.rms_amps(assumed) + l2.rms_amps(assumed) + l3.rms_amps(assumed)
  claim (result.worst is none)
    == (l1.harmonics is :unreadable or l2.harmonics is :unreadable or l3.harmonics is :unreadable)

  // Only three lists show what really flows.
  claim if l1.harmonics is :listed(a)
      and l2.harmonics is :listed(b)
      and l3.harmonics is :listed(c) {
    result.amps == listed_amps(result.fundamental.amps, a, b, c) and result.worst == result.amps
  } else {
    result.amps == result.fundamental.amps
      and if result.worst is some(worst) {
        in_step_amps(l1, l2, l3, assumed) is some(in_step)
          and rss.is_within([result.fundamental.amps, in_step], worst)
      }
  }

  fundamental = phasor.sum(l1.fundamental, l2.fundamental, l3.fundamental)
  proof in_step_is_within_phases(l1, l2, l3, assumed, fundamental.amps)

  if l1.harmonics is :listed(a) and l2.harmonics is :listed(b) and l3.harmonics is :listed(c) {
    amps = listed_amps(fundamental.amps, a, b, c)
    return Neutral { fundamental, amps, worst: amps }
  }

  worst = in_step_amps(l1, l2, l3, assumed).map(in_step => rss.of([fundamental.amps, in_step]))
  Neutral { fundamental, amps: fundamental.amps, worst }
}

proof fn in_step_is_within_phases(
  l1: Phase,
  l2: Phase,
  l3: Phase,
  assumed: Thd,
  fundamental: Amps,
) {
  require 0 <= fundamental <= l1.fundamental.amps + l2.fundamental.amps + l3.fundamental.amps
  claim rss.is_within(
    [fundamental, in_step_amps(l1, l2, l3, assumed) else 0],
    l1.rms_amps(assumed) + l2.rms_amps(assumed) + l3.rms_amps(assumed),
  )

  rss.triangle_inequality(
    [fundamental, in_step_amps(l1, l2, l3, assumed) else 0],
    [l1.fundamental.amps, l1.harmonic_amps(assumed) else 0],
    [l2.fundamental.amps, l2.harmonic_amps(assumed) else 0],
    [l3.fundamental.amps, l3.harmonic_amps(assumed) else 0],
    l1.rms_amps(assumed),
    l2.rms_amps(assumed),
    l3.rms_amps(assumed),
  )
}

// Whether a phase that's reported like this could really carry these harmonics.
spec fn Phase.allows(self, actual: Spectrum, assumed: Thd) -> Bool {
  match @harmonics {
    :listed(spectrum) => identical(actual, spectrum)
    :thd(thd) => has_thd_within(actual, @fundamental.amps, thd)
    :not_given => has_thd_within(actual, @fundamental.amps, assumed)
    :unreadable => true
  }
}

// Nothing is rounded here. Both sides are squared.
spec fn has_thd_within(actual: Spectrum, fundamental: Amps, thd: Thd) -> Bool {
  rss.squares(magnitudes(actual)) * 1000 * 1000
    <= (fundamental.units * thd.units) * (fundamental.units * thd.units)
}

proof fn harmonic_amps_cover(phase: Phase, actual: Spectrum, assumed: Thd) {
  require phase.allows(actual, assumed)
  claim if phase.harmonic_amps(assumed) is some(amps) { rss_of(actual) <= amps }

  if phase.harmonics is :thd(thd) { share_covers(actual, phase.fundamental.amps, thd) }

  // An assumed THD is covered in the same way.
  if phase.harmonics is :not_given { share_covers(actual, phase.fundamental.amps, assumed) }
}

proof fn share_covers(actual: Spectrum, fundamental: MeasuredAmps, thd: Thd) {
  require has_thd_within(actual, fundamental, thd)
  claim rss_of(actual) <= share_of(fundamental, thd)

  exact = fundamental.units * thd.units
  rounded = share_of(fundamental, thd).units * 1000
  prove 0 <= exact <= rounded
  prove rss.is_within(magnitudes(actual), share_of(fundamental, thd))
}

// Whatever orders and angles lie behind the THDs, a card that listed them couldn't show a neutral
// above the worst.
pub proof fn nothing_is_worse_than_the_worst(
  l1: Phase,
  l2: Phase,
  l3: Phase,
  assumed: Thd,
  a: Spectrum,
  b: Spectrum,
  c: Spectrum,
) {
  require l1.allows(a, assumed), l2.allows(b, assumed), l3.allows(c, assumed)
  claim if neutral(l1, l2, l3, assumed) returns reported and reported.worst is some(worst) {
    listed_amps(reported.fundamental.amps, a, b, c) <= worst
  }

  harmonic_amps_cover(l1, a, assumed)
  harmonic_amps_cover(l2, b, assumed)
  harmonic_amps_cover(l3, c, assumed)
  if in_step_amps(l1, l2, l3, assumed) is some(in_step) {
    total = rss_of(a) + rss_of(b) + rss_of(c)
    prove 0 <= total <= in_step
    prove total.units * total.units <= in_step.units * in_step.units
    prove every fundamental: Amps {
      rss.squares([fundamental, total]) <= rss.squares([fundamental, in_step])
    }
  }
}

// A phase's harmonics, and what they add to the neutral.
import ./phasor { Amps, Sinusoid, Sum }

pub type Percent = Decimal(1)

// Total harmonic distortion: the harmonic current as a share of the fundamental.
pub type Thd = Percent where 0 <= it <= 500

const lowest_order = 2
const highest_order = 63
const order_count = highest_order - lowest_order + 1
pub type Order = Int where lowest_order <= it <= highest_order

// An order that's left out is 0 A.
pub type Spectrum = Map<Order, Sinusoid>

// What a card says of a phase's harmonics.
pub type Harmonics = listed(Spectrum) | thd(Thd) | unreadable | not_given

pub data Phase { fundamental: Sinusoid, harmonics: Harmonics = :not_given }

// `amps` is the current that's known to flow, and `worst` is the most that it could be. That's none
// if a phase's harmonics are unreadable.
pub data Neutral { fundamental: Sum, amps: Amps, worst: Amps? }

// The root of the sum of squares, rounded up.
fn rss(parts: [Amps]) -> Amps {
  square = parts.sum(part => part.units * part.units)
  root = square.isqrt()
  Amps.units(if root * root == square { root } else { root + 1 })
}

// Rounded up.
fn share_of(amps: Amps, thd: Thd) -> Amps { Amps.units((amps.units * thd.units).ceil_div(1000)) }

// One current for each order, from the lowest.
fn by_order(spectrum: Spectrum) -> List<Sinusoid> {
  List.filled_by(order_count, i => spectrum.get(lowest_order + i)
    else Sinusoid { amps: 0, angle: 0.0 })
}

// Returns none if the harmonics are unreadable.
fn Phase.harmonic_amps(self, assumed: Thd) -> Amps? {
  match @harmonics {
    :listed(spectrum) => rss(by_order(spectrum).map(harmonic => harmonic.amps))
    :thd(thd) => share_of(@fundamental.amps, thd)
    :not_given => share_of(@fundamental.amps, assumed)
    :unreadable => none
  }
}

// Unreadable harmonics count as 0 A here.
pub fn Phase.rms_amps(self, assumed: Thd) -> Amps {
  rss([@fundamental.amps, @harmonic_amps(assumed) else 0])
}

// Only currents of one frequency can cancel, so each order is added up by itself.
fn order_sums(l1: [Sinusoid], l2: [Sinusoid], l3: [Sinusoid]) -> List<Amps> {
  List.filled_by(order_count, i => phasor.sum(l1[i], l2[i], l3[i]).amps)
}

// With no angles to go by, the three phases' harmonics may all be in step.
fn in_step_amps(l1: Phase, l2: Phase, l3: Phase, assumed: Thd) -> Amps? {
  (try l1.harmonic_amps(assumed))
    + (try l2.harmonic_amps(assumed))
    + (try l3.harmonic_amps(assumed))
}

pub fn neutral(l1: Phase, l2: Phase, l3: Phase, assumed: Thd) -> Neutral {
  fundamental = phasor.sum(l1.fundamental, l2.fundamental, l3.fundamental)
  if l1.harmonics is :listed(a) and l2.harmonics is :listed(b) and l3.harmonics is :listed(c) {
    amps = rss([fundamental.amps] + order_sums(by_order(a), by_order(b), by_order(c)))
    return Neutral { fundamental, amps, worst: amps }
  }

  worst = in_step_amps(l1, l2, l3, assumed).map(in_step => rss([fundamental.amps, in_step]))
  Neutral { fundamental, amps: fundamental.amps, worst }
}

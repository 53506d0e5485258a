// A phase's harmonics, and what they add to the neutral.
part proofs/harmonics

import ./phasor { Amps, MeasuredAmps, Sinusoid, Sum, SumAmps }
import ./rss { RmsAmps }

pub type Percent = Decimal(1)

// Total harmonic distortion: the harmonic current as a share of the fundamental.
pub type Thd = Percent where 0 <= it <= 500

const lowest_order = 2
const highest_order = 63
const order_count = highest_order - lowest_order + 1
pub type Order = Int where lowest_order <= it <= highest_order

// An order that's left out is 0 A.
pub type Spectrum = Map<Order, Sinusoid>

// A list is short if it falls more than this below the current of its THD, and full otherwise.
const list_tolerance: Amps = 0.2

// What a card says of a phase's harmonics.
pub type Harmonics = listed(Spectrum, thd: Thd?) | thd(Thd) | unreadable | not_given

pub data Phase { fundamental: Sinusoid, harmonics: Harmonics = :not_given }

// `amps` is the current that's known to flow, and `worst` is the most that it could be. That's none
// if a phase's harmonics are unreadable.
pub data Neutral { fundamental: Sum, amps: RmsAmps, worst: RmsAmps? }

// Rounded up.
fn share_of(amps: MeasuredAmps, thd: Thd) -> Amps {
  Amps.units((amps.units * thd.units).ceil_div(1000))
}

// Position 0 is the lowest order.
fn harmonic(spectrum: Spectrum, position: Int) -> Sinusoid {
  spectrum.get(lowest_order + position) else Sinusoid { amps: 0, angle: 0.0 }
}

fn magnitudes(spectrum: Spectrum) -> List<Amps> {
  List.filled_by(order_count, i => harmonic(spectrum, i).amps)
}

fn rss_of(spectrum: Spectrum) -> Amps {
  claim never panics
  claim result <= 8_000_000 and rss.is_within(magnitudes(spectrum), result)

  proof rss.few_parts_are_within(magnitudes(spectrum), 1_000_000)
  rss.of(magnitudes(spectrum))
}

// Whether the card's own THD shows harmonic current that its list leaves out.
pub fn Phase.has_short_list(self) -> Bool {
  @harmonics is :listed(spectrum, some(thd))
    and share_of(@fundamental.amps, thd) > rss_of(spectrum) + list_tolerance
}

fn Phase.has_full_list(self) -> Bool { @harmonics is :listed(_, _) and not @has_short_list() }

// Returns none if the harmonics are unreadable.
fn Phase.harmonic_amps(self, assumed: Thd) -> Amps? {
  claim never panics
  claim 0 <= (result else 0) <= 8_000_000

  // A THD hides none of a list's current, and a list at most 0.20 A of a THD's.
  claim if @harmonics is :listed(spectrum, beside) {
    result is some(amps)
      and amps >= rss_of(spectrum)
      and if beside is some(thd) { amps + 0.2 >= share_of(@fundamental.amps, thd) }
  }

  match @harmonics {
    :listed(_, some(thd)) if @has_short_list() => share_of(@fundamental.amps, thd)
    :listed(spectrum, _) => rss_of(spectrum)
    :thd(thd) => share_of(@fundamental.amps, thd)
    :not_given => share_of(@fundamental.amps, assumed)
    :unreadable => none
  }
}

// Unreadable harmonics count as 0 A here.
pub fn Phase.rms_amps(self, assumed: Thd) -> RmsAmps {
  claim never panics
  claim rss.is_within([@fundamental.amps, @harmonic_amps(assumed) else 0], result)

  rss.of([@fundamental.amps, @harmonic_amps(assumed) else 0])
}

// Only currents of one frequency can cancel, so each order is added up by itself.
fn order_sums(list1: Spectrum, list2: Spectrum, list3: Spectrum) -> List<Amps> {
  claim rss.is_bounded_by(result, magnitudes(list1), magnitudes(list2), magnitudes(list3))

  List.filled_by(
    order_count,
    i => phasor.sum(harmonic(list1, i), harmonic(list2, i), harmonic(list3, i)).amps,
  )
}

// The neutral current when all three phases have lists. It's no more than if they were all in step.
fn listed_amps(fundamental: SumAmps, list1: Spectrum, list2: Spectrum, list3: Spectrum) -> Amps {
  claim fundamental <= result
  claim every limit: Amps {
    if rss.is_within([fundamental, rss_of(list1) + rss_of(list2) + rss_of(list3)], limit) {
      result <= limit
    }
  }

  sums = order_sums(list1, list2, list3)
  proof rss.triangle_inequality(
    sums,
    magnitudes(list1),
    magnitudes(list2),
    magnitudes(list3),
    rss_of(list1),
    rss_of(list2),
    rss_of(list3),
  )
  prove rss.squares([fundamental] + sums)
    <= rss.squares([fundamental, rss_of(list1) + rss_of(list2) + rss_of(list3)])
  rss.of([fundamental] + sums)
}

// Harmonics are only known to reach the neutral if all three phases list them, short or not.
fn known_amps(fundamental: SumAmps, l1: Phase, l2: Phase, l3: Phase) -> Amps {
  :listed(list1, _) = l1.harmonics else return fundamental
  :listed(list2, _) = l2.harmonics else return fundamental
  :listed(list3, _) = l3.harmonics else return fundamental
  listed_amps(fundamental, list1, list2, list3)
}

// With no angles to go by, the three phases' harmonics may all be in step.
fn in_step_amps(l1: Phase, l2: Phase, l3: Phase, assumed: Thd) -> Amps? {
  (try l1.harmonic_amps(assumed))
    + (try l2.harmonic_amps(assumed))
    + (try l3.harmonic_amps(assumed))
}

// This is kept apart from `has_full_list`, so that one slip can't change both.
spec fn Phase.is_listed_in_full(self) -> Bool {
  @harmonics is :listed(spectrum, beside)
    and if beside is some(thd) { share_of(@fundamental.amps, thd) - rss_of(spectrum) <= 0.2 }
}

pub fn neutral(l1: Phase, l2: Phase, l3: Phase, assumed: Thd) -> Neutral {
  claim result.fundamental.amps <= result.amps <= (result.worst else result.amps)
  claim (result.worst else result.amps)
    <= l1.rms_amps(assumed) + l2.rms_amps(assumed) + l3.rms_amps(assumed)
  claim (result.worst is none)
    == (l1.harmonics is :unreadable or l2.harmonics is :unreadable or l3.harmonics is :unreadable)

  // Only three lists show what really flows, and they show all of it only if all are full.
  claim if l1.harmonics is :listed(list1, _)
      and l2.harmonics is :listed(list2, _)
      and l3.harmonics is :listed(list3, _) {
    result.amps == listed_amps(result.fundamental.amps, list1, list2, list3)
  } else {
    result.amps == result.fundamental.amps
  }

  claim if l1.is_listed_in_full() and l2.is_listed_in_full() and l3.is_listed_in_full() {
    result.worst == result.amps
  } else if result.worst is some(worst) {
    in_step_amps(l1, l2, l3, assumed) is some(in_step)
      and rss.is_within([result.fundamental.amps, in_step], worst)
      and every limit: Amps {
        if rss.is_within([result.fundamental.amps, in_step], limit) { worst <= limit }
      }
  }

  fundamental = phasor.sum(l1.fundamental, l2.fundamental, l3.fundamental)
  amps = known_amps(fundamental.amps, l1, l2, l3)
  worst = if l1.has_full_list() and l2.has_full_list() and l3.has_full_list() {
    some(amps)
  } else {
    in_step_amps(l1, l2, l3, assumed).map(in_step => rss.of([fundamental.amps, in_step]))
  }

  proof in_step_is_within_phases(l1, l2, l3, assumed, fundamental.amps)
  proof lists_are_within_in_step(l1, l2, l3, assumed, fundamental.amps)
  Neutral { fundamental, amps, worst }
}

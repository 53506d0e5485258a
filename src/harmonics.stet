// A phase's harmonics, and what they add to the neutral.
import ./phasor { Amps, MeasuredAmps, Sinusoid, Sum, SumAmps }
import ./rss { RmsAmps }

pub type Percent = Decimal(1)

// Total harmonic distortion: the harmonic current as a share of the fundamental.
pub type Thd = Percent where 0 <= it <= 500

const lowest_order = 2
const highest_order = 63
const order_count = highest_order - lowest_order + 1
pub type Order = Int where lowest_order <= it <= highest_order

// An order that's left out is 0 A.
pub type Spectrum = Map<Order, Sinusoid>

// A list may fall this far below the current of the THD beside it, and still count as whole.
const list_tolerance: Amps = 0.2

// What a card says of a phase's harmonics.
pub type Harmonics = listed(Spectrum, thd: Thd?) | thd(Thd) | unreadable | not_given

pub data Phase { fundamental: Sinusoid, harmonics: Harmonics = :not_given }

// `amps` is the current that's known to flow, and `worst` is the most that it could be. That's none
// if a phase's harmonics are unreadable.
pub data Neutral { fundamental: Sum, amps: RmsAmps, worst: RmsAmps? }

// Rounded up.
fn share_of(amps: MeasuredAmps, thd: Thd) -> Amps {
  Amps.units((amps.units * thd.units).ceil_div(1000))
}

// Position 0 is the lowest order.
fn harmonic(spectrum: Spectrum, position: Int) -> Sinusoid {
  spectrum.get(lowest_order + position) else Sinusoid { amps: 0, angle: 0.0 }
}

fn magnitudes(spectrum: Spectrum) -> List<Amps> {
  List.filled_by(order_count, i => harmonic(spectrum, i).amps)
}

fn rss_of(spectrum: Spectrum) -> Amps {
  claim never panics
  claim result <= 8_000_000 and rss.is_within(magnitudes(spectrum), result)

  proof rss.few_parts_are_within(magnitudes(spectrum), 1_000_000)
  rss.of(magnitudes(spectrum))
}

// Whether the card's own THD shows harmonic current that its list leaves out.
pub fn Phase.has_short_list(self) -> Bool {
  @harmonics is :listed(spectrum, some(thd))
    and share_of(@fundamental.amps, thd) > rss_of(spectrum) + list_tolerance
}

// Returns none if the harmonics are unreadable.
fn Phase.harmonic_amps(self, assumed: Thd) -> Amps? {
  claim never panics
  claim 0 <= (result else 0) <= 8_000_000

  // A THD hides none of a list's current, and a list at most 0.20 A of a THD's.
  claim if @harmonics is :listed(spectrum, beside) {
    result is some(amps)
      and amps >= rss_of(spectrum)
      and if beside is some(thd) { amps + 0.2 >= share_of(@fundamental.amps, thd) }
  }

  match @harmonics {
    :listed(_, some(thd)) if @has_short_list() => share_of(@fundamental.amps, thd)
    :listed(spectrum, _) => rss_of(spectrum)
    :thd(thd) => share_of(@fundamental.amps, thd)
    :not_given => share_of(@fundamental.amps, assumed)
    :unreadable => none
  }
}

// Unreadable harmonics count as 0 A here.
pub fn Phase.rms_amps(self, assumed: Thd) -> RmsAmps {
  claim never panics
  claim rss.is_within([@fundamental.amps, @harmonic_amps(assumed) else 0], result)

  rss.of([@fundamental.amps, @harmonic_amps(assumed) else 0])
}

// Only currents of one frequency can cancel, so each order is added up by itself.
fn order_sums(a: Spectrum, b: Spectrum, c: Spectrum) -> List<Amps> {
  claim rss.is_bounded_by(result, magnitudes(a), magnitudes(b), magnitudes(c))

  List.filled_by(order_count, i => phasor.sum(harmonic(a, i), harmonic(b, i), harmonic(c, i)).amps)
}

// The neutral current when all three phases have lists. It's no more than if they were all in step.
fn listed_amps(fundamental: SumAmps, a: Spectrum, b: Spectrum, c: Spectrum) -> Amps {
  claim fundamental <= result
  claim every limit: Amps {
    if rss.is_within([fundamental, rss_of(a) + rss_of(b) + rss_of(c)], limit) { result <= limit }
  }

  sums = order_sums(a, b, c)
  proof rss.triangle_inequality(
    sums,
    magnitudes(a),
    magnitudes(b),
    magnitudes(c),
    rss_of(a),
    rss_of(b),
    rss_of(c),
  )
  prove rss.squares([fundamental] + sums)
    <= rss.squares([fundamental, rss_of(a) + rss_of(b) + rss_of(c)])
  rss.of([fundamental] + sums)
}

// With no angles to go by, the three phases' harmonics may all be in step.
fn in_step_amps(l1: Phase, l2: Phase, l3: Phase, assumed: Thd) -> Amps? {
  (try l1.harmonic_amps(assumed))
    + (try l2.harmonic_amps(assumed))
    + (try l3.harmonic_amps(assumed))
}

spec fn Phase.is_listed_in_full(self) -> Bool {
  @harmonics is :listed(spectrum, beside)
    and if beside is some(thd) { share_of(@fundamental.amps, thd) - rss_of(spectrum) <= 0.2 }
}

pub fn neutral(l1: Phase, l2: Phase, l3: Phase, assumed: Thd) -> Neutral {
  claim result.fundamental.amps <= result.amps <= (result.worst else result.amps)
  claim (result.worst else result.amps)
    <= l1.rms_amps(assumed) + l2.rms_amps(assumed) + l3.rms_amps(assumed)
  claim (result.worst is none)
    == (l1.harmonics is :unreadable or l2.harmonics is :unreadable or l3.harmonics is :unreadable)

  // Only three lists show what really flows, and they show all of it only if none is short.
  claim if l1.harmonics is :listed(a, _)
      and l2.harmonics is :listed(b, _)
      and l3.harmonics is :listed(c, _) {
    result.amps == listed_amps(result.fundamental.amps, a, b, c)
  } else {
    result.amps == result.fundamental.amps
  }

  claim if l1.is_listed_in_full() and l2.is_listed_in_full() and l3.is_listed_in_full() {
    result.worst == result.amps
  } else if result.worst is some(worst) {
    in_step_amps(l1, l2, l3, assumed) is some(in_step)
      and rss.is_within([result.fundamental.amps, in_step], worst)
      and every limit: Amps {
        if rss.is_within([result.fundamental.amps, in_step], limit) { worst <= limit }
      }
  }

  fundamental = phasor.sum(l1.fundamental, l2.fundamental, l3.fundamental)
  proof in_step_is_within_phases(l1, l2, l3, assumed, fundamental.amps)

  var amps: Amps = fundamental.amps
  if l1.harmonics is :listed(a, _)
      and l2.harmonics is :listed(b, _)
      and l3.harmonics is :listed(c, _) {
    amps = listed_amps(fundamental.amps, a, b, c)
    is_any_short = l1.has_short_list() or l2.has_short_list() or l3.has_short_list()
    if not is_any_short { return Neutral { fundamental, amps, worst: amps } }

    // A short list's THD is more than its RSS, so the worst below is no less than `amps`.
    spec listed = rss_of(a) + rss_of(b) + rss_of(c)
    spec total = in_step_amps(l1, l2, l3, assumed) else 0
    prove 0 <= listed <= total
    prove listed.units * listed.units <= total.units * total.units
    prove rss.squares([fundamental.amps, listed]) <= rss.squares([fundamental.amps, total])
  }

  worst = in_step_amps(l1, l2, l3, assumed).map(in_step => rss.of([fundamental.amps, in_step]))
  Neutral { fundamental, amps, worst }
}

proof fn in_step_is_within_phases(
  l1: Phase,
  l2: Phase,
  l3: Phase,
  assumed: Thd,
  fundamental: Amps,
) {
  require 0 <= fundamental <= l1.fundamental.amps + l2.fundamental.amps + l3.fundamental.amps
  claim rss.is_within(
    [fundamental, in_step_amps(l1, l2, l3, assumed) else 0],
    l1.rms_amps(assumed) + l2.rms_amps(assumed) + l3.rms_amps(assumed),
  )

  rss.triangle_inequality(
    [fundamental, in_step_amps(l1, l2, l3, assumed) else 0],
    [l1.fundamental.amps, l1.harmonic_amps(assumed) else 0],
    [l2.fundamental.amps, l2.harmonic_amps(assumed) else 0],
    [l3.fundamental.amps, l3.harmonic_amps(assumed) else 0],
    l1.rms_amps(assumed),
    l2.rms_amps(assumed),
    l3.rms_amps(assumed),
  )
}

// Whether a phase that's reported like this could really carry these harmonics.
spec fn Phase.allows(self, actual: Spectrum, assumed: Thd) -> Bool {
  match @harmonics {
    :listed(spectrum, beside) => identical(actual, spectrum)
      or (not @is_listed_in_full()
        and beside is some(thd)
        and has_thd_within(actual, @fundamental.amps, thd))
    :thd(thd) => has_thd_within(actual, @fundamental.amps, thd)
    :not_given => has_thd_within(actual, @fundamental.amps, assumed)
    :unreadable => true
  }
}

// Nothing is rounded here. Both sides are squared.
spec fn has_thd_within(actual: Spectrum, fundamental: Amps, thd: Thd) -> Bool {
  rss.squares(magnitudes(actual)) * 1000 * 1000
    <= (fundamental.units * thd.units) * (fundamental.units * thd.units)
}

proof fn harmonic_amps_cover(phase: Phase, actual: Spectrum, assumed: Thd) {
  require phase.allows(actual, assumed)
  claim if phase.harmonic_amps(assumed) is some(amps) { rss_of(actual) <= amps }

  if phase.harmonics is :thd(thd) | :listed(_, some(thd))
      and has_thd_within(actual, phase.fundamental.amps, thd) {
    share_covers(actual, phase.fundamental.amps, thd)
  }

  // An assumed THD is covered in the same way.
  if phase.harmonics is :not_given { share_covers(actual, phase.fundamental.amps, assumed) }
}

proof fn share_covers(actual: Spectrum, fundamental: MeasuredAmps, thd: Thd) {
  require has_thd_within(actual, fundamental, thd)
  claim rss_of(actual) <= share_of(fundamental, thd)

  exact = fundamental.units * thd.units
  rounded = share_of(fundamental, thd).units * 1000
  prove 0 <= exact <= rounded
  prove rss.is_within(magnitudes(actual), share_of(fundamental, thd))
}

// Whatever orders and angles lie behind the THDs, a card that listed them couldn't show a neutral
// above the worst.
pub proof fn nothing_is_worse_than_the_worst(
  l1: Phase,
  l2: Phase,
  l3: Phase,
  assumed: Thd,
  a: Spectrum,
  b: Spectrum,
  c: Spectrum,
) {
  require l1.allows(a, assumed), l2.allows(b, assumed), l3.allows(c, assumed)
  claim if neutral(l1, l2, l3, assumed) returns reported and reported.worst is some(worst) {
    listed_amps(reported.fundamental.amps, a, b, c) <= worst
  }

  harmonic_amps_cover(l1, a, assumed)
  harmonic_amps_cover(l2, b, assumed)
  harmonic_amps_cover(l3, c, assumed)
  if in_step_amps(l1, l2, l3, assumed) is some(in_step) {
    total = rss_of(a) + rss_of(b) + rss_of(c)
    prove 0 <= total <= in_step
    prove total.units * total.units <= in_step.units * in_step.units
    prove every fundamental: Amps {
      rss.squares([fundamental, total]) <= rss.squares([fundamental, in_step])
    }
  }
}

// Whether this is `plain`, or `plain` with a THD beside its list.
spec fn Phase.at_most_adds_thd_to(self, plain: Phase) -> Bool {
  identical(@fundamental, plain.fundamental)
    and if plain.harmonics is :listed(spectrum, none) {
      @harmonics is :listed(own, _) and identical(own, spectrum)
    } else {
      identical(@harmonics, plain.harmonics)
    }
}

// A THD beside a list, on any of the phases, leaves the neutral as it is and never lowers the
// worst.
pub proof fn a_thd_lowers_nothing(
  l1: Phase,
  l2: Phase,
  l3: Phase,
  a: Phase,
  b: Phase,
  c: Phase,
  assumed: Thd,
) {
  require l1.at_most_adds_thd_to(a), l2.at_most_adds_thd_to(b), l3.at_most_adds_thd_to(c)
  claim if neutral(l1, l2, l3, assumed) returns beside and neutral(a, b, c, assumed) returns plain {
    beside.amps == plain.amps
      and (beside.worst is none) == (plain.worst is none)
      and (beside.worst else 0) >= (plain.worst else 0)
  }

  prove if l1.is_listed_in_full() { a.is_listed_in_full() }
  prove if l2.is_listed_in_full() { b.is_listed_in_full() }
  prove if l3.is_listed_in_full() { c.is_listed_in_full() }

  without = in_step_amps(a, b, c, assumed) else 0
  total = in_step_amps(l1, l2, l3, assumed) else 0
  prove 0 <= without <= total
  prove without.units * without.units <= total.units * total.units
  if neutral(l1, l2, l3, assumed) returns beside
      and neutral(a, b, c, assumed) returns plain
      and beside.worst is some(worst)
      and plain.worst is some(plain_worst) {
    fundamental = plain.fundamental.amps
    prove beside.fundamental.amps == fundamental and beside.amps == plain.amps
    prove rss.squares([fundamental, without]) <= rss.squares([fundamental, total])
    if a.is_listed_in_full() and b.is_listed_in_full() and c.is_listed_in_full() {
      prove plain_worst == plain.amps <= worst
    } else {
      prove rss.is_within([fundamental, total], worst)
      prove rss.is_within([fundamental, without], worst)
      prove plain_worst <= worst
    }
  }
}

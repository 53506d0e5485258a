// What's proved of `neutral` beyond its own claims, and the lemmas for those.
part of harmonics

// ## Lemmas for `neutral`

proof fn in_step_is_within_phases(
  l1: Phase,
  l2: Phase,
  l3: Phase,
  assumed: Thd,
  fundamental: Amps,
) {
  require 0 <= fundamental <= l1.fundamental.amps + l2.fundamental.amps + l3.fundamental.amps
  claim rss.is_within(
    [fundamental, in_step_amps(l1, l2, l3, assumed) else 0],
    l1.rms_amps(assumed) + l2.rms_amps(assumed) + l3.rms_amps(assumed),
  )

  rss.triangle_inequality(
    [fundamental, in_step_amps(l1, l2, l3, assumed) else 0],
    [l1.fundamental.amps, l1.harmonic_amps(assumed) else 0],
    [l2.fundamental.amps, l2.harmonic_amps(assumed) else 0],
    [l3.fundamental.amps, l3.harmonic_amps(assumed) else 0],
    l1.rms_amps(assumed),
    l2.rms_amps(assumed),
    l3.rms_amps(assumed),
  )
}

// A short list's THD is more than its RSS, so it can't take the worst below the lists' own current.
proof fn lists_are_within_in_step(
  l1: Phase,
  l2: Phase,
  l3: Phase,
  assumed: Thd,
  fundamental: Amps,
) {
  claim if l1.harmonics is :listed(list1, _)
      and l2.harmonics is :listed(list2, _)
      and l3.harmonics is :listed(list3, _) {
    rss.squares([fundamental, rss_of(list1) + rss_of(list2) + rss_of(list3)])
      <= rss.squares([fundamental, in_step_amps(l1, l2, l3, assumed) else 0])
  }

  :listed(list1, _) = l1.harmonics else return
  :listed(list2, _) = l2.harmonics else return
  :listed(list3, _) = l3.harmonics else return
  listed = rss_of(list1) + rss_of(list2) + rss_of(list3)
  in_step = in_step_amps(l1, l2, l3, assumed) else 0
  prove 0 <= listed <= in_step  // Each phase's harmonic current is at least its list's RSS.
  prove listed.units * listed.units <= in_step.units * in_step.units
}

// ## Nothing is worse than the worst

// Whether a phase that's reported like this could really carry these harmonics.
spec fn Phase.allows(self, actual: Spectrum, assumed: Thd) -> Bool {
  match @harmonics {
    :listed(spectrum, beside) => identical(actual, spectrum)
      or (not @is_listed_in_full()
        and beside is some(thd)
        and has_thd_within(actual, @fundamental.amps, thd))
    :thd(thd) => has_thd_within(actual, @fundamental.amps, thd)
    :not_given => has_thd_within(actual, @fundamental.amps, assumed)
    :unreadable => true
  }
}

// Nothing is rounded here. Both sides are squared.
spec fn has_thd_within(actual: Spectrum, fundamental: Amps, thd: Thd) -> Bool {
  rss.squares(magnitudes(actual)) * 1000 * 1000
    <= (fundamental.units * thd.units) * (fundamental.units * thd.units)
}

proof fn harmonic_amps_cover(phase: Phase, actual: Spectrum, assumed: Thd) {
  require phase.allows(actual, assumed)
  claim if phase.harmonic_amps(assumed) is some(amps) { rss_of(actual) <= amps }

  if phase.harmonics is :thd(thd) | :listed(_, some(thd))
      and has_thd_within(actual, phase.fundamental.amps, thd) {
    share_covers(actual, phase.fundamental.amps, thd)
  }

  // An assumed THD is covered in the same way.
  if phase.harmonics is :not_given { share_covers(actual, phase.fundamental.amps, assumed) }
}

proof fn share_covers(actual: Spectrum, fundamental: MeasuredAmps, thd: Thd) {
  require has_thd_within(actual, fundamental, thd)
  claim rss_of(actual) <= share_of(fundamental, thd)

  exact = fundamental.units * thd.units
  rounded = share_of(fundamental, thd).units * 1000
  prove 0 <= exact <= rounded
  prove rss.is_within(magnitudes(actual), share_of(fundamental, thd))
}

// Whatever orders and angles lie behind the THDs, a card that listed them couldn't show a neutral
// above the worst.
pub proof fn nothing_is_worse_than_the_worst(
  l1: Phase,
  l2: Phase,
  l3: Phase,
  assumed: Thd,
  actual1: Spectrum,
  actual2: Spectrum,
  actual3: Spectrum,
) {
  require l1.allows(actual1, assumed), l2.allows(actual2, assumed), l3.allows(actual3, assumed)
  claim if neutral(l1, l2, l3, assumed) returns reported and reported.worst is some(worst) {
    listed_amps(reported.fundamental.amps, actual1, actual2, actual3) <= worst
  }

  harmonic_amps_cover(l1, actual1, assumed)
  harmonic_amps_cover(l2, actual2, assumed)
  harmonic_amps_cover(l3, actual3, assumed)
  if in_step_amps(l1, l2, l3, assumed) is some(in_step) {
    total = rss_of(actual1) + rss_of(actual2) + rss_of(actual3)
    prove 0 <= total <= in_step
    prove total.units * total.units <= in_step.units * in_step.units
    prove every fundamental: Amps {
      rss.squares([fundamental, total]) <= rss.squares([fundamental, in_step])
    }
  }
}

// ## A THD beside a list lowers nothing

// Whether this is `plain`, or `plain` with a THD beside its list.
spec fn Phase.at_most_adds_thd_to(self, plain: Phase) -> Bool {
  identical(@fundamental, plain.fundamental)
    and if plain.harmonics is :listed(spectrum, none) {
      @harmonics is :listed(own, _) and identical(own, spectrum)
    } else {
      identical(@harmonics, plain.harmonics)
    }
}

// A THD beside a list, on any of the phases, leaves the neutral as it is and never lowers the
// worst.
pub proof fn a_thd_lowers_nothing(
  l1: Phase,
  l2: Phase,
  l3: Phase,
  plain1: Phase,
  plain2: Phase,
  plain3: Phase,
  assumed: Thd,
) {
  require l1.at_most_adds_thd_to(plain1),
    l2.at_most_adds_thd_to(plain2),
    l3.at_most_adds_thd_to(plain3)
  claim if neutral(l1, l2, l3, assumed) returns with_thd
      and neutral(plain1, plain2, plain3, assumed) returns without_thd {
    with_thd.amps == without_thd.amps
      and (with_thd.worst is none) == (without_thd.worst is none)
      and (with_thd.worst else 0) >= (without_thd.worst else 0)
  }

  // Adding a THD can make a list short, but never full. The prover can do without the second line.
  prove if l1.is_listed_in_full() { plain1.is_listed_in_full() }
  prove if l2.is_listed_in_full() { plain2.is_listed_in_full() }
  prove if l3.is_listed_in_full() { plain3.is_listed_in_full() }

  plain_total = in_step_amps(plain1, plain2, plain3, assumed) else 0
  total = in_step_amps(l1, l2, l3, assumed) else 0
  prove plain_total.units * plain_total.units <= total.units * total.units
  if neutral(l1, l2, l3, assumed) returns with_thd
      and neutral(plain1, plain2, plain3, assumed) returns without_thd {
    prove with_thd.fundamental.amps == without_thd.fundamental.amps
      and with_thd.amps == without_thd.amps
  }
}

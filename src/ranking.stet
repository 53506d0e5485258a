// Judges each rack's neutral against its rating, and ranks the racks.
import ./card { Answer }
import ./harmonics { Neutral }
import ./inventory { Rack }
import ./poll { Polled }

pub type Status = over | ok | incomplete

pub type Finding {
  pub readonly rack: Rack,
  pub readonly answer: Answer,
  pub readonly neutral: Neutral?,
}
  claim (@neutral is not none) == has_every_phase(@answer)

spec fn has_every_phase(answer: Answer) -> Bool {
  answer is :reading(reading)
    and reading.l1 is not none
    and reading.l2 is not none
    and reading.l3 is not none
}

pub fn assess(polled: Polled) -> Finding {
  claim result.rack == polled.rack and identical(result.answer, polled.answer)
  claim if result.neutral is some(neutral) {
    polled.answer is :reading(card.Reading { l1: some(l1), l2: some(l2), l3: some(l3) })
      and neutral.fundamental.amps
        <= l1.fundamental.amps + l2.fundamental.amps + l3.fundamental.amps
  }

  Finding { rack: polled.rack, answer: polled.answer, neutral: neutral_of(polled.answer) }
}

fn neutral_of(answer: Answer) -> Neutral? {
  :reading(reading) = answer else return none
  harmonics.neutral(try reading.l1, try reading.l2, try reading.l3, 0)
}

pub fn Finding.status(self) -> Status {
  claim (result is :incomplete) == not has_every_phase(@answer)
  claim (result is :over) == (@neutral is some(neutral) and neutral.amps > @rack.rating)

  neutral = @neutral else return :incomplete
  if neutral.amps > @rack.rating { :over } else { :ok }
}

// The neutral current in tenths of a percent of the rating. It's rounded up, so a rack that's over
// never shows as 100.0%.
pub fn Finding.load(self) -> Int? {
  claim (result is none) == (@status() is :incomplete)
  claim if result is some(load) { load >= 0 and (load > 1000) == (@status() is :over) }

  neutral = try @neutral
  (neutral.amps.units * 1000).ceil_div(@rack.rating.units)
}

pub spec fn is_ranked(findings: [Finding]) -> Bool {
  every i in 0..findings.size {
    every j in i..findings.size {
      if findings[j].load() is some(later) {
        findings[i].load() is some(earlier) and earlier >= later
      }
    }
  }
}

// Puts the most heavily loaded racks first and the incomplete ones last. Ties keep their order.
pub fn rank(findings: [Finding]) -> List<Finding> {
  claim is_permutation(result, findings)
  claim is_ranked(result)

  findings.sorted_by(finding => -(finding.load() else -1))
}

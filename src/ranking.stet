// Judges each rack's neutral against its rating, and ranks the racks.
import ./card { Answer, has_every_phase }
import ./harmonics { Neutral, Thd }
import ./inventory { Rack }
import ./phasor { Amps }
import ./reading { Reading }
import ./round { Polled }

// The cases are in the order of their rank.
pub type Status = over | suspect | ok | incomplete

pub type Finding {
  pub readonly rack: Rack,
  pub readonly answer: Answer,
  pub readonly assumed_thd: Thd,  // for the phases that give no harmonics
  pub readonly neutral: Neutral?,
}
  claim (@neutral is not none) == has_every_phase(@answer)
  claim identical(@neutral, neutral_of(@answer, @assumed_thd))

pub fn assess(polled: Polled, default_thd: Thd) -> Finding {
  claim result.rack == polled.rack and identical(result.answer, polled.answer)
  claim result.assumed_thd == (polled.rack.assumed_thd else default_thd)
  claim if result.neutral is some(neutral) {
    polled.answer is :reading(Reading { l1: some(l1), l2: some(l2), l3: some(l3) })
      and neutral.fundamental.amps
        <= l1.fundamental.amps + l2.fundamental.amps + l3.fundamental.amps
  }

  assumed_thd = polled.rack.assumed_thd else default_thd
  neutral = neutral_of(polled.answer, assumed_thd)
  Finding { rack: polled.rack, answer: polled.answer, assumed_thd, neutral }
}

fn neutral_of(answer: Answer, assumed_thd: Thd) -> Neutral? {
  :reading(reading) = answer else return none
  harmonics.neutral(try reading.l1, try reading.l2, try reading.l3, assumed_thd)
}

pub fn Finding.status(self) -> Status {
  claim (result is :incomplete) == not has_every_phase(@answer)
  claim (result is :over) == (@neutral is some(neutral) and neutral.amps > @rack.rating)
  claim (result is :ok)
    == (@neutral is some(neutral)
      and neutral.amps <= @rack.rating
      and neutral.worst is some(worst)
      and worst <= @rack.rating)

  // A rack with unreadable harmonics is never passed.
  claim if result is :ok and @answer is :reading(reading) {
    every phase in [reading.l1, reading.l2, reading.l3] {
      phase is some(given) and given.harmonics is not :unreadable
    }
  }

  neutral = @neutral else return :incomplete
  if neutral.amps > @rack.rating { return :over }
  worst = neutral.worst else return :suspect
  if worst > @rack.rating { :suspect } else { :ok }
}

// A current in tenths of a percent of the rating. It's rounded up, so one that's over never shows
// as 100.0%.
fn Finding.share(self, amps: Amps) -> Int { (amps.units * 1000).ceil_div(@rack.rating.units) }

pub fn Finding.load(self) -> Int? {
  claim (result is none) == (@status() is :incomplete)
  claim if result is some(load) { load >= 0 and (load > 1000) == (@status() is :over) }

  @share(try @neutral?.amps)
}

fn Finding.worst_load(self) -> Int? { @share(try @neutral?.worst) }

spec fn may_precede(earlier: Finding, later: Finding) -> Bool {
  match earlier.status() {
    :over => if later.status() is :over { has_no_less_load(earlier, later) }
    :suspect => later.status() is not :over
      and if later.status() is :suspect and earlier.worst_load() is some(worst) {
        later.worst_load() is some(later_worst) and worst >= later_worst
      }
    :ok => later.status() is :ok | :incomplete and has_no_less_load(earlier, later)
    :incomplete => later.status() is :incomplete
  }
}

spec fn has_no_less_load(earlier: Finding, later: Finding) -> Bool {
  if later.load() is some(later_load) { earlier.load() is some(load) and load >= later_load }
}

pub spec fn is_ranked(findings: [Finding]) -> Bool {
  every i in 0..findings.size {
    every j in i..findings.size { may_precede(findings[i], findings[j]) }
  }
}

// Of two racks with the same status, the one with the higher urgency comes first.
fn Finding.urgency(self) -> Int {
  if @status() is :suspect { @worst_load() else Int.max_value() } else { @load() else 0 }
}

// Ties keep their order.
pub fn rank(findings: [Finding]) -> List<Finding> {
  claim is_permutation(result, findings)
  claim is_ranked(result)

  findings.sorted_by(finding => (Int(finding.status()), -finding.urgency()))
}

// The table that the survey prints.
import unicode
import ./harmonics { Neutral, Phase, Thd }
import ./phasor { Amps, Degrees }
import ./ranking { Finding, Status }
import ./reading { Reading }
import ./recheck { Recheck }

type Tenths = Decimal(1)

const heading: List<Text> = [
  "RANK", "RACK", "STATUS", "LOAD", "RATING", "NEUTRAL", "WORST", "FUNDAMENTAL", "L1", "L2", "L3",
]

const alignments: List<unicode.Align> = [
  :right,
  :left,
  :left,
  :right,
  :right,
  :right,
  :right,
  :right,
  :right,
  :right,
  :right,
]

const legend = "Currents are RMS amps, and angles are the fundamental's. WORST is the most that NEUTRAL could be."

table label(status: Status) -> Str {
  :over       => "OVER"
  :suspect    => "SUSPECT"
  :ok         => "ok"
  :incomplete => "INCOMPLETE"
}

spec fn verdict(neutral: Neutral, rating: Amps) -> Str {
  if neutral.amps > rating { return "OVER" }
  if neutral.worst is some(worst) and worst <= rating { "ok" } else { "SUSPECT" }
}

// L1 to L3, as they're shown, add up to no less than NEUTRAL and WORST.
spec fn shows_phases_that_bound(cells: [Text], finding: Finding, neutral: Neutral) -> Bool {
  :reading(Reading { l1: some(l1), l2: some(l2), l3: some(l3) }) = finding.answer else return false
  thd = finding.assumed_thd
  total = l1.rms_amps(thd) + l2.rms_amps(thd) + l3.rms_amps(thd)
  cells.get(8) == current(l1.rms_amps(thd), l1.fundamental.angle)
    and cells.get(9) == current(l2.rms_amps(thd), l2.fundamental.angle)
    and cells.get(10) == current(l3.rms_amps(thd), l3.fundamental.angle)
    and neutral.fundamental.amps <= neutral.amps <= total
    and (neutral.worst else 0) <= total
}

// The row names the rack, and gives its status. Only a complete rack has a neutral value in it.
spec fn shows(cells: [Text], finding: Finding) -> Bool {
  cells.size >= heading.size and cells[1] == finding.rack.name and match finding.neutral {
    some(neutral) => cells[2] == verdict(neutral, finding.rack.rating)
      and cells[5] == "{neutral.amps}"
      and cells[6] == (if neutral.worst is some(worst) { "{worst}" } else { "?" })
      and cells[7] == current(neutral.fundamental.amps, neutral.fundamental.angle)
      and shows_phases_that_bound(cells, finding, neutral)
    none => cells[2] == "INCOMPLETE"
      and cells[3] == "-"
      and cells[5] == "-"
      and cells[6] == "-"
      and cells[7] == "-"
  }
}

pub fn render(ranked: [Finding], recheck: Recheck? = none) -> Text {
  // The report begins with a table that has, below its heading, just one row for each finding.
  claim any unicode.format_table(rows, _) returned laid_out {
    result.starts_with(laid_out)
      and rows.size == 1 + ranked.size
      and every i, finding in ranked { shows(rows[1 + i], finding) }
  }

  var rows: List<List<Text>> = [heading]
  for index, finding in ranked { rows.push(row(index + 1, finding)) }
  recheck_line =
    recheck.map(counts => "Recheck: {counts.completed} of {counts.incomplete} completed.\n") else ""
  "{unicode.format_table(rows, alignments)}\n{summary(ranked)}\n{recheck_line}{legend}\n"
}

fn row(rank: Int, finding: Finding) -> List<Text> {
  claim shows(result, finding)

  var cells: List<Text> = [
    if finding.status() is :incomplete { "-" } else { "{rank}" },
    finding.rack.name,
    label(finding.status()),
    finding.load().map(load => "{Tenths.units(load)}%") else "-",
    "{finding.rack.rating}",
    finding.neutral.map(neutral => "{neutral.amps}") else "-",
    finding.neutral.map(neutral => neutral.worst.map(worst => "{worst}") else "?") else "-",
    finding.neutral.map(neutral => current(neutral.fundamental.amps, neutral.fundamental.angle))
      else "-",
  ]

  match finding.answer {
    :reading(reading) => for phase in [reading.l1, reading.l2, reading.l3] {
      cells.push(phase_cell(phase, finding.assumed_thd))
    }
    :failed(reason) => cells.append(["-", "-", "-", reason])
  }

  if caveat(finding) is some(words) { cells.push(words) }
  cells
}

// Says why a complete rack's WORST is a bound and not a measurement.
fn caveat(finding: Finding) -> Text? {
  :reading(reading) = finding.answer else return none
  phases = [try reading.l1, try reading.l2, try reading.l3]
  if phases.any(phase => phase.harmonics is :unreadable) { return "harmonics can't be read" }
  if phases.any(phase => phase.harmonics is :not_given) {
    return "{finding.assumed_thd}% THD assumed"
  }

  if phases.any(phase => phase.harmonics is :thd(_)) { return "THD only" }
  if phases.any(phase => phase.has_short_list()) { "THD exceeds its list" } else { none }
}

fn phase_cell(phase: Phase?, assumed_thd: Thd) -> Text {
  phase.map(measured => current(measured.rms_amps(assumed_thd), measured.fundamental.angle))
    else "missing"
}

fn current(amps: Amps, angle: Degrees) -> Text { "{amps}@{shown_angle(angle)}" }

// An angle just short of a full turn would round up to 360.0, so it wraps to 0.0.
fn shown_angle(angle: Degrees) -> Tenths {
  claim 0 <= result < 360

  tenths = (angle * 10.0).round().to_int(0, 3600) else panic("an angle is less than a full turn")
  Tenths.units(tenths % 3600)
}

fn summary(findings: [Finding]) -> Text {
  over = findings.count(finding => finding.status() is :over)
  suspect = findings.count(finding => finding.status() is :suspect)
  ok = findings.count(finding => finding.status() is :ok)
  incomplete = findings.count(finding => finding.status() is :incomplete)
  racks = if findings.size == 1 { "rack" } else { "racks" }
  "{findings.size} {racks}: {over} over, {suspect} suspect, {ok} ok, {incomplete} incomplete."
}

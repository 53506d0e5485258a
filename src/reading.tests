// Each body goes through card.ask, since a bad one also decides whether the card is asked again.
import web
import ./card { Reply }
import ./one_request { ask_card }

test "each phase is read under its own name, with its angle normalized" {
  body = `{"L3": {"amps": 3, "degrees": 480}, "L1": {"amps": 1, "degrees": 0}, "L2": {"amps": 2.004, "degrees": -120}}`
  reading = Reading {
    l1: Phase { fundamental: Sinusoid { amps: 1, angle: 0.0 } },
    l2: Phase { fundamental: Sinusoid { amps: 2, angle: 240.0 } },
    l3: Phase { fundamental: Sinusoid { amps: 3, angle: 120.0 } },
  }

  expect ask_card(web.reply(200, body))
    == Reply { answer: :reading(reading), is_worth_retrying: false, cap: :usual, pause: 0s }
}

test "a phase that isn't a whole measurement is missing, and the others are kept" {
  l2 = each(
    `null`,
    `7`,
    `{"amps": 7}`,
    `{"degrees": 7}`,
    `{"amps": null, "degrees": 0}`,
    `{"amps": "7", "degrees": 0}`,
    `{"amps": -1, "degrees": 0}`,
    `{"amps": 1e30, "degrees": 0}`,
    `{"amps": 7, "degrees": 1e999}`,
  )
  body = `{"L1": {"amps": 12.5, "degrees": -30}, "L2": ` + l2 + "\}"
  expect ask_card(web.reply(200, body)).answer == :reading(Reading {
    l1: Phase { fundamental: Sinusoid { amps: 12.5, angle: 330.0 } },
    l2: none,
    l3: none,
  })
}

// Reads a phase that has these members beside its fundamental, which they must never spoil.
fn harmonics_from(members: Str) -> Harmonics {
  reply = ask_card(web.reply(200, `{"L1": {"amps": 20, "degrees": 0, ` + members + "\}\}"))
  :reading(Reading { l1: some(phase), .. }) = reply.answer else panic("the phase isn't missing")
  expect phase.fundamental == Sinusoid { amps: 20, angle: 0.0 } and not reply.is_worth_retrying
  phase.harmonics
}

test "a list's amps and degrees are read as a phase's are" {
  list = `"harmonics": [{"order": 63, "amps": 1.005, "degrees": -90}, {"order": 2.0, "amps": 0, "degrees": 720}]`
  expect harmonics_from(list) == :listed(
    Map.of_pairs([
      (2, Sinusoid { amps: 0, angle: 0.0 }),
      (63, Sinusoid { amps: 1.01, angle: 270.0 }),
    ]),
    none,
  )
}

type Magnitude = zero | some_current | unreadable
type Angle = given | left_out | unreadable

// An empty text leaves the member out.
table spellings(magnitude: Magnitude) -> List<Text> {
  :zero         => ["0", "-0", "0.00", "0e7", "-0.0E-12"]
  :some_current => ["90", "0.01", "0.004", "5e-324", "1e-999"]
  :unreadable   => ["", "null", `"0"`, "false", "[]", "-0.004"]
}

table angle_spellings(angle: Angle) -> List<Text> {
  :given      => ["120"]
  :left_out   => ["", "null"]
  :unreadable => [`"0"`, "false", "[]", "1e999"]
}

fn member(name: Str, written: Str) -> Text {
  if written.is_empty() { "" } else { ", \"{name}\": {written}" }
}

test "a phase or a harmonic needs an angle exactly when it has current" {
  magnitude = each(Magnitude.all)
  angle = each(Angle.all)
  current = `{"order": 3`
    + member("amps", each(spellings(magnitude)))
    + member("degrees", each(angle_spellings(angle)))
    + "\}"

  :reading(reading) =
    ask_card(web.reply(200, `{"L2": ` + current + "\}")).answer else panic("the answer is JSON")
  listed = harmonics_from(`"harmonics": [` + current + "]")

  match (magnitude, angle) {
    (:zero, :left_out) => expect reading.l2?.fundamental == Sinusoid { amps: 0, angle: 0.0 }
    (:zero | :some_current, :given) => expect reading.l2?.fundamental.angle == 120.0
    else => expect reading.l2 is none
  }

  as_phase = reading.l2.map(phase => Harmonics.listed(Map.of_pairs([(3, phase.fundamental)]), none))
  expect listed == (as_phase else :unreadable)
}

test "a THD is rounded to a tenth of a percent" {
  (written, percent): (Str, Thd) =
    each(("0", 0), ("60", 60), ("12.34", 12.3), ("12.35", 12.4), ("5e2", 500))
  expect harmonics_from(`"thd_percent": ` + written) == :thd(percent)
}

test "a list keeps the THD beside it only if that's readable, and null counts as absent" {
  expect harmonics_from(`"harmonics": [], "thd_percent": 60`) == :listed(Map(), 60)
  expect harmonics_from(`"harmonics": [], "thd_percent": ` + each("-1", "500.04", `"60"`, "null"))
    == :listed(Map(), none)
  expect harmonics_from(`"harmonics": null, "thd_percent": 60`) == :thd(60)
  expect harmonics_from(`"harmonics": null, "thd_percent": null`) == :not_given
}

test "one bad entry makes a list unreadable, and a THD doesn't replace it" {
  entry = each(
    `null`,
    `3`,
    `{"amps": 1, "degrees": 0}`,
    `{"order": 3, "degrees": 0}`,
    `{"order": 3, "amps": 1}`,
    `{"order": 1, "amps": 1, "degrees": 0}`,
    `{"order": 64, "amps": 1, "degrees": 0}`,
    `{"order": 3.5, "amps": 1, "degrees": 0}`,
    `{"order": 1e30, "amps": 1, "degrees": 0}`,
    `{"order": "3", "amps": 1, "degrees": 0}`,
    `{"order": 5, "amps": 0, "degrees": 0}`,
    `{"order": 3, "amps": -0.001, "degrees": 0}`,
    `{"order": 3, "amps": 1000000.01, "degrees": 0}`,
    `{"order": 3, "amps": 1, "degrees": 1e999}`,
  )
  good = `{"order": 5, "amps": 0, "degrees": 0}`
  entries = each("{good}, {entry}", "{entry}, {good}")
  expect harmonics_from(`"thd_percent": 60, "harmonics": [` + entries + "]") == :unreadable
}

test "harmonics that aren't a list are unreadable" {
  written = each(`{}`, `0`, `false`, `""`, "[".repeat(200) + "]".repeat(200))
  expect harmonics_from(`"thd_percent": 60, "harmonics": ` + written) == :unreadable
}

test "a THD that isn't a number from 0 to 500 is unreadable" {
  written = each("-0.04", "500.04", "1e999", `"60"`, "false", "[60]")
  expect harmonics_from(`"thd_percent": ` + written) == :unreadable
}

test "whatever is given as harmonics, the phase is kept and isn't asked for again" (
  value: json.Sample,
) {
  _ = harmonics_from(each(`"harmonics": `, `"thd_percent": `) + value.tree().json())
}

test "a NaN or a repeated key spoils the whole answer, even among the harmonics" {
  members = each(`"thd_percent": NaN`, `"thd_percent": 5, "thd_percent": 90`)
  reply = ask_card(web.reply(200, `{"L1": {"amps": 20, "degrees": 0, ` + members + "\}\}"))
  expect reply.answer == :failed("the card's answer isn't JSON") and reply.is_worth_retrying
}

// ## Drawn phases

fn Sinusoid.members(self) -> Text { "\"amps\": {@amps}, \"degrees\": {@angle}" }

fn list_member(spectrum: Spectrum) -> Text {
  entries = spectrum.map((order, harmonic) => "\{\"order\": {order}, {harmonic.members()}\}")
  member("harmonics", "[" + entries.join(", ") + "]")
}

test "a phase is read just as its card wrote it, with a list, a THD, both or neither" (
  fundamental: Sinusoid,
  spectrum: Spectrum,
  thd: Thd,
) {
  (members, harmonics): (Text, Harmonics) = each(
    (list_member(spectrum), :listed(spectrum, none)),
    (member("thd_percent", "{thd}"), :thd(thd)),
    (list_member(spectrum) + member("thd_percent", "{thd}"), :listed(spectrum, thd)),
    ("", :not_given),
  )
  expect ask_card(web.reply(200, "\{\"L1\": \{{fundamental.members()}{members}\}\}")).answer
    == :reading(Reading { l1: Phase { fundamental, harmonics }, l2: none, l3: none })
}

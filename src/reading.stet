// A rack's three phases, and how they're read from the JSON that its card sends.
import json
import ./harmonics { Harmonics, Order, Percent, Phase, Spectrum, Thd }
import ./phasor { Sinusoid }

// A phase is none if the card left it out, or gave something that can't be a measurement.
pub data Reading { l1: Phase?, l2: Phase?, l3: Phase? }

pub fn Reading.from_json(body: json.Node) -> Reading {
  Reading { l1: phase_in(body.at("L1")), l2: phase_in(body.at("L2")), l3: phase_in(body.at("L3")) }
}

fn phase_in(node: json.Node) -> Phase? {
  // A phase that has current but no angle is missing.
  claim if result is not none and node.at("degrees").as_float() is none {
    node.at("amps").as_float() == 0.0
  }

  Phase { fundamental: try sinusoid_in(node), harmonics: harmonics_in(node) }
}

fn sinusoid_in(node: json.Node) -> Sinusoid? {
  amps = node.at("amps")
  degrees = node.at("degrees")
  if not degrees.has_value() and is_exactly_zero(amps) { return Sinusoid { amps: 0, angle: 0.0 } }
  Sinusoid.measured(try amps.as_float(), try degrees.as_float())
}

// A number as small as 1e-999 is read as 0.0 too, so the digits before any exponent decide.
fn is_exactly_zero(node: json.Node) -> Bool {
  node.as_float() == 0.0 and not node.json().lower_ascii().cut('e').0.bytes.any(c => c is '1'..='9')
}

// Nothing replaces a list that's unreadable, and a THD that's unreadable doesn't spoil a list.
fn harmonics_in(phase: json.Node) -> Harmonics {
  list = phase.at("harmonics")
  thd = phase.at("thd_percent")
  if list.has_value() {
    return :listed(spectrum_in(list) else return :unreadable, thd_in(thd))
  }

  if thd.has_value() { :thd(thd_in(thd) else return :unreadable) } else { :not_given }
}

fn spectrum_in(list: json.Node) -> Spectrum? {
  var spectrum = Spectrum()
  for entry in try list.as_list() {
    order = try order_in(entry.at("order"))
    if spectrum.has(order) { return none }
    spectrum[order] = try sinusoid_in(entry)
  }

  spectrum
}

// `as_int` would refuse 3.0, which is whole.
fn order_in(node: json.Node) -> Order? {
  number = try node.as_float()
  if number != number.floor() { return none }
  Order.of(try number.to_int())
}

fn thd_in(node: json.Node) -> Thd? {
  percent = try node.as_float()
  if not (0.0 <= percent <= 500.0) { return none }
  Thd.of(try Percent.from_float(percent, :half_up))
}

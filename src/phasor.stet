// Currents as phasors, and the neutral current that three phases add up to.

// Magnitudes are exact hundredths of an amp, so that the rounding of floats can't push a neutral
// that equals its rating over it.
pub type Amps = Decimal(2)

// The upper bound is far beyond any rack. It only keeps the floats accurate to well within 0.01 A.
pub type PhaseAmps = Amps where 0 <= it <= 1_000_000
pub type NeutralAmps = Amps where 0 <= it <= 3_000_000

pub type Degrees = F64 where 0.0 <= it < 360.0

pub data Phase { amps: PhaseAmps, angle: Degrees }
pub data Neutral { amps: NeutralAmps, angle: Degrees }

data Phasor { real: F64, imaginary: F64 }
Phasor is vector

fn normalize(degrees: F64) -> F64 {
  require degrees.is_finite()

  // The prover needs a range. Beyond it, the rule is left to the check on Degrees.
  claim if degrees.abs() <= 1e9 { 0.0 <= result < 360.0 }

  degrees.floor_mod(360.0)
}

// Returns none unless the numbers could be a measurement.
pub fn Phase.measured(amps: F64, degrees: F64) -> Phase? {
  if amps < 0.0 or not degrees.is_finite() { return none }
  magnitude = try PhaseAmps.of(try Amps.from_float(amps, :half_up))
  Phase { amps: magnitude, angle: normalize(degrees) }
}

// The phasor is in hundredths of an amp.
fn Phase.phasor(self) -> Phasor {
  radians = @angle.to_radians()
  Phasor { real: radians.cos(), imaginary: radians.sin() } * F64(@amps.units)
}

pub fn neutral(l1: Phase, l2: Phase, l3: Phase) -> Neutral {
  claim result.amps <= l1.amps + l2.amps + l3.amps

  sum = l1.phasor() + l2.phasor() + l3.phasor()
  hundredths = sum.real.hypot(sum.imaginary).round().to_int(0, (l1.amps + l2.amps + l3.amps).units)
    else panic("a sum of phasors is no longer than the phasors laid end to end")

  // When the phases cancel, the direction of what's left is only rounding noise.
  angle = if hundredths == 0 { 0.0 } else { sum.imaginary.atan2(sum.real).to_degrees() }
  Neutral { amps: Amps.units(hundredths), angle: normalize(angle) }
}

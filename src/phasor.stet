// Currents as phasors, and what three of one frequency add up to.

// Magnitudes are exact hundredths of an amp, so that the rounding of floats can't push a neutral
// that equals its rating over it.
pub type Amps = Decimal(2)

// The upper bound is far beyond any rack. It only keeps the floats accurate to well within 0.01 A.
pub type MeasuredAmps = Amps where 0 <= it <= 1_000_000
pub type SumAmps = Amps where 0 <= it <= 3_000_000

pub type Degrees = F64 where 0.0 <= it < 360.0

// A current at one frequency: a phase's fundamental, or one of its harmonics.
pub data Sinusoid { amps: MeasuredAmps, angle: Degrees }
pub data Sum { amps: SumAmps, angle: Degrees }

data Phasor { real: F64, imaginary: F64 }
Phasor is vector

fn normalize(degrees: F64) -> F64 {
  require degrees.is_finite()

  // The prover needs a range. Beyond it, the rule is left to the check on Degrees.
  claim if degrees.abs() <= 1e9 { 0.0 <= result < 360.0 }

  degrees.floor_mod(360.0)
}

// Returns none unless the numbers could be a measurement.
pub fn Sinusoid.measured(amps: F64, degrees: F64) -> Sinusoid? {
  if amps < 0.0 or not degrees.is_finite() { return none }
  magnitude = try MeasuredAmps.of(try Amps.from_float(amps, :half_up))
  Sinusoid { amps: magnitude, angle: normalize(degrees) }
}

// The phasor is in hundredths of an amp.
fn Sinusoid.phasor(self) -> Phasor {
  radians = @angle.to_radians()
  Phasor { real: radians.cos(), imaginary: radians.sin() } * F64(@amps.units)
}

pub fn sum(l1: Sinusoid, l2: Sinusoid, l3: Sinusoid) -> Sum {
  claim result.amps <= l1.amps + l2.amps + l3.amps

  total = l1.phasor() + l2.phasor() + l3.phasor()
  hundredths = total.real.hypot(total.imaginary)
      .round()
      .to_int(0, (l1.amps + l2.amps + l3.amps).units)
    else panic("a sum of phasors is no longer than the phasors laid end to end")

  // When the phases cancel, the direction of what's left is only rounding noise.
  angle = if hundredths == 0 { 0.0 } else { total.imaginary.atan2(total.real).to_degrees() }
  Sum { amps: Amps.units(hundredths), angle: normalize(angle) }
}

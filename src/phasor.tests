fn phase(amps: F64, degrees: F64) -> Sinusoid {
  Sinusoid.measured(amps, degrees) else panic("a test's phase is valid")
}

test "angles are brought into one turn" {
  expect normalize(0.0) == 0.0
  expect normalize(359.5) == 359.5
  expect normalize(360.0) == 0.0
  expect normalize(-120.0) == 240.0
  expect normalize(840.0) == 120.0
  expect normalize(-720.0) == 0.0

  // Adding 360 to this would round to a full turn.
  expect normalize(-1e-20) == 0.0
}

test "any finite angle can be normalized, and once is enough" (degrees: F64) {
  if not degrees.is_finite() { return }
  angle = normalize(degrees)
  expect 0.0 <= angle < 360.0 and normalize(angle) == angle
}

test "a measurement is rounded to a hundredth of an amp" {
  expect phase(12.3456, -90.0) == Sinusoid { amps: 12.35, angle: 270.0 }
}

test "numbers that can't be a measurement are refused" {
  expect Sinusoid.measured(each(-0.001, -5.0, 1_000_000.01, 1e300, F64.nan()), 0.0) is none
  expect Sinusoid.measured(1.0, each(F64.nan(), F64.infinity())) is none
}

test "a balanced load has no neutral current" {
  current = sum(phase(16.0, 0.0), phase(16.0, -120.0), phase(16.0, 120.0))
  expect current == Sum { amps: 0, angle: 0.0 }
}

test "a single loaded phase returns through the neutral" {
  current = sum(phase(0.0, 0.0), phase(20.0, 250.0), phase(0.0, 120.0))
  expect current.amps == 20 and current.angle.is_near(250.0, 1e-9)
}

test "two equal phases give exactly that current, at any rotation" {
  turn = F64(each(0..360))
  expect sum(phase(32.0, turn), phase(32.0, turn + 120.0), phase(0.0, 0.0)).amps == 32
}

test "currents that are in step add up in full" (a: MeasuredAmps, b: MeasuredAmps, angle: Degrees) {
  largest = Sinusoid { amps: 1_000_000, angle }
  expect sum(Sinusoid { amps: a, angle }, Sinusoid { amps: b, angle }, largest).amps
    == a + b + largest.amps
}

test "the magnitude agrees with the law of cosines" (l1: Sinusoid, l2: Sinusoid, l3: Sinusoid) {
  var square = 0.0
  for a in [l1, l2, l3] {
    for b in [l1, l2, l3] {
      square += F64(a.amps.units) * F64(b.amps.units) * (a.angle - b.angle).to_radians().cos()
    }
  }

  // The neutral is within half a hundredth. The model's own error grows with the squares.
  got = F64(sum(l1, l2, l3).amps.units)
  slack = F64((l1.amps + l2.amps + l3.amps).units).powi(2) * 1e-14
  expect max(got - 0.5, 0.0).powi(2) - slack <= square <= (got + 0.5).powi(2) + slack
}

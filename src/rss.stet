// The root of the sum of squares, which is how currents of different frequencies combine.
import ./phasor { Amps }

// The square of this many hundredths still fits in an Int.
pub type RmsAmps = Amps where 0 <= it <= 30_000_000

// In square hundredths of an amp.
pub spec fn squares(parts: [Amps]) -> Int {
  claim result >= 0

  parts.sum(part => part.units * part.units)
}

// Whether the exact RSS of these parts is at most `limit`.
pub spec fn is_within(parts: [Amps], limit: Amps) -> Bool {
  limit >= 0 and squares(parts) <= limit.units * limit.units
}

// Rounded up to 0.01 A.
pub fn of(parts: [Amps]) -> RmsAmps {
  proved require is_within(parts, 30_000_000)

  claim never panics
  claim is_within(parts, result)
  claim every part in parts { part <= result }
  claim every limit: Amps {
    if is_within(parts, limit) { result <= limit }
  }

  var square = 0
  for at, part in parts {
    invariant square >= 0 and square + squares(parts[at..]) == squares(parts)

    prove squares(parts[at..]) == part.units * part.units + squares(parts[at + 1..])
    square += part.units * part.units
  }

  root = square.isqrt()
  Amps.units(if root * root == square { root } else { root + 1 })
}

// Up to 64 parts are within 8 times the largest.
pub proof fn few_parts_are_within(parts: [Amps], largest: Amps) {
  require parts.size <= 64, largest >= 0, every part in parts { 0 <= part <= largest }
  claim is_within(parts, largest * 8)

  prove every part in parts { part.units * part.units <= largest.units * largest.units }
  prove squares(parts) <= parts.size * (largest.units * largest.units)
}

spec fn dot(a: [Amps], b: [Amps]) -> Int {
  if a.is_empty() or b.is_empty() { return 0 }
  a[0].units * b[0].units + dot(a[1..], b[1..])
}

proof fn weighted_products(a: [Amps], b: [Amps], p: Int, q: Int) {
  require a.size == b.size
  claim 2 * p * q * dot(a, b) <= q * q * squares(a) + p * p * squares(b)
  claim if squares(a) == 0 or squares(b) == 0 { dot(a, b) == 0 }

  if a.size > 0 {
    weighted_products(a[1..], b[1..], p, q)
    x = a[0].units
    y = b[0].units
    prove squares(b) == y * y + squares(b[1..])
    prove (q * x - p * y) * (q * x - p * y) >= 0
  }
}

proof fn cauchy_schwarz(a: [Amps], b: [Amps], p: Amps, q: Amps) {
  require a.size == b.size, is_within(a, p), is_within(b, q)
  claim dot(a, b) <= p.units * q.units

  weighted_products(a, b, p.units, q.units)
  prove q.units * q.units * squares(a) <= q.units * q.units * p.units * p.units
}

// Each item of `sums` is at most the three parts at its position, laid end to end.
pub spec fn is_bounded_by(sums: [Amps], a: [Amps], b: [Amps], c: [Amps]) -> Bool {
  a.size == sums.size
    and b.size == sums.size
    and c.size == sums.size
    and every i, total in sums { 0 <= total <= a[i] + b[i] + c[i] }
}

proof fn expanded(sums: [Amps], a: [Amps], b: [Amps], c: [Amps]) {
  require is_bounded_by(sums, a, b, c)
  claim squares(sums)
    <= squares(a) + squares(b) + squares(c) + 2 * (dot(a, b) + dot(a, c) + dot(b, c))

  if sums.size > 0 {
    expanded(sums[1..], a[1..], b[1..], c[1..])
    total = a[0].units + b[0].units + c[0].units
    prove sums[0].units * sums[0].units <= total * total
  }
}

// The RSS of sums is no more than the sum of the RSSs.
pub proof fn triangle_inequality(
  sums: [Amps],
  a: [Amps],
  b: [Amps],
  c: [Amps],
  p: Amps,
  q: Amps,
  r: Amps,
) {
  require is_bounded_by(sums, a, b, c), is_within(a, p), is_within(b, q), is_within(c, r)
  claim is_within(sums, p + q + r)

  expanded(sums, a, b, c)
  cauchy_schwarz(a, b, p, q)  // These bound the three cross terms.
  cauchy_schwarz(a, c, p, r)
  cauchy_schwarz(b, c, q, r)  // The prover can do without the last, but a reader can't.
}

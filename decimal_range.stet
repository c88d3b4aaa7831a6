// Divides a range of floats as the decimals that a person wrote for its ends. In floats, halfway
// from 0.1 to 0.5 is 0.30000000000000004, which would leave a key of 0.3 under its edge.

// A float keeps any decimal of 15 digits. An end that needs more has probably been through
// arithmetic, as 0.1 + 0.2 has, and its last digits are noise.
type Digits = Int where -1_000_000_000_000_000 < it < 1_000_000_000_000_000

// Each end is its digits times ten to the exponent.
pub type DecimalRange { lowest: Digits, highest: Digits, exponent: Int }

// Returns none if an end has too many digits when both are written to the same place.
pub fn between(lowest: F64, highest: F64) -> DecimalRange? {
  (low_digits, low_exponent) = try lowest.decimal_digits()
  (high_digits, high_exponent) = try highest.decimal_digits()

  // Zero can be written to any place.
  exponent = match (low_digits, high_digits) {
    (0, _) => high_exponent
    (_, 0) => low_exponent
    else => min(low_exponent, high_exponent)
  }

  DecimalRange {
    lowest: try add_zeros(low_digits, low_exponent - exponent),
    highest: try add_zeros(high_digits, high_exponent - exponent),
    exponent,
  }
}

fn add_zeros(digits: Int, zeros: Int) -> Digits? {
  if digits == 0 { return 0 }
  Digits.of(try digits.checked_mul(try 10.checked_pow(zeros)))
}

// Returns the float for the number that's part / parts of the way along, or none if it has none.
pub fn DecimalRange.cut(self, part: Int, parts: Int) -> F64? {
  require 0 < part < parts

  // The quotient is written out to 36 places, far more than a float holds, so that reading it is
  // the only rounding that counts. The package big could do this, but isn't proved not to panic.
  numerator = i128(@lowest) * (parts - part) + i128(@highest) * part
  sign = if numerator < 0 { "-" } else { "" }
  var text = "{sign}{numerator.abs() / parts}.", rest = numerator.abs() % parts
  for _ in 0..2 {
    scaled = rest * 1_000_000_000_000_000_000
    text.add(Int(scaled / parts).zero_pad(18))
    rest = scaled % parts
  }

  "{text}e{@exponent}".to_float()
}

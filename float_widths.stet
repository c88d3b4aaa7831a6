// Divides a range of floats into equal parts. `float_cuts` uses the first of three methods that
// applies.
//
// 1. If a bin would be only a few floats wide, rounding to the nearest float could lose it. So the
//    floats are counted off, and cut as whole numbers are.
// 2. If both ends are decimals of up to 15 digits, the range is divided exactly as those decimals.
//    In floats, halfway from 0.1 to 0.5 is 0.30000000000000004, which would leave a key of 0.3
//    under its edge.
// 3. Otherwise it's divided in floats, and each cut moves to a short decimal if there's one within
//    its rounding error.

import ./bounds { Owner }
import ./whole_widths { whole_cuts }

// A bin that's fewer spacings wide than this takes method 1. Past a power of two, floats are two
// spacings apart, so a bin needs two to be sure of holding one, and rounding may take one more from
// each of its ends.
const narrow_bin_spacings = 4

// Returns the cuts in order. They may repeat.
pub fn float_cuts(lowest: F64, highest: F64, count: Int, owner: Owner) -> List<F64> {
  require count >= 1

  claim result.size < count

  if lowest == highest { return [] }

  // Every float in the range is a whole number of spacings from its start.
  spacing = least_spacing(lowest, highest)
  if ((highest - lowest) / spacing).to_int(low: 0) is some(spacings)
      and spacings / narrow_bin_spacings < count {
    return whole_cuts(0, spacings, count, owner)
      .map(cut => add_rounding(lowest, F64(cut) * spacing, owner))
  }

  decimals = as_decimals(lowest, highest)
  List.filled_by(count - 1, i => {
    decimals?.cut(i + 1, count) else rounded_cut(lowest, highest, F64(i + 1), F64(count))
  })
}

// Method 1: bins of only a few floats.

// Returns the least distance between two floats in a range. They're closest where it's nearest
// to 0.
fn least_spacing(lowest: F64, highest: F64) -> F64 {
  least = max(0.0, max(lowest, -highest))
  least.nextafter(F64.infinity()) - least
}

// Past a power of two, floats are two spacings apart. A cut that falls between them is rounded
// toward the side that owns it.
fn add_rounding(lowest: F64, offset: F64, owner: Owner) -> F64 {
  cut = lowest + offset
  match owner {
    :above if cut - lowest < offset => cut.nextafter(F64.infinity())
    :below if cut - lowest > offset => cut.nextafter(-F64.infinity())
    else => cut
  }
}

// Method 2: ends that are short decimals.

// A float keeps any decimal of 15 digits. An end that needs more has probably been through
// arithmetic, as 0.1 + 0.2 has, and its last digits are noise.
type Digits = Int where -1_000_000_000_000_000 < it < 1_000_000_000_000_000

// Each end is its digits times ten to the exponent.
type DecimalRange { lowest: Digits, highest: Digits, exponent: Int }

// Returns none if an end has too many digits when both are written to the same place.
fn as_decimals(lowest: F64, highest: F64) -> DecimalRange? {
  (low_digits, low_exponent) = try lowest.decimal_digits()
  (high_digits, high_exponent) = try highest.decimal_digits()

  // Zero can be written to any place.
  exponent = match (low_digits, high_digits) {
    (0, _) => high_exponent
    (_, 0) => low_exponent
    else => min(low_exponent, high_exponent)
  }

  DecimalRange {
    lowest: try add_zeros(low_digits, low_exponent - exponent),
    highest: try add_zeros(high_digits, high_exponent - exponent),
    exponent,
  }
}

fn add_zeros(digits: Int, zeros: Int) -> Digits? {
  if digits == 0 { return 0 }
  Digits.of(try digits.checked_mul(try 10.checked_pow(zeros)))
}

// Returns the float for the number that's part / parts of the way along, or none if it has none.
fn DecimalRange.cut(self, part: Int, parts: Int) -> F64? {
  require 0 < part < parts

  // The quotient is written out to 36 places, far more than a float holds, so that reading it is
  // the only rounding that counts. The package big could do this, but isn't proved not to panic.
  numerator = i128(@lowest) * (parts - part) + i128(@highest) * part
  sign = if numerator < 0 { "-" } else { "" }
  var text = "{sign}{numerator.abs() / parts}.", rest = numerator.abs() % parts
  for _ in 0..2 {
    scaled = rest * 1_000_000_000_000_000_000
    text.add(Int(scaled / parts).zero_pad(18))
    rest = scaled % parts
  }

  "{text}e{@exponent}".to_float()
}

// Method 3: any other ends.

// A cut takes four operations, and each can round it by up to an epsilon of the larger end.
const roundings = 4.0

// In a narrow range the rounding error is a large part of a bin. So that bins stay even, a cut
// moves by at most one of this many parts of a bin's width.
const parts_of_a_bin = 1000.0

// A float near 1 has about 16 places. With many more than this, any cut of that size would be
// within its rounding error of some decimal, and would move by chance.
const most_places = 12

// Returns the cut that's part / parts of the way from lowest to highest, to within rounding.
fn rounded_cut(lowest: F64, highest: F64, part: F64, parts: F64) -> F64 {
  span = highest - lowest
  cut = if (span * parts).is_finite() {
    lowest + span * part / parts
  } else {
    lowest / parts * (parts - part) + highest / parts * part
  }

  rounding_error = roundings * F64.epsilon() * max(lowest.abs(), highest.abs())
  shortest_near(cut, min(rounding_error, span / parts / parts_of_a_bin))
}

// Prefers a short decimal, so that a key of 0.3 is on its edge, and not under 0.30000000000000004.
fn shortest_near(number: F64, tolerance: F64) -> F64 {
  for places in 0..=most_places {
    rounded = number.round_to(places) + 0.0  // Adding zero turns -0 into 0.
    if (rounded - number).abs() <= tolerance { return rounded }
  }

  number
}

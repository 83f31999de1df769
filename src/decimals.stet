// How the numbers in the points are rounded and written, and how much of the tolerance that takes.
// Once a number is in millionths, the rest is done in whole numbers, since as a float 1.005 is a
// little less than half way to 1.01.
import ./split { Tolerance }

pub type Decimals = Int where 0 <= it <= 6, "has to be a whole number from 0 to 6"

// The distance along an outline of millions of corners can have too many of these for an Int.
type Millionths = i128

const million = 1_000_000

// Returns the millionths in a 1 in the last place.
table last_place(decimals: Decimals) -> Int {
  0 => 1_000_000
  1 => 100_000
  2 => 10_000
  3 => 1000
  4 => 100
  5 => 10
  6 => 1
}

pub fn fixed(number: F64, decimals: Decimals) -> Text {
  claim has_decimals(result, decimals) and not is_negative_zero(result)

  spell(round(to_millionths(number), decimals), decimals)
}

// The fraction is scaled by itself, so that a large number keeps its last digits.
fn to_millionths(number: F64) -> Millionths {
  rounded = number.round_to(6)
  whole = rounded.to_int() else panic("no outline is that long")
  fraction = ((rounded - rounded.trunc()) * 1e6).round().to_int() else panic("it's a fraction")
  i128(whole) * million + fraction
}

fn round(number: Millionths, decimals: Decimals) -> Millionths {
  // It's the nearest number with these decimals, and a half goes away from zero.
  spec unit = million / power_of_ten(decimals)
  claim result % unit == 0 and -unit <= 2 * (result - number) <= unit
  claim if 2 * (result - number) == unit { number > 0 }
  claim if 2 * (result - number) == -unit { number < 0 }

  place = last_place(decimals)
  if place == 1 { return number }  // This saves the default a slow division.
  size = (number.abs() + place / 2) / place * place
  if number < 0 { -size } else { size }
}

fn spell(number: Millionths, decimals: Decimals) -> Text {
  proved require number % last_place(decimals) == 0
  claim has_decimals(result, decimals) and not is_negative_zero(result)

  whole = Int(number.abs() / million)
  fraction = Int(number.abs() - i128(whole) * million)
  var text = ""
  text.reserve("-1000000.000000".size)
  if number < 0 { text.push('-') }
  text.add_int(whole)
  if decimals > 0 {
    text.push('.')
    text.add_padded(fraction / last_place(decimals), decimals)
  }

  text
}

// Each leaves enough for splitting, however far the decimals move a point.
table least_tolerance(decimals: Decimals) -> F64 {
  0 => 1.0
  1 => 0.1
  2 => 0.01
  3 => 0.001
  4 => 0.0001
  5 => 0.00002
  6 => 0.00001
}

pub data TooFew { decimals: Decimals }

pub fn TooFew.message(self) -> Text {
  needed = least_tolerance(@decimals).without_exponent()
  "--decimals {@decimals} needs a --tolerance of at least {needed}; raise one of them"
}

// A chord moves no further than its ends do when they're rounded, so that much of the tolerance is
// kept back. Returns what's left for splitting the segments.
pub fn tolerance_for_splitting(tolerance: Tolerance, decimals: Decimals) -> Tolerance {
  claim never panics

  // There's room for the most that any point can move.
  claim if succeeds { result <= tolerance - max_shift(decimals) }
  claim if decimals == 6 { succeeds and result == tolerance }

  // These are the figures in README.md's table, and nothing else decides.
  claim fails == (tolerance < [1.0, 0.1, 0.01, 0.001, 0.0001, 0.00002, 0.00001][decimals])

  if tolerance < least_tolerance(decimals) { fail TooFew { decimals } }
  tolerance - max_shift(decimals)
}

// Returns how far a point may be written from where six decimals would put it. Each of three
// coordinates may move by half a last place, and the root of 3 is under 1.7321.
fn max_shift(decimals: Decimals) -> F64 {
  // So making room for it never loosens the tolerance.
  claim result >= 0.0

  F64(last_place(decimals) / 2) * 1.7321e-6
}

// What the claims mean.

spec fn power_of_ten(exponent: Int) -> Int {
  claim result >= 1

  if exponent <= 0 { 1 } else { 10 * power_of_ten(exponent - 1) }
}

// It's digits, perhaps after a minus sign, with a point before the last `count` unless that's 0.
spec fn has_decimals(text: [u8], count: Int) -> Bool {
  start = if text.first() == '-' { 1 } else { 0 }
  point = if count == 0 { text.size } else { text.size - count - 1 }
  start < point and every i in start..text.size {
    if i == point { text[i] == '.' } else { '0' <= text[i] <= '9' }
  }
}

spec fn is_negative_zero(text: [u8]) -> Bool {
  text.first() == '-' and not any byte in text { '1' <= byte <= '9' }
}

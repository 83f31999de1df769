// How the numbers in the points are rounded and written. Once a number is in millionths, the rest
// is done in whole numbers, since as a float 1.005 is a little less than half way to 1.01.
import vectors { Vec3, vec3 }

pub type Decimals = Int where 0 <= it <= 6, "has to be a whole number from 0 to 6"

// The distance along an outline of millions of corners can have too many of these for an Int.
type Millionths = i128

const million = 1_000_000

// Returns the millionths in a 1 in the last place.
table last_place(decimals: Decimals) -> Int {
  0 => 1_000_000
  1 => 100_000
  2 => 10_000
  3 => 1000
  4 => 100
  5 => 10
  6 => 1
}

pub fn fixed(number: F64, decimals: Decimals) -> Text {
  spell(round(to_millionths(number), decimals), decimals)
}

// Returns how far a point is written from where six decimals would put it.
pub fn shift(point: Vec3<F64>, decimals: Decimals) -> F64 {
  changes = [point.x, point.y, point.z].map(number => {
    before = to_millionths(number)
    F64(Int(round(before, decimals) - before))
  })

  vec3(changes[0], changes[1], changes[2]).length() / 1e6
}

// Each of three coordinates may move by half a last place, and the root of 3 is under 1.7321.
pub fn max_shift(decimals: Decimals) -> F64 { F64(last_place(decimals) / 2) * 1.7321e-6 }

// The fraction is scaled by itself, so that a large number keeps its last digits.
fn to_millionths(number: F64) -> Millionths {
  rounded = number.round_to(6)
  whole = rounded.to_int() else panic("no outline is that long")
  fraction = ((rounded - rounded.trunc()) * 1e6).round().to_int() else panic("it's a fraction")
  i128(whole) * million + fraction
}

fn round(number: Millionths, decimals: Decimals) -> Millionths {
  place = last_place(decimals)
  size = (number.abs() + place / 2) / place * place
  if number < 0 { -size } else { size }
}

// The number has to be rounded to these decimals already.
fn spell(number: Millionths, decimals: Decimals) -> Text {
  var text = ""
  if number < 0 { text.push('-') }
  text.add_int(Int(number.abs() / million))
  if decimals > 0 {
    text.push('.')
    text.add((Int(number.abs() % million) / last_place(decimals)).zero_pad(decimals))
  }

  text
}

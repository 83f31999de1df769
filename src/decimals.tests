import vectors { Vec3, vec3 }

test fixed {
  -1e-9, 6         => "0.000000"
  -0.0000016, 6    => "-0.000002"
  1e6, 6           => "1000000.000000"
  1.005, 2         => "1.01"
  -1.005, 2        => "-1.01"
  9.995, 2         => "10.00"
  1.0049996, 2     => "1.01"
  1.0049994, 2     => "1.00"
  1.4449, 2        => "1.44"
  -0.004, 2        => "0.00"
  -0.005, 2        => "-0.01"
  -0.0, 3          => "0.000"
  12.03, 4         => "12.0300"
  -0.4, 0          => "0"
  -2.5, 0          => "-3"
  999999.5, 0      => "1000000"
  2e13 + 0.0625, 3 => "20000000000000.063"
}

// The model starts from the six decimals that the standard library writes.
fn with_six_decimals(number: F64) -> Text { number.round_to(6).to_fixed(6) }

// Rounds those six decimals as on paper, a digit at a time.
fn rounded_by_hand(number: F64, decimals: Decimals) -> Text {
  written = with_six_decimals(number)
  all_digits = written.trim_prefix("-").replace(".", "")
  kept = all_digits.size - 6 + decimals
  var digits = copy all_digits.bytes[..kept]
  var carries = decimals < 6 and all_digits[kept] >= '5'
  for edit digit in reverse digits {
    if not carries { break }
    carries = digit == '9'
    digit = if carries { '0' } else { digit + 1 }
  }

  if carries { digits.insert(0, '1') }
  is_zero = digits.all(digit => digit == '0')
  if decimals > 0 { digits.insert(digits.size - decimals, '.') }
  if written.starts_with("-") and not is_zero { digits.insert(0, '-') }
  digits.utf8_lossy()
}

type Halvings = Int where 0 <= it <= 62

test "a number of any size is rounded to six decimals, and from there as on paper" (
  digits: Int,
  halvings: Halvings,
) {
  number = F64(digits) / (2.0).powi(halvings + 10)
  expect fixed(number, 6) == with_six_decimals(number)
  for decimals in 0..=6 {
    expect fixed(number, decimals) == rounded_by_hand(number, decimals)
  }
}

test "so is a number at or beside a half" (places: i16, decimals: Decimals) {
  half = (F64(places) + 0.5) / (10.0).powi(decimals)
  for nudge in [0.0, 1e-12, 4e-7, 5e-7, 6e-7, 1e-6] {
    for number in [half - nudge, half + nudge] {
      expect fixed(number, decimals) == rounded_by_hand(number, decimals)
    }
  }
}

// Returns how far a point is written from where six decimals would put it.
fn shift(point: Vec3<F64>, decimals: Decimals) -> F64 {
  changes = [point.x, point.y, point.z].map(number => {
    written = fixed(number, decimals).to_float() else panic("it's a number")
    written - number.round_to(6)
  })

  vec3(changes[0], changes[1], changes[2]).length()
}

test "a point's shift from its six decimals to what's written has a limit" (
  coordinates: [i32; 3],
  decimals: Decimals,
) {
  [x, y, z] = coordinates.map(count => F64(count) / 3e4) else panic("there are three")
  expect shift(vec3(x, y, z), decimals) <= max_shift(decimals)
}

test "a point can move as far as the limit" {
  decimals = each(0..=6)
  half = 0.5 / (10.0).powi(decimals)
  expect 0.9999 * max_shift(decimals)
    <= shift(vec3(half, -half, half), decimals)
    <= max_shift(decimals)
}

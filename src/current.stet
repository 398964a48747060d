// Amounts of current, and the two places where they're rounded.

import ./figures { Draw, Milliamps, Percent, Volts }

// What a room's currents are multiplied by, so that every draw is a whole number. 640 W at 120 V
// isn't a whole number of milliamps, but 120 times that current is.
pub type Scale = Volts

// A current in milliamps, times the room's scale.
pub type Scaled = i128

// Twice a scaled current. Half of an odd draw isn't a whole number, but twice that half is, so
// doubled loads can be added and shifted without any rounding.
pub type Doubled = i128

// A room with no voltage has no draws in watts, so its currents are whole already.
pub fn scale(voltage: Volts?) -> Scale { voltage else 1 }

pub fn scaled(draw: Draw, voltage: Volts?) -> Scaled {
  proved require draw is :milliamps(_) or voltage is not none

  match draw {
    :milliamps(milliamps) => i128(milliamps) * scale(voltage)
    :watts(watts) => i128(watts) * 1000  // Milliamps times volts are milliwatts.
  }
}

// Rounds down, so that a breaker is never allowed more than its share.
pub fn derate(rating: Milliamps, percent: Percent) -> Milliamps {
  claim result * 10_000 <= rating * percent.units < (result + 1) * 10_000

  // A breaker is never allowed more than its rating, and 100% is all of it.
  claim result <= rating
  claim if percent == 100 { result == rating }

  Int(i128(rating) * i128(percent.units) / 10_000)
}

// Rounds up, so that a load is never understated.
pub fn to_milliamps(load: Doubled, voltage: Volts?) -> Int {
  claim 2 * scale(voltage) * (result - 1) < load <= 2 * scale(voltage) * result

  milliamp = 2 * scale(voltage)
  whole = load / milliamp
  Int(if whole * milliamp < load { whole + 1 } else { whole })
}

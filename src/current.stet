// Exact currents, and the two places where a current is rounded.
//
// A load needn't be a whole number of milliamps, since two cords halve a draw, and a draw in watts
// is divided by the voltage. So loads are counted in ticks, which are small enough for both: a
// milliamp is 2 ticks for each of the room's volts. At 120 V, a server of 640 W draws 5333⅓ mA,
// which is 1,280,000 ticks, or 640,000 on each cord. Ticks are added and shifted with no rounding.
import ./figures { Draw, Milliamps, Percent, Volts, max_milliamps }

pub type Ticks = i128

// A room with no voltage has no draws in watts, so it only needs halves.
fn ticks_per_milliamp(voltage: Volts?) -> Int { 2 * (voltage else 1) }

// A watt draws 1000 / volts milliamps, so the volts cancel.
const ticks_per_watt = 2 * 1000

// Returns exactly half of a draw. The audit needs both that and the whole, and doubling an i128 is
// quicker than halving one. Half a milliamp is one tick for each volt.
pub fn half_in_ticks(draw: Draw, voltage: Volts?) -> Ticks {
  proved require draw is :milliamps(_) or voltage is not none

  match draw {
    :milliamps(milliamps) => i128(milliamps) * (voltage else 1)
    :watts(watts) => i128(watts) * (ticks_per_watt / 2)
  }
}

// Rounds up, so that a load is never understated.
pub fn to_milliamps(load: Ticks, voltage: Volts?) -> Int {
  claim ticks_per_milliamp(voltage) * (result - 1) < load <= ticks_per_milliamp(voltage) * result

  milliamp = ticks_per_milliamp(voltage)
  whole = load / milliamp
  Int(if whole * milliamp < load { whole + 1 } else { whole })
}

// Rounds down, so that a breaker is never allowed more than its share.
pub fn derate(rating: Milliamps, percent: Percent) -> Milliamps {
  claim result * 10_000 <= rating * percent.units < (result + 1) * 10_000

  // A breaker is never allowed more than its rating, and 100% is all of it.
  claim result <= rating
  claim if percent == 100 { result == rating }

  Int(i128(rating) * i128(percent.units) / 10_000)
}

// A running total of draws. It keeps the two units apart, since the size of a tick isn't known
// until the `voltage` line, and draws in amps may come before that.
pub type TotalDraw { milliamps: i128, watts: i128 }

pub fn TotalDraw.new() -> TotalDraw { TotalDraw { milliamps: 0, watts: 0 } }

pub fn TotalDraw.add(edit self, draw: Draw) {
  match draw {
    :milliamps(milliamps) => @milliamps += milliamps
    :watts(watts) => @watts += watts
  }
}

pub fn TotalDraw.is_too_large(self, voltage: Volts?) -> Bool {
  @watts * ticks_per_watt > (max_milliamps - @milliamps) * ticks_per_milliamp(voltage)
}

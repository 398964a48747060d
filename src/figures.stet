// The figures in a room's files: currents, powers, the voltage and the percentage. Each has a type,
// a function that reads it, and a spec function that says which words spell it.

// The most that a rating can be, or all of a room's draws together.
pub const max_milliamps = Int.max_value() / 2

pub type Milliamps = Int where 0 <= it <= max_milliamps

pub type Watts = Int where it >= 0
pub type Volts = Int where 1 <= it <= 1000

// What a device draws, in the unit that the file gives.
pub type Draw = milliamps(Milliamps) | watts(Watts)

type Amps = Decimal(3)
type Kilowatts = Decimal(3)
pub type Hundredths = Decimal(2)

// The part of its rating that a breaker may carry continuously.
pub type Percent = Hundredths where 0 < it <= 100

// Says that a word is a number and a unit, which come to exactly this current.
pub spec fn spells_milliamps(word: [u8], milliamps: Int) -> Bool {
  if word.strip_suffix("mA") is some(digits) { return parsed_int(digits) == milliamps }
  word.strip_suffix("A")?.utf8() is some(number)
    and number.size <= Size.max_items()
    and Amps.read(number)?.units == milliamps
}

pub spec fn spells_watts(word: [u8], watts: Int) -> Bool {
  if word.strip_suffix("kW") is some(figure) {
    return figure.utf8() is some(number)
      and number.size <= Size.max_items()
      and Kilowatts.read(number)?.units == watts
  }

  word.strip_suffix("W") is some(digits) and parsed_int(digits) == watts
}

pub spec fn spells_draw(word: [u8], draw: Draw) -> Bool {
  match draw {
    :milliamps(milliamps) => spells_milliamps(word, milliamps)
    :watts(watts) => spells_watts(word, watts)
  }
}

pub spec fn spells_percent(word: [u8], percent: Percent) -> Bool {
  word.strip_suffix("%")?.utf8() is some(number)
    and number.size <= Size.max_items()
    and Hundredths.read(number)?.units == percent.units
}

pub spec fn spells_volts(word: [u8], volts: Int) -> Bool {
  word.strip_suffix("V") is some(digits)
    and digits.size > 0
    and (every digit in digits { digit_of(digit) < 10 })
    and value_of_digits(digits, 10) == volts
}

pub type Unit = amps | watts | volt_amps

// Returns the unit that a draw was meant to be in, even if it's misspelled or can't be used, so
// that a wrong one gets the message that will help. Any word that isn't a power is taken for a
// current.
pub fn intended_unit(word: Str) -> Unit {
  match word.bytes {
    [.., 'V' | 'v', 'A' | 'a'] => :volt_amps
    [.., 'W' | 'w'] => :watts
    else => :amps
  }
}

// Reads "16A", "1.25A" or "1250mA". Anything finer than a milliamp is refused, and never rounded.
pub fn parse_milliamps(text: Str) -> Milliamps? {
  claim every milliamps: Milliamps { (result == milliamps) == spells_milliamps(text, milliamps) }

  if text.strip_suffix("mA") is some(digits) { return Milliamps.of(try digits.to_int()) }
  amps = try Amps.read(try text.strip_suffix("A"))
  Milliamps.of(amps.units)
}

// Reads "520W" or "1.04kW". A fraction of a watt is refused, and never rounded.
pub fn parse_watts(text: Str) -> Watts? {
  claim every watts: Watts { (result == watts) == spells_watts(text, watts) }

  if text.strip_suffix("kW") is some(number) {
    kilowatts = try Kilowatts.read(number)
    return Watts.of(kilowatts.units)
  }

  digits = try text.strip_suffix("W")
  Watts.of(try digits.to_int())
}

// Reads "80%" or "62.5%".
pub fn parse_percent(text: Str) -> Percent? {
  claim every percent: Percent { (result == percent) == spells_percent(text, percent) }

  Percent.of(try Hundredths.read(try text.strip_suffix("%")))
}

// Reads "208V".
pub fn parse_volts(text: Str) -> Volts? {
  claim every volts: Volts { (result == volts) == spells_volts(text, volts) }

  digits = try text.strip_suffix("V")
  Volts.of(try digits.to_u64())
}

// Writes 1250 as "1.250 A".
pub fn format_amps(milliamps: Int) -> Text {
  claim result.bytes == fixed_point_text(milliamps, 3) + " A"

  "{Amps.units(milliamps)} A"
}

test "a current is read in amps or milliamps" {
  expect parse_milliamps("16A") == 16_000
  expect parse_milliamps("1.25A") == 1250
  expect parse_milliamps("0.001A") == 1
  expect parse_milliamps("1250mA") == 1250
  expect parse_milliamps("1e3A") == 1_000_000
  expect parse_milliamps("0A") == 0
  expect parse_milliamps("4611686018427387903mA") == max_milliamps
}

test "a current needs a unit, and has to be whole milliamps" {
  expect parse_milliamps(each("", "16", "A", "mA", "16a", "16MA", "1,5A", "1.0005A", "1.5mA"))
    is none
}

test "a current can't be negative or too large to add up" {
  expect parse_milliamps(each("-1A", "-1mA", "4611686018427387904mA", "99999999999999999999A"))
    is none
}

test "a current that's written reads back the same" (milliamps: Milliamps) {
  expect parse_milliamps(format_amps(milliamps).replace(" ", "")) == milliamps
}

test "a current is written to the milliamp" {
  expect format_amps(16_000) == "16.000 A"
  expect format_amps(-1) == "-0.001 A"
}

test "a percentage is above 0 and at most 100" {
  expect parse_percent("80%")?.units == 8000
  expect parse_percent("0.01%")?.units == 1
  expect parse_percent("100%")?.units == 10_000
  expect parse_percent(each("80", "0.8", "%", "0%", "-5%", "100.01%", "66.666%")) is none
}

test "a power is read in watts or kilowatts" {
  expect parse_watts("520W") == 520
  expect parse_watts("1.04kW") == 1040
  expect parse_watts("3kW") == 3000
  expect parse_watts("0.001kW") == 1
  expect parse_watts(each("0W", "0kW")) == 0
}

test "a power needs its exact unit, and has to be whole watts" {
  expect parse_watts(each("W", "kW", "520", "520w", "1KW", "1kw", "1mW", "1MW", "520VA")) is none
  expect parse_watts(each("350.5W", "350.0W", "1.0405kW", "1,040W", "-1W", "-1kW")) is none
  expect parse_watts(each("9223372036854775808W", "9223372036854776kW")) is none
}

test "a draw's unit is told by how it ends, in capitals or not" {
  expect intended_unit(each("16A", "1250mA", "16a", "16", "208V", "")) == :amps
  expect intended_unit(each("520W", "1.04kW", "520w", "W")) == :watts
  expect intended_unit(each("700VA", "0.7kVA", "700va", "700Va", "VA")) == :volt_amps
}

test "a voltage is whole volts, from 1 to 1000" {
  expect parse_volts("208V") == 208
  expect parse_volts("1V") == 1
  expect parse_volts("1000V") == 1000
  expect parse_volts(each("0V", "1001V", "-208V", "18446744073709551824V")) is none
  expect parse_volts(each("V", "208", "208v", "208.0V", "+208V", "2e2V", "1kV", "208VAC")) is none
}

// What can be wrong with a room's files, and the message for each mistake.
import ./figures

pub table Statement | form: Str {
  continuous        | "continuous PERCENT"
  voltage           | "voltage VOLTAGE"
  feeds             | "feeds NAME NAME"
  breaker           | "breaker NAME RATING from PARENT"
  transfer          | "transfer NAME RATING from PREFERRED BACKUP"
  device            | "device NAME DRAW on BREAKER [BREAKER]"
  accept            | "accept DEVICE up to NAME"
}

pub type Problem =
  | not_utf8
  | stray_line_break
  | unknown_statement(Text)
  | malformed(Statement)
  | repeated(Statement)
  | missing(Statement)
  | bad_percent(Text)
  | bad_voltage(Text)
  | bad_current(Text)
  | bad_power(Text)
  | in_volt_amps(Text)
  | no_voltage
  | unprintable_name
  | invisible_char(shown_name: Text)
  | name_taken(Text)
  | unknown_source(Text)
  | plugged_into_feed(Text)
  | too_much_draw
  | unknown_device(Text)
  | signed_off_twice(Text)
  | stale_sign_off(device: Text, top: Text)

// `file` is a position among the files, and `line` counts from 1 within that file.
pub data Place { file: Size, line: Int }

// `place` is none if the problem is with the room as a whole.
pub data Mistake { place: Place?, problem: Problem }

// Takes a name for each file that was parsed.
pub fn Mistake.message(self, file_names: [Text]) -> Text {
  place = @place else return @problem.message()
  on_line = "line {place.line}: {@problem.message()}"
  if file_names.size == 1 { on_line } else { "{file_names[place.file]}: {on_line}" }
}

fn Problem.message(self) -> Text {
  match self {
    :not_utf8 => "this isn't UTF-8 text"
    :stray_line_break => "there's a line break here other than LF or CR LF"
    :unknown_statement(word) =>
      "expected continuous, voltage, feeds, breaker, transfer, device or accept, but found `{word}`"
    :malformed(statement) => "expected `{statement.form}`"
    :repeated(statement) => "there's already a `{statement.name}` line"
    :missing(statement) => "the file needs a line `{statement.form}`"
    :bad_percent(word) =>
      "`{word}` isn't a percentage from 0.01% to 100%, with at most two decimals"
    :bad_voltage(word) => "`{word}` isn't a voltage such as 208V, in whole volts from 1 to 1000"
    :bad_current(word) => {
      "`{word}` isn't a current such as 16A, 1.25A or 1250mA, "
        + "in whole milliamps from 0 to {figures.max_milliamps}"
    }
    :bad_power(word) => {
      "`{word}` isn't a power such as 520W or 1.04kW, in whole watts from 0 to {Int.max_value()}"
    }
    :in_volt_amps(word) => {
      "in place of `{word}`, write the volt-amps figure with W or kW as the unit, "
        + "and not the datasheet's watts"
    }
    :no_voltage => "a draw in watts needs a `voltage` line above it"
    :unprintable_name => "a name can't contain a control character"
    :invisible_char(shown_name) => "the name `{shown_name}` has an invisible character"
    :name_taken(name) => "the name `{name}` is already taken"
    :unknown_source(name) =>
      "no feed, breaker or transfer switch named `{name}` comes before this line"
    :plugged_into_feed(name) => "`{name}` is a feed, and a device has to plug into a breaker"
    :too_much_draw => "the draws add up to more than {figures.max_milliamps}mA"
    :unknown_device(name) => "no device named `{name}` comes before this line"
    :signed_off_twice(name) => "there's already an `accept` line for `{name}`"
    :stale_sign_off(device, top) =>
      "`{device}` doesn't go dark when `{top}` fails, so there's no such risk to accept"
  }
}

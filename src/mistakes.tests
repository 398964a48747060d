// Each message is spelled out here. The other tests say which problem they expect.

test "each problem has its message" {
  cases: List<(Problem, Text)> = [
    (:not_utf8, "this isn't UTF-8 text"),
    (:stray_line_break, "there's a line break here other than LF or CR LF"),
    (
      :unknown_statement("server"),
      "expected continuous, voltage, feeds, breaker, transfer, device or accept, but found `server`",
    ),
    (:malformed(:continuous), "expected `continuous PERCENT`"),
    (:malformed(:voltage), "expected `voltage VOLTAGE`"),
    (:malformed(:feeds), "expected `feeds NAME NAME`"),
    (:malformed(:breaker), "expected `breaker NAME RATING from PARENT`"),
    (:malformed(:transfer), "expected `transfer NAME RATING from PREFERRED BACKUP`"),
    (:malformed(:device), "expected `device NAME DRAW on BREAKER [BREAKER]`"),
    (:malformed(:accept), "expected `accept DEVICE up to NAME`"),
    (:repeated(:continuous), "there's already a `continuous` line"),
    (:repeated(:voltage), "there's already a `voltage` line"),
    (:repeated(:feeds), "there's already a `feeds` line"),
    (:missing(:continuous), "the file needs a line `continuous PERCENT`"),
    (:missing(:feeds), "the file needs a line `feeds NAME NAME`"),
    (:bad_percent("0.8"), "`0.8` isn't a percentage from 0.01% to 100%, with at most two decimals"),
    (:bad_voltage("0V"), "`0V` isn't a voltage such as 208V, in whole volts from 1 to 1000"),
    (
      :bad_current("4kW"),
      "`4kW` isn't a current such as 16A, 1.25A or 1250mA, "
        + "in whole milliamps from 0 to 4611686018427387903",
    ),
    (
      :bad_power("520w"),
      "`520w` isn't a power such as 520W or 1.04kW, in whole watts from 0 to 9223372036854775807",
    ),
    (
      :in_volt_amps("700VA"),
      "in place of `700VA`, write the volt-amps figure with W or kW as the unit, "
        + "and not the datasheet's watts",
    ),
    (:no_voltage, "a draw in watts needs a `voltage` line above it"),
    (:too_much_draw, "the draws add up to more than 4611686018427387903mA"),
    (:unprintable_name, "a name can't contain a control character"),
    (:invisible_char("rack1-a<U+200B>"), "the name `rack1-a<U+200B>` has an invisible character"),
    (:name_taken("B"), "the name `B` is already taken"),
    (
      :unknown_source("rack9-b"),
      "no feed, breaker or transfer switch named `rack9-b` comes before this line",
    ),
    (:plugged_into_feed("B"), "`B` is a feed, and a device has to plug into a breaker"),
    (:unknown_device("new"), "no device named `new` comes before this line"),
    (:signed_off_twice("mgmt"), "there's already an `accept` line for `mgmt`"),
    (
      :stale_sign_off("kvm", "A"),
      "`kvm` doesn't go dark when `A` fails, so there's no such risk to accept",
    ),
  ]
  for (problem, message) in cases {
    expect Mistake { place: none, problem }.message(["room.txt"]) == message
    expect Mistake { place: Place { file: 0, line: 4 }, problem }.message(["room.txt"])
      == "line 4: {message}"
  }
}

import ./layout

const two_strips = "continuous 80%\nfeeds A B\nbreaker a 20A from A\nbreaker b 30A from B\n"

fn report_of(devices: Str) -> Text {
  room = layout.parse(two_strips + devices)
  render(room, audit.run(room))
}

test "a layout that passes shows each breaker's headroom" {
  expect report_of("device web 10A on a b") == """
    2 breakers and 1 device. A breaker's limit is 80% of its rating.

    Name    Rating     Limit   Normal     Worst  Headroom  Worst case
    A            -         -  5.000 A  10.000 A         -  Feed B fails
    B            -         -  5.000 A  10.000 A         -  Feed A fails
    a     20.000 A  16.000 A  5.000 A  10.000 A   6.000 A  Feed B fails
    b     30.000 A  24.000 A  5.000 A  10.000 A  14.000 A  Feed A fails

    PASS: no overloaded breakers and no dark devices, in normal running and 6 single failures.

    """
}

test "a layout that fails lists each problem under its cause, and counts it once" {
  expect report_of("device web 1mA on b a\ndevice tape 16A on a") == """
    2 breakers and 2 devices. A breaker's limit is 80% of its rating.

    Name    Rating     Limit    Normal     Worst  Headroom  Worst case
    A            -         -  16.001 A  16.001 A         -  Normal running
    B            -         -   0.001 A   0.001 A         -  Normal running
    a     20.000 A  16.000 A  16.001 A  16.001 A  -0.001 A  Normal running
    b     30.000 A  24.000 A   0.001 A   0.001 A  23.999 A  Normal running

    Normal running:
      OVERLOAD  a carries 16.001 A, 0.001 A over its limit

    Feed A fails:
      DARK      tape

    Feed B fails:
      OVERLOAD  a carries 16.001 A, 0.001 A over its limit

    Breaker a fails:
      DARK      tape

    Breaker b fails:
      OVERLOAD  a carries 16.001 A, 0.001 A over its limit

    Power supply 1 of web fails:
      OVERLOAD  a carries 16.001 A, 0.001 A over its limit

    Power supply 1 of tape fails:
      DARK      tape

    FAIL: 1 overloaded breaker and 1 dark device, in normal running and 7 single failures.

    """
}

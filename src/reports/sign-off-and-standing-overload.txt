2 breakers and 1 device. A breaker's limit is 80% of its rating.

Name    Rating     Limit    Normal     Worst  Headroom  Worst case
A            -         -  16.001 A  16.001 A         -  Normal running
B            -         -   0.000 A   0.000 A         -  Normal running
a     20.000 A  16.000 A  16.001 A  16.001 A  -0.001 A  Normal running
b     20.000 A  16.000 A   0.000 A   0.000 A  16.000 A  Normal running

Normal running:
  OVERLOAD  a carries 16.001 A, 0.001 A over its limit

Accepted risks:
  ACCEPTED  web goes dark in 2 failures, up to A

FAIL: 1 overloaded breaker and 0 dark devices, apart from 1 accepted risk, in normal running and 6 single failures.

2 breakers and 1 device. A breaker's limit is 62.5% of its rating.

Name   Rating    Limit   Normal    Worst  Headroom  Worst case
A           -        -  0.501 A  1.001 A         -  Feed B fails
B           -        -  0.501 A  1.001 A         -  Feed A fails
a     0.801 A  0.500 A  0.501 A  1.001 A  -0.501 A  Feed B fails
b     2.000 A  1.250 A  0.501 A  1.001 A   0.249 A  Feed A fails

Normal running:
  OVERLOAD  a carries 0.501 A, 0.001 A over its limit

Feed B fails:
  OVERLOAD  a carries 1.001 A, 0.501 A over its limit

Breaker b fails:
  OVERLOAD  a carries 1.001 A, 0.501 A over its limit

Power supply 2 of web fails:
  OVERLOAD  a carries 1.001 A, 0.501 A over its limit

FAIL: 1 overloaded breaker and 0 dark devices, in normal running and 6 single failures.

2 breakers and 3 devices. A breaker's limit is 80% of its rating.

Name    Rating     Limit   Normal     Worst  Headroom  Worst case
A            -         -  9.250 A  18.500 A         -  Feed B fails
B            -         -  9.250 A  18.500 A         -  Feed A fails
a     20.000 A  16.000 A  9.250 A  18.500 A  -2.500 A  Feed B fails
b     20.000 A  16.000 A  9.250 A  18.500 A  -2.500 A  Feed A fails

Feed A fails:
  OVERLOAD  b carries 18.500 A, 2.500 A over its limit

Feed B fails:
  OVERLOAD  a carries 18.500 A, 2.500 A over its limit

Breaker a fails:
  OVERLOAD  b carries 18.500 A, 2.500 A over its limit

Breaker b fails:
  OVERLOAD  a carries 18.500 A, 2.500 A over its limit

FAIL: 2 overloaded breakers and 0 dark devices, in normal running and 10 single failures.

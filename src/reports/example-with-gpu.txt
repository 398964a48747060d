4 breakers and 4 devices. A breaker's limit is 80% of its rating.

Name       Rating     Limit   Normal     Worst  Headroom  Worst case
A               -         -  8.476 A  16.951 A         -  Feed B fails
B               -         -  8.476 A  16.951 A         -  Feed A fails
panel-a  60.000 A  48.000 A  8.476 A  16.951 A  31.049 A  Feed B fails
panel-b  60.000 A  48.000 A  8.476 A  16.951 A  31.049 A  Feed A fails
rack1-a  20.000 A  16.000 A  8.476 A  16.951 A  -0.951 A  Feed B fails
rack1-b  30.000 A  24.000 A  8.476 A  16.951 A   7.049 A  Feed A fails

Feed B fails:
  OVERLOAD  rack1-a carries 16.951 A, 0.951 A over its limit

Breaker panel-b fails:
  OVERLOAD  rack1-a carries 16.951 A, 0.951 A over its limit

Breaker rack1-b fails:
  OVERLOAD  rack1-a carries 16.951 A, 0.951 A over its limit

FAIL: 1 overloaded breaker and 0 dark devices, in normal running and 14 single failures.

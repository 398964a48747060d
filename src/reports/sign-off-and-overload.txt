2 breakers, 1 transfer switch and 2 devices. A breaker's limit is 80% of its rating.

Name      Rating     Limit    Normal     Worst  Headroom  Worst case
A              -         -  10.001 A  16.001 A         -  Feed B fails
B              -         -   6.000 A  16.001 A         -  Feed A fails
rack-a  30.000 A  24.000 A  10.001 A  16.001 A   7.999 A  Feed B fails
rack-b  20.000 A  16.000 A   6.000 A  16.001 A  -0.001 A  Feed A fails
ats     15.000 A  12.000 A   4.001 A   4.001 A   7.999 A  Normal running

Feed A fails:
  OVERLOAD  rack-b carries 16.001 A, 0.001 A over its limit

Breaker rack-a fails:
  OVERLOAD  rack-b carries 16.001 A, 0.001 A over its limit

Accepted risks:
  ACCEPTED  tape goes dark in 2 failures, up to ats

FAIL: 1 overloaded breaker and 0 dark devices, apart from 1 accepted risk, in normal running and 8 single failures.

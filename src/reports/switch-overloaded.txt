2 breakers, 2 transfer switches and 2 devices. A breaker's limit is 80% of its rating.

Name      Rating     Limit   Normal    Worst  Headroom  Worst case
A              -         -  4.001 A  8.001 A         -  Feed B fails
B              -         -  4.001 A  8.001 A         -  Feed A fails
sts     10.000 A   8.000 A  4.001 A  8.001 A  -0.001 A  Feed B fails
pdu     20.000 A  16.000 A  4.001 A  8.001 A   7.999 A  Feed B fails
rack-b  20.000 A  16.000 A  4.001 A  8.001 A   7.999 A  Transfer switch sts fails
ats     20.000 A  16.000 A  1.500 A  3.000 A  13.000 A  Transfer switch sts fails

Feed B fails:
  OVERLOAD  sts carries 8.001 A, 0.001 A over its limit

Breaker rack-b fails:
  OVERLOAD  sts carries 8.001 A, 0.001 A over its limit

FAIL: 1 overloaded breaker and 0 dark devices, in normal running and 10 single failures.

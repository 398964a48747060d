2 breakers, 1 transfer switch and 3 devices. A breaker's limit is 80% of its rating.

Name      Rating     Limit   Normal    Worst  Headroom  Worst case
A              -         -  5.000 A  8.000 A         -  Feed B fails
B              -         -  3.250 A  8.250 A         -  Feed A fails
rack-a  20.000 A  16.000 A  5.000 A  8.000 A   8.000 A  Feed B fails
rack-b  20.000 A  16.000 A  3.250 A  8.250 A   7.750 A  Feed A fails
ats     15.000 A  12.000 A  2.000 A  2.000 A  10.000 A  Normal running

Accepted risks:
  ACCEPTED  kvm goes dark in 2 failures, up to ats
  ACCEPTED  mgmt goes dark in 3 failures, up to B

PASS: no overloaded breakers and no dark devices, apart from 2 accepted risks, in normal running and 9 single failures.

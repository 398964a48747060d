2 breakers, 1 transfer switch and 2 devices. A breaker's limit is 80% of its rating.

Name    Rating     Limit   Normal    Worst  Headroom  Worst case
A            -         -  3.000 A  5.500 A         -  Feed B fails
B            -         -  2.500 A  5.500 A         -  Feed A fails
a     20.000 A  16.000 A  3.000 A  5.500 A  10.500 A  Feed B fails
b     20.000 A  16.000 A  2.500 A  5.500 A  10.500 A  Feed A fails
ats   15.000 A  12.000 A  0.500 A  0.500 A  11.500 A  Normal running

Accepted risks:
  ACCEPTED  kvm goes dark in 2 failures, up to ats

PASS: no overloaded breakers and no dark devices, apart from 1 accepted risk, in normal running and 8 single failures.

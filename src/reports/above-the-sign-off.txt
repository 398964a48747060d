3 breakers, 1 transfer switch and 2 devices. A breaker's limit is 80% of its rating.

Name       Rating     Limit   Normal    Worst  Headroom  Worst case
A               -         -  3.000 A  3.000 A         -  Normal running
B               -         -  0.000 A  0.000 A         -  Normal running
panel-a  60.000 A  48.000 A  3.000 A  3.000 A  45.000 A  Normal running
rack1-a  20.000 A  16.000 A  3.000 A  3.000 A  13.000 A  Normal running
rack2-a  20.000 A  16.000 A  0.000 A  3.000 A  13.000 A  Breaker rack1-a fails
ats      15.000 A  12.000 A  3.000 A  3.000 A   9.000 A  Normal running

Feed A fails:
  DARK      kvm
  DARK      fw

Breaker panel-a fails:
  DARK      kvm

Accepted risks:
  ACCEPTED  kvm goes dark in 2 failures, up to ats
  ACCEPTED  fw goes dark in 3 failures, up to panel-a

FAIL: 0 overloaded breakers and 2 dark devices, apart from 2 accepted risks, in normal running and 8 single failures.

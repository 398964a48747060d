2 breakers, 1 transfer switch and 2 devices. A breaker's limit is 80% of its rating.

Name      Rating     Limit   Normal    Worst  Headroom  Worst case
A              -         -  5.000 A  8.000 A         -  Feed B fails
B              -         -  3.000 A  8.000 A         -  Feed A fails
rack-a  20.000 A  16.000 A  5.000 A  8.000 A   8.000 A  Feed B fails
rack-b  20.000 A  16.000 A  3.000 A  8.000 A   8.000 A  Feed A fails
ats     15.000 A  12.000 A  2.000 A  2.000 A  10.000 A  Normal running

Transfer switch ats fails:
  DARK      kvm

Power supply 1 of kvm fails:
  DARK      kvm

FAIL: 0 overloaded breakers and 1 dark device, in normal running and 8 single failures.

4 breakers and 4 devices. A breaker's limit is 80% of its rating.

Name       Rating     Limit   Normal     Worst  Headroom  Worst case
A               -         -  6.476 A  12.951 A         -  Feed B fails
B               -         -  6.726 A  13.201 A         -  Feed A fails
panel-a  60.000 A  48.000 A  6.476 A  12.951 A  35.049 A  Feed B fails
panel-b  60.000 A  48.000 A  6.726 A  13.201 A  34.799 A  Feed A fails
rack1-a  20.000 A  16.000 A  6.476 A  12.951 A   3.049 A  Feed B fails
rack1-b  30.000 A  24.000 A  6.726 A  13.201 A  10.799 A  Feed A fails

Accepted risks:
  ACCEPTED  mgmt goes dark in 4 failures, up to B

PASS: no overloaded breakers and no dark devices, apart from 1 accepted risk, in normal running and 13 single failures.

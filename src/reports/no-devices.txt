0 breakers, 1 transfer switch and 0 devices. A breaker's limit is 100% of its rating.

Name   Rating    Limit   Normal    Worst  Headroom  Worst case
east        -        -  0.000 A  0.000 A         -  Normal running
west        -        -  0.000 A  0.000 A         -  Normal running
sts   0.000 A  0.000 A  0.000 A  0.000 A   0.000 A  Normal running

PASS: no overloaded breakers and no dark devices, in normal running and 3 single failures.

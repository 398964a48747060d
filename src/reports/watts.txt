2 breakers and 2 devices. A breaker's limit is 80% of its rating.

Name    Rating     Limit   Normal    Worst  Headroom  Worst case
A            -         -  3.750 A  7.500 A         -  Feed B fails
B            -         -  3.750 A  7.500 A         -  Feed A fails
a     20.000 A  16.000 A  3.750 A  7.500 A   8.500 A  Feed B fails
b     20.000 A  16.000 A  3.750 A  7.500 A   8.500 A  Feed A fails

PASS: no overloaded breakers and no dark devices, in normal running and 8 single failures.

2 breakers and 3 devices. A breaker's limit is 80% of its rating.

Name    Rating     Limit   Normal     Worst  Headroom  Worst case
A            -         -  8.000 A  16.000 A         -  Feed B fails
B            -         -  8.000 A  16.000 A         -  Feed A fails
a     20.000 A  16.000 A  8.000 A  16.000 A   0.000 A  Feed B fails
b     20.000 A  16.000 A  8.000 A  16.000 A   0.000 A  Feed A fails

PASS: no overloaded breakers and no dark devices, in normal running and 10 single failures.

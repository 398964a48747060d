2 breakers and 1 device. A breaker's limit is 80% of its rating.

Name    Rating     Limit   Normal    Worst  Headroom  Worst case
A            -         -  1.250 A  2.500 A         -  Feed B fails
B            -         -  1.250 A  2.500 A         -  Feed A fails
a     20.000 A  16.000 A  1.250 A  2.500 A  13.500 A  Feed B fails
b     20.000 A  16.000 A  1.250 A  2.500 A  13.500 A  Feed A fails

PASS: no overloaded breakers and no dark devices, in normal running and 6 single failures.

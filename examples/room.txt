# One rack, with a power strip on each feed.
continuous 80%
feeds A B

breaker panel-a 60A from A
breaker panel-b 60A from B
breaker rack1-a 20A from panel-a
breaker rack1-b 30A from panel-b

device web    4.5A   on rack1-a rack1-b
device db     7.25A  on rack1-a rack1-b
device switch 1201mA on rack1-a rack1-b

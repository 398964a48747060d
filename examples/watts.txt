voltage 208V
device app 520W on rack1-a rack1-b

device gpu 4A on rack1-a rack1-b

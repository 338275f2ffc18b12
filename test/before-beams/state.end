
691024526 2094 7 2 1737

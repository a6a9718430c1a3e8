
4019583621 8908 18 2 4844

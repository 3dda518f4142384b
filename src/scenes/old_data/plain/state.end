
1532786984 5318 16 2 2458

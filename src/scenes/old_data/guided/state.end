
1586319259 4686 13 2 2821

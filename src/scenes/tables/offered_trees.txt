chrom pos damage A B C D E
1 1 0 1 1 0.5 1 0
1 2 1 0 0.5 0.5 1 0.5
2 1 0 0 0.5 1 0.5 0.5
2 2 1 0.5 0 0.5 1 1
3 1 0 1 1 0.5 1 0
3 2 1 0.5 0 0.5 1 1
4 1 0 0 0.5 1 0.5 0.5
4 2 1 0.5 0 0.5 1 1
5 1 0 0 0.5 1 0 0.5
5 2 1 0 0.5 0.5 1 0.5
6 1 0 0 0.5 1 0.5 0.5
6 2 1 0 0.5 0.5 1 0.5
7 1 0 1 1 0.5 1 0
7 2 1 0.5 1 1 0 0
8 1 0 0 0.5 1 0 0.5
8 2 1 0.5 0 0.5 1 1
9 1 0 0 0.5 1 0 0.5
9 2 1 0 0.5 0.5 1 0.5
10 1 0 0 0.5 1 0 0.5
10 2 1 0.5 0 0.5 1 1
11 1 0 0 0.5 1 0.5 0.5
11 2 1 0.5 1 1 0 0

chrom pos damage A B C D E
1 1 0 1 0.5 0 0.25 0.5
1 2 1 1 0.5 0.5 0.25 0
2 1 0 1 0.5 0.5 0.25 0
2 2 1 1 0.5 0.25 0 0.25
3 1 0 1 1 0.5 0.25 0
3 2 1 1 1 0.25 0 0.25
4 1 0 1 0.5 0.25 0 0.25
4 2 1 1 0.5 0 0.25 0.5
5 1 0 1 0.5 0.25 0 0.25
5 2 1 1 0.5 0 0.25 0.5
6 1 0 1 1 0 0.25 0.5
6 2 1 1 1 0.5 0.25 0
7 1 0 1 0.5 0 0.25 0.5
7 2 1 1 0.5 0.5 0.25 0
8 1 0 1 0.5 0.5 0.25 0
8 2 1 1 0.5 0.25 0 0.25
9 1 0 1 1 0.5 0.25 0
9 2 1 1 1 0.25 0 0.25
10 1 0 1 0.5 0 0.25 NA
10 2 1 1 0.5 0 0.25 0.5

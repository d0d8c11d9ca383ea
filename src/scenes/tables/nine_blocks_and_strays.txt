chrom pos damage A B C D
1 1 0 1 0.5 0 0.25
1 2 0 1 0.5 0 0.25
1 3 0 1 0.5 0 0.25
1 4 0 1 0.5 0 0.25
2 1 0 0.9 0.5 0 0.25
2 2 0 0.9 0.5 0 0.25
2 3 0 0.9 0.5 0 0.25
2 4 0 0.9 0.5 0 0.25
3 1 0 1 0.5 0 0.25
3 2 0 1 0.5 0 0.25
3 3 0 1 0.5 0 0.25
3 4 0 1 0.5 0 0.25
4 1 0 0.8 0.5 0 0.25
4 2 0 0.8 0.5 0 0.25
4 3 0 0.8 0.5 0 0.25
4 4 0 0.8 0.5 0 0.25
5 1 0 1 0.5 0 0.25
5 2 0 1 0.5 0 0.25
5 3 0 1 0.5 0 0.25
5 4 0 1 0.5 0 0.25
6 1 0 0.9 0.5 0 0.25
6 2 0 0.9 0.5 0 0.25
6 3 0 0.9 0.5 0 0.25
6 4 0 0.9 0.5 0 0.25
7 1 0 1 0.5 0 0.25
7 2 0 1 0.5 0 0.25
7 3 0 1 0.5 0 0.25
7 4 0 1 0.5 0 0.25
8 1 0 1 0.5 0 0.25
8 2 0 1 0.5 0 0.25
8 3 0 1 0.5 0 0.25
8 4 0 1 0.5 0 0.25
9 1 0 0.9 0.5 0 0.25
9 2 0 0.9 0.5 0 0.25
9 3 0 0.9 0.5 0 0.25
9 4 0 0.9 0.5 0 0.25
un1 1 0 0 0 0 0
un2 1 0 0 0 0 0

chrom pos damage A B C D
1 1 0 1 0.9 0.0 0.1
1 2 1 1 0.5 0.25 0
2 1 0 0.9 0.9 0.1 0.1
2 2 1 0.9 0.5 0.25 0
3 1 0 1 0.9 0.2 0.1
3 2 1 1 0.5 0.25 0
4 1 0 0.8 0.9 0.0 0.1
4 2 1 0.8 0.5 0.25 0
5 1 0 1 0.9 0.1 0.1
5 2 1 1 0.5 0.25 0
6 1 0 0.9 0.9 0.2 0.1
6 2 1 0.9 0.5 0.25 0
7 1 0 1 0.9 0.0 0.1
7 2 1 1 0.5 0.25 0
8 1 0 1 0.9 0.1 0.1
8 2 1 1 0.5 0.25 0
9 1 0 0.9 0.9 0.2 0.1
9 2 1 0.9 0.5 0.25 0
10 1 0 1 0.9 0.0 0.1
10 2 1 1 0.5 0.25 0

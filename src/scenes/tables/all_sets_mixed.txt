chrom pos damage A B C D E
1 1 0 1 0.6 0.35 0.15 0
1 2 1 1 0.6 0.35 0.15 0
2 1 0 0.9 0.7 0.35 0.15 0
2 2 1 0.9 0.7 0.35 0.15 0
3 1 0 1 0.6 0.35 0.15 0
3 2 1 1 0.6 0.35 0.15 0
4 1 0 0.8 0.7 0.35 0.15 0
4 2 1 0.8 0.7 0.35 0.15 0
5 1 0 1 0.6 0.35 0.15 0
5 2 1 1 0.6 0.35 0.15 0
6 1 0 0.9 0.7 0.35 0.15 0
6 2 1 0.9 0.7 0.35 0.15 0
7 1 0 1 0.6 0.35 0.15 0
7 2 1 1 0.6 0.35 0.15 0
8 1 0 1 0.7 0.35 0.15 0
8 2 1 1 0.7 0.35 0.15 0
9 1 0 0.9 0.6 0.35 0.15 0
9 2 1 0.9 0.6 0.35 0.15 0
10 1 0 1 0.7 0.35 0.15 0
10 2 1 1 0.7 0.35 0.15 0

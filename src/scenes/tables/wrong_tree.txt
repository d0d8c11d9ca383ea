chrom pos damage A B C D E
1 10 0 1 1 0 0.1 0.1
1 20 1 1 1 0.1 0.1 0.2
1 30 0 0.5 0.4 0 1 0.9
1 40 1 0.2 0.6 0.3 1 1
1 110 0 1 1 0 0.1 0.2
1 120 1 0.8 1 0.2 0 0
1 130 0 0.6 0.5 0 1 0.9
1 140 1 0.5 0.5 0 1 0.9
1 210 0 1 0.8 0 0.1 0.4
1 220 1 0.9 0.8 0 0 0
1 230 0 0.6 0.4 0 1 1
1 240 1 0.7 0.5 0 0.9 1
1 310 0 1 0.8 0 0.3 0.1
1 320 1 1 0.8 0 0.1 0.2
1 330 0 0.3 0.4 0 1 1
1 340 1 0.7 0.4 0 0.9 1
2 10 0 1 1 0.2 0 0.2
2 20 1 1 0.8 0.1 0.1 0.2
2 30 0 0.7 0.3 0.2 1 1
2 40 1 0.3 0.6 0 0.7 1
2 110 0 0.9 0.8 0 0 0
2 120 1 1 1 0.1 0.2 0.2
2 130 0 0.8 0.3 0 0.9 1
2 140 1 0.3 0.5 0 1 1
2 210 0 1 0.8 0 0.2 0
2 220 1 0.9 0.9 0 0 0
2 230 0 0.6 0.3 0 0.9 1
2 240 1 0.5 0.5 0.1 1 1
2 310 0 0.7 0.8 0.1 0.2 0.4
2 320 1 1 1 0 0.3 0.1
2 330 0 0.5 0.4 0 0.9 1
2 340 1 0.4 0.5 0.3 0.8 1
3 10 0 1 1 0.2 0 0
3 20 1 0.9 0.9 0 0 0.2
3 30 0 0.5 0.5 0 0.7 1
3 40 1 0.4 0.3 0 1 1
3 110 0 1 0.9 0 0.2 0.2
3 120 1 0.8 0.9 0 0 0.2
3 130 0 0.5 0.5 0.1 0.9 0.9
3 140 1 0.5 0.5 0 0.9 0.9
3 210 0 1 0.8 0 0.2 0.3
3 220 1 1 0.7 0.1 0 0.2
3 230 0 0.4 0.3 0 1 1
3 240 1 0.5 0.4 0.2 1 1
3 310 0 0.9 0.9 0.2 0.2 0.2
3 320 1 1 0.8 0.1 0.3 0.1
3 330 0 0.6 0.5 0.1 0.9 0.9
3 340 1 0.6 0.6 0 1 1

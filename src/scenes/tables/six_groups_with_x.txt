chrom pos damage A B C D E F
1 10 0 1 0.9 0.7 0.1 0.2 0.1
1 20 1 0.9 0.9 0.7 0 0 0.1
1 30 0 0.3 0.3 0.4 0.7 0.9 0.4
1 40 1 NA 0.3 0.4 0.8 0.9 0.4
1 110 0 0.9 0.7 0.5 0.2 0.1 0.1
1 120 1 0.8 0.8 0.5 0 0.1 0.2
1 130 0 0 0.4 0.3 0.7 0.8 0.6
1 140 1 0.3 0.2 0 0.8 0.8 0.3
1 210 0 1 0.8 0.4 0.3 NA 0
1 220 1 0.8 0.9 0.6 0.1 0.1 0.2
1 230 0 0.2 0.2 0.2 0.7 0.7 0.6
1 240 1 0.1 0.4 0.3 0.7 NA 0.5
1 310 0 1 0.7 0.4 0.1 0.3 0
1 320 1 0.9 0.9 0.4 0 0 0
1 330 0 0.6 0.1 0 0.9 1 0.2
1 340 1 0.1 0.2 0.2 0.9 0.7 0.3
1 410 0 0.9 0.7 0.6 0.1 NA 0.4
1 420 1 1 1 0.5 0.1 0.1 0
1 430 0 0.1 0 0.1 0.8 0.7 0.4
1 440 1 0 0.2 0.1 1 1 0.2
1 510 0 0.9 0.8 0.6 0.2 0.5 0
1 520 1 0.8 0.9 0.5 0 0.2 0
1 530 0 0 0.4 0.3 0.8 0.8 0.6
1 540 1 0.2 0.1 0.1 0.8 0.9 0.4
X 10 0 0.1 1 1 0 0.2 1
X 20 1 0 1 1 0.1 0 1
X 30 0 0.1 0.9 1 0 0.1 1
X 40 1 0 1 1 0 0.2 0.8
X 110 0 0.1 1 0.9 0 0 1
X 120 1 0.2 0.9 1 0.1 0.1 0.9
X 130 0 0 0.9 1 0 0 1
X 140 1 0.2 0.9 0.9 0 0.1 1
2 10 0 0.8 0.8 0.5 0 0.3 0
2 20 1 1 0.9 0.4 0.2 0.3 0.1
2 30 0 0.2 0.4 0.3 0.7 0.9 0.4
2 40 1 0.2 0.2 0.3 0.9 0.8 0.3
2 110 0 NA 0.7 0.3 0.2 0.1 0.1
2 120 1 0.8 0.8 0.4 0.2 0.1 0
2 130 0 0.4 0.3 0.2 0.7 0.8 0.5
2 140 1 0.2 0.3 0.1 1 0.8 0.5
2 210 0 0.9 0.9 NA 0 0.2 0.1
2 220 1 1 0.7 0.8 0.3 0.2 0.2
2 230 0 0 NA 0 0.9 0.7 0.3
2 240 1 0.2 0.4 0.2 0.8 0.8 0.6
2 310 0 1 0.9 0.7 0.2 0.1 0.1
2 320 1 1 0.9 0.5 0.3 0.2 0
2 330 0 0.4 0.3 0.3 0.8 0.9 0.5
2 340 1 0.3 0.2 0.1 0.7 0.9 0.4
2 410 0 0.8 0.8 0.5 0 0.2 0
2 420 1 0.8 0.7 0.6 0.2 0 0
2 430 0 0.1 0.3 0.1 0.8 0.6 0.3
2 440 1 0.1 0.4 0.3 1 NA 0.3
2 510 0 0.9 1 0.6 0 0.2 0.1
2 520 1 0.9 0.8 0.6 0.1 0.1 0.1
2 530 0 0.1 0.2 0.1 1 0.8 0.4
2 540 1 0.2 0.2 0.4 NA 0.7 0.4

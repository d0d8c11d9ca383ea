chrom pos damage F E D C B A
1 10 0 NA 0 0.1 0.2 0.7 1
1 20 1 NA NA 1 0.5 1 1
1 110 0 NA 0 0 0.3 0.7 0.9
1 120 1 NA NA 1 0.4 1 1
1 210 0 NA 0 0 0.1 0.7 1
1 220 1 NA NA 1 0.5 1 0.9
1 310 0 NA 0 0.1 0.3 0.7 1
1 320 1 NA NA 0.8 0.4 0.8 0.9
2 10 0 NA 0 0 0.1 0.7 1
2 20 1 NA NA 1 0.5 1 1
2 110 0 NA 0 0 0 0.8 1
2 120 1 NA NA 0.9 0.6 0.9 0.9
2 210 0 NA 0 0 0.3 0.7 1
2 220 1 NA NA 1 0.6 1 1
2 310 0 NA 0.1 0 0.1 0.9 0.9
2 320 1 NA NA 1 0.5 1 1
3 10 0 NA 0 0 0.2 0.8 0.9
3 20 1 NA NA 1 0.5 1 1
3 110 0 NA 0 0 0.2 0.8 0.9
3 120 1 NA NA 1 0.6 1 1
3 210 0 NA 0.1 0.1 0.1 0.8 1
3 220 1 NA NA 0.9 0.5 0.9 0.9
3 310 0 NA 0 0 0.1 0.6 1
3 320 1 NA NA 0.8 0.5 0.8 0.9

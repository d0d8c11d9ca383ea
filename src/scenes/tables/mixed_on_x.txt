chrom pos damage A B C D
chr1 10 0 1 0.9 0 0.1
chr1 20 1 0.8 0.9 0 0
chr1 30 0 0.7 0.5 0.5 0.2
chr1 40 1 0.6 0.6 0.6 0.5
chr1 110 0 1 NA 0 0.1
chr1 120 1 NA 0.8 0 0.1
chr1 130 0 0.4 0.5 0.5 0.5
chr1 140 1 0.6 0.5 0.3 0.4
chr1 210 0 0.9 0.9 0 0.1
chr1 220 1 1 1 0.2 0.1
chr1 230 0 0.6 0.3 0.4 0.6
chr1 240 1 0.6 0.3 0.4 0.4
chr1 310 0 1 0.9 0 0
chr1 320 1 1 0.9 0 0.2
chr1 330 0 0.5 0.5 0.3 0.5
chr1 340 1 0.4 0.4 0.5 0.5
chr1 410 0 1 1 0 0
chr1 420 1 1 1 0.1 0.1
chr1 430 0 0.6 0.5 0.6 0.3
chr1 440 1 0.5 0.5 0.5 0.6
chr1 510 0 1 1 0 0
chr1 520 1 1 NA 0.2 0.1
chr1 530 0 0.5 0.4 0.6 0.4
chr1 540 1 0.4 0.4 NA 0.6
chr2 10 0 1 1 0 0
chr2 20 1 0.8 1 0 0.1
chr2 30 0 0.3 0.4 0.4 0.6
chr2 40 1 0.5 0.4 0.7 0.6
chr2 110 0 1 0.9 0.2 0
chr2 120 1 1 1 0.1 0
chr2 130 0 0.6 0.5 0.5 0.5
chr2 140 1 0.4 0.7 NA 0.4
chr2 210 0 0.9 1 0 0
chr2 220 1 0.8 0.9 0.1 0.1
chr2 230 0 0.5 0.5 0.4 0.7
chr2 240 1 0.8 0.4 0.5 0.6
chr2 310 0 1 0.9 0.1 0.1
chr2 320 1 0.9 0.9 0.1 0
chr2 330 0 0.7 0.4 0.4 0.5
chr2 340 1 0.5 0.6 0.5 0.3
chr2 410 0 1 0.8 0.3 0
chr2 420 1 1 0.9 0 0.1
chr2 430 0 0.6 0.6 0.5 0.4
chr2 440 1 0.6 0.6 0.5 0.6
chr2 510 0 0.9 0.9 0 0
chr2 520 1 0.9 1 0 0
chr2 530 0 0.7 0.5 0.3 0.5
chr2 540 1 0.5 0.7 0.5 0.6
chrX 10 0 1 1 0 0.1
chrX 20 1 0.8 1 0 0.1
chrX 30 0 0 0.8 0.9 0.1
chrX 40 1 0 1 1 0
chrX 110 0 1 1 0.1 0.1
chrX 120 1 1 1 0 0
chrX 130 0 0.1 0.9 1 0
chrX 140 1 0 0.8 1 0
chrX 210 0 0.9 1 0.1 0.2
chrX 220 1 1 1 0 0
chrX 230 0 0 1 0.9 0.3
chrX 240 1 0.1 1 0.9 0.2
chrX 310 0 1 1 0 0
chrX 320 1 1 1 0 0.1
chrX 330 0 0 1 0.9 0.1
chrX 340 1 0 1 1 0.1
chrX 410 0 0.9 1 NA 0
chrX 420 1 0.8 0.9 0 0.3
chrX 430 0 0 1 1 0
chrX 440 1 0.1 1 1 0
chrX 510 0 1 0.9 0 0
chrX 520 1 0.9 1 0 0.1
chrX 530 0 0 1 0.8 0.1
chrX 540 1 0 1 1 0.2
chrX 610 0 0.9 1 0 0.1
chrX 620 1 0.8 1 0.2 0
chrX 630 0 NA 1 0.8 0
chrX 640 1 0 1 1 0.2
chrX 710 0 1 0.8 0 0
chrX 720 1 1 1 0 0
chrX 730 0 0.1 1 1 0
chrX 740 1 0 0.9 0.9 0

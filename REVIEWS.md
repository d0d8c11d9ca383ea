# Reviews

Both bugs below have since been fixed, and so have points 2 and 4 of the first review and point 1 of the second. The owner kept the rule in point 3 of the first. The other points are still open.

## 2027-01-07, after `--skip` (917a2d0)

One small bug was found. None was found in `--skip`.

### Bug: a Z that's exactly on the cutoff can be said to fit

```text
chrom pos damage A B C D
1 1 0 1 0.75 0.25 0
2 1 0 1 0.75 0.25 0
3 1 0 1 0.75 0.25 0
4 1 0 1 0.75 0.25 0
5 1 0 1 0.75 0.25 0
6 1 0 1 1 0 0
7 1 0 1 1 0 0
8 1 0 1 1 0 0
9 1 0 1 1 0 0
10 1 0 1 1 0 0
```

- **Input:** that table, with `--tree '((A,B),(C,D))'`.
- **The right answer:** "mixing is supported". Five blocks give 1/16 and five give 0, so f4 is 1/32. Leaving out any block moves it by 1/288, so the standard error is √(9/10 × 10) / 288 = 1/96, and Z is exactly 3. README.md rejects a tree "if |Z| is at least 3", and the other two have a Z of 10.71 and 9. No frequency is rounded, and this isn't NOTES.md's case of a Z just under 3.
- **What it did:** printed `3.00  fits`, "mixing is not supported" and "The proposed tree fits (|Z| < 3) without any mixing." With `0.8 0.2` in place of `0.75 0.25`, Z is exactly 3 again, and mixing is supported.

Of 19 tables of 0s and 1s that were built to have a Z of exactly 3, in 10 to 100 blocks, 12 said `fits`. A survey does it too. With seven groups, and eight blocks like the first line above and seven like the last, Z is exactly the cutoff of 4.0, and the row says `fits`. It takes an exact tie, so a small table that's checked by hand is far likelier to meet it than a genome.

### For the owner to decide

These follow the written rules, so they aren't counted as bugs. Each was seen, and could hurt a user.

1. **Stray sites can make up the ten blocks,** though README.md's "The verdict" says that they can't. Its formula allows it. Nine blocks of 100 sites got "too little data". With 30 more scaffolds, each of one site where all four frequencies are 0, mixing was supported. Four blocks of 200 sites are judged beside 220 such scaffolds of two sites. Chance then passed for mixing in 85 of 3,000 simulated studies, against 53 with ten equal blocks. Should the formula change, or the sentence?
2. **"The proposed tree fits" can rest on the damage-prone sites.** A table with a Z of 0.46 over 20 blocks, and of 15.34 over the 9 that have undamaged sites, gets that verdict and not "too little data". Only the second test's `not judged` warns of it.
3. **A bad line on a skipped chromosome stops the run.** `chrM 1 0 nan 0 1 0` exits with 1 under `--skip chrM`, so that table still has to be filtered first. This is the open question in NOTES.md.
4. **A name in `--skip` may have a line end in it,** though no chromosome can. `--skip "$(cat names)"`, with a name on each line, skips nothing and exits with 0. The only sign is `Skipped: chr1�chr2 (0 sites).`
5. **Three limits that an earlier ticket accepted** still give a wrong answer and exit with 0. The `mixed` sample cut after 8,000 whole lines no longer supports mixing. The `damaged` sample with its marks cleared supports it, with the note. A file that's overwritten in place during a run gets a report that matches neither version.

### What was tried

- 5,705 generated tables, each from a file and a pipe, against a separate Python version of the whole report or survey. They had trees of 4 to 12 groups, spare columns, lists to skip, every verdict, names that resemble each other or the data, names of up to 131 bytes, comments, CR LF, and positions past 2^62. The only differences were six in how a half is printed, such as a Z of 0.125 as 0.13 and not 0.12.
- Mistaken options, links, FIFOs, pipes that stall for 40 s, a partly read standard input, a full disk and a comment of 300 MB. A table given twice, compressed, in UTF-16 or cut short, and a report piped back in. A file that's replaced, removed, extended or cut during a run.
- Size: 31 million sites in four groups took under a second, and ten million in twelve groups 3 to 6 s, sorted or shuffled. A survey of twelve groups slows down with many scaffolds: 8 s for 30,000, 21 s for 100,000 and 53 s for 500,000.

## 2027-01-07, a second look at the same code (ea1de42)

One more small bug was found, and no wrong figure. The bug above hasn't been fixed.

### Bug: a group whose name isn't UTF-8 is said not to be in the header

```sh
printf 'chrom pos damage Lena Yana Botai Solutr\351\n1 1 0 1 0 1 0\n' > table
printf '((Lena,Yana),(Botai,Solutr\351));\n' > tree
tmp/main --tree "$(cat tree)" table
```

- **Input:** a table and a tree that both name Solutré, saved as Latin-1 or Windows-1252.
- **The right answer:** a report on one site, as when both are saved as UTF-8. NOTES.md says that group names "are compared exactly", and these have the same bytes. Nothing asks for UTF-8, and such a name is accepted for a chromosome, in `--skip`, and for a group that the tree leaves out.
- **What it did:** exited with 1 and `herdmix: line 1: the tree's group Solutr\x{e9} isn't in the header`, which is false. A survey does it too.

### For the owner to decide

The first three follow the written rules, but their words could mislead. They use README.md's `mixed` sample, which has real mixing and no simulated damage.

1. **A tree can be offered only because the second test has fewer sites.** Add a group `Out` that's 0 everywhere, and survey `((Lena,Yana),(Iberia,Botai),Out)`. One row says `try ((Lena,Iberia),(Yana,Out))`. All the sites reject that tree, with a Z of 5.23. Without the damage-prone ones its f4 is larger, but its Z is 3.31, under the cutoff of 3.5. The survey shows neither figure. Two other rows say `depends on damage`, though their f4 moves by less than a standard error. Should a survey say when all the sites reject the tree that it offers?
2. **With mixing and a wrong tree, the "extra sharing" can name the wrong groups.** `--tree '((Lena,Iberia),(Yana,Botai))'` rightly supports mixing, but puts the sharing "between Lena and Yana, or Iberia and Botai". Those are the true sister pairs, and it was Yana and Iberia that interbred. The verdict's only warning is "On the proposed tree", though that tree's |Z| is 37.76 and another's is 6.60.
3. **A survey that could judge nothing ends like one where every tree fits.** With the first 1,500 lines of the table in 1, every row says `too little data`, and the verdict is just "mixing is not supported in any of the 5 sets." The verdict on four groups gives the reason.
4. **A file that reports a size of 0, but holds a header, makes the program panic,** with exit code 101 and `not a valid Span`. This was only seen with a header planted in a process's `cmdline` file, so it isn't counted as a bug. 1,500 runs on an ordinary file as it was being written didn't meet it.
5. **Two oddities of naming `/dev/stdin` as the file.** At a terminal, it takes two Ctrl-Ds to end the table. From a stalled pipe, a bad line isn't reported until more arrives or the pipe closes. Plain standard input has neither.

### What was tried

- 17,549 tables against a new Python version of the counts, f4, standard errors and first bad line. Most had stray bytes added, changed or removed, and 6,987 were rightly refused. They had runs of the shortest lines, gaps of up to 600 spaces, frequencies of up to 130 places, and positions that cross a power of ten, on 1 to 4 cores. 364 ran without AVX-512, under Valgrind. None differed, crashed or hung.
- 6,000 trees with odd names, lengths and spacing, half of them with a random edit, against a separate parser that pairs groups by distance. The only difference is that a branch length of `1e400` is refused. Quotes aren't taken off a name, and Newick comments such as `[&R]` are refused.
- Swapping each pair in 1,500 tables with ties and tiny sums always reversed the printed f4 and Z. A wrong tree passed for mixing in 39 of 12,000 simulated studies, with even and uneven blocks, which is within README.md's rates.
- Sockets, one that's reset between lines, terminals, non-blocking input and output, a byte at a time, signals during a read, and failed reads injected by `strace`. Also 1 to 256 cores, few file descriptors, a small stack and odd file names. No failure gave a report on part of a table.
- Size: tables of 2,000 and 300,000 groups took about 3 s at most, 60,000 names to skip under a second, and ten million sites in blocks of one base 9 s. README.md's 1.4 GB for a survey with 23,000 blocks held.

# Notes

## Open questions
- **Is a rejected tree enough to call it mixing?** The spec doesn't say. A tree that's simply wrong is rejected too, so mixing is only called supported if all three possible trees are rejected. If another tree fits, the report names it, unless it's rejected without the damage-prone sites.
- **How strong does the evidence have to be?** A tree is rejected when f4 is at least 3 standard errors from zero, as is usual for this test. A standard error from a handful of blocks is unreliable, so with fewer than 10 blocks the figures are printed, but no tree is judged. Uneven blocks count for less, so ten to twenty patchy ones may not be enough. Chance alone still rejects the true tree about once in 70 runs with 10 blocks, and once in 300 with hundreds. A higher cutoff for few blocks would even that out.
- **Does the standard error have to match other tools'?** It's the plain block jackknife. The weighted one of Busing and others (1999) is the usual choice, and agrees closely if every block has plenty of sites. But it takes small scaffolds for evidence, and then finds mixing where there was none. To use it, the laboratory would have to name the chromosomes that count.
- **What does the laboratory's file look like?** The spec gives no format, so README.md defines a plain table. If it comes from R, a position such as 100000 may be written as `1e+05`, which is refused.
- **Should a table with no damage marks be able to support mixing?** It can, with a note that nothing was removed, since the laboratory may have removed those sites already. But if it forgot to mark them, damage passes for mixing. The alternative is to withhold the verdict unless an option says that the table is clean.
- **Should a last line with no newline be refused?** It's read, since some editors save files that way. But then a table that's cut off inside its last field gets a report on the part that arrived, as about one in eight broken `.gz` files do. Refusing it would catch most of those, though not a cut between two lines.
- **Should a file that changes during the run be refused?** Only one that gets shorter is, as "busy". Lines that are added aren't read, and if it's overwritten in place, old and new lines may be mixed. The alternative is to check its time and size again at the end.

## Rules that must always hold
1. A site is only used if it's present in all four groups, and the number of sites used is exactly the plain version's. So are the sums.
2. Swapping the two groups of a pair reverses the sign of the result, and changes nothing else about it.
3. Mixing is never called supported unless it survives removing the damage-prone sites.
4. A family tree that's merely wrong is never reported as mixing, except as often as chance rejects the true one. Nearly empty blocks don't make that much likelier.
5. A line that can't be read stops the run. It's never skipped or taken as missing data.
6. The same sites give the same report, in any order and on any number of cores.

## Other rules
- Each line is a site. Two lines with the same position both count, as they should for a site with several variants.
- Chromosome and group names are compared exactly, so `chr1` and `1` are different chromosomes.
- A block only counts in a test if it has a site that the test uses.
- If every block gives exactly the same f4, there's no spread to judge it by. Z is then NA and the tree isn't judged, unless f4 is zero, which has a Z of 0.
- Z is judged before it's rounded for printing, so a Z of 2.996 is shown as 3.00 and still fits.
- If several lines are bad, the first one is named.

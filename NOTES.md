# Notes

## Open questions
None.

## Rules that must always hold
1. A site is only used if it's present in all four groups, and the number of sites used is exactly the plain version's. So are the sums.
2. Swapping the two groups of a pair reverses the sign of the result, and changes nothing else about it.
3. Mixing is never called supported unless it survives removing the damage-prone sites.
4. A family tree that's merely wrong is never reported as mixing, except as often as chance rejects the true one. Nearly empty blocks don't make that much likelier.
5. A line that can't be read stops the run. It's never skipped or taken as missing data.
6. The same sites give the same report, in any order and on any number of cores.
7. The verdict never names a tree as an explanation if that tree is rejected without the damage-prone sites.
8. If no site that was used is marked as damage-prone, a report that supports mixing always says so.
9. A table that stops in the middle of a line never gets a report.

## Other rules
- Each line is a site. Two lines with the same position both count, as they should for a site with several variants.
- A position is written in digits alone, so one such as R's `1e+05` is refused.
- Chromosome and group names are compared exactly, so `chr1` and `1` are different chromosomes.
- A block only counts in a test if it has a site that the test uses.
- If every block gives exactly the same f4, there's no spread to judge it by. Z is then NA and the tree isn't judged, unless f4 is zero, which has a Z of 0.
- Z is judged before it's rounded for printing, so a Z of 2.996 is shown as 3.00 and still fits.
- When the proposed tree is rejected and another fits, the verdict names exactly those others that could explain the data. One could if it fits without the damage-prone sites, or if it isn't judged without them and fits with them.
- If several lines are bad, the first one is named. A last line with no newline is refused for that, whatever it holds, and a carriage return alone doesn't end a line. Empty input is refused for having no header.

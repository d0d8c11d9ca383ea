# Notes

## Open questions
- Should a name in `--skip` be refused for a form feed too? That also separates a table's fields, so no chromosome has one. The owner only named the other whitespace, so such a name is accepted, with a count of 0.

## Rules that must always hold
1. A site is only used if it's present in all four groups that are being tested, and the number of sites used is exactly the plain version's. So are the sums.
2. Swapping the two groups of a pair reverses the sign of the result, and changes nothing else about it.
3. Mixing is never called supported unless it survives removing the damage-prone sites.
4. A family tree that's merely wrong is never reported as mixing, except as often as chance rejects the true one. Nearly empty blocks don't make that much likelier.
5. A line that can't be read stops the run, even for a bad field in a column that the tree leaves out, or on a chromosome that `--skip` names. It's never skipped or taken as missing data.
6. The same sites give the same report, in any order and on any number of cores.
7. No verdict or survey row says that a tree fits, or offers it, unless it's judged to fit without the damage-prone sites.
8. If no site that was used is marked as damage-prone, a report that supports mixing always says so. A survey says so for each set.
9. A table that stops in the middle of a line never gets a report.
10. In a survey, a set's figures are exactly those of a run on its four columns alone, whatever the other groups hold or lack.
11. A survey never supports mixing in a set where that run wouldn't.
12. No site on a skipped chromosome affects any test or verdict.
13. The sites read and the sites skipped add up to the table's sites.
14. A survey never offers a tree that all the sites reject without saying so.
15. A Z that's exactly on the cutoff is rejected, and one that falls short by a billionth or more fits.

## Other rules
- Each line is a site. Two lines with the same position both count, as they should for a site with several variants.
- A position is written in digits alone, so one such as R's `1e+05` is refused.
- Chromosome and group names are compared byte for byte, even if they aren't UTF-8, so `chr1` and `1` are different chromosomes. A report or survey prints them with control characters and invalid bytes replaced, so two different names may look alike there.
- A block only counts in a test if it has a site that the test uses.
- If every block gives exactly the same f4, there's no spread to judge it by. Z is then NA and the tree isn't judged, unless f4 is zero, which has a Z of 0.
- Z is judged before it's rounded for printing, so a Z of 2.996 is shown as 3.00 and still fits.
- When the proposed tree is rejected and another fits, the verdict names exactly those others that fit without the damage-prone sites.
- If several lines are bad, the first one is named. A last line with no newline is refused for that, whatever it holds, and a carriage return alone doesn't end a line. Empty input is refused for having no header.
- A branch length or a support number is a decimal number, such as `95`, `.5` or `-1e-6`. So `nan`, `95/100` and a bracket's name are refused. The outermost bracket may have them too, and spaces around them are ignored, as they are elsewhere in a tree.
- A header that both lacks one of the tree's groups and repeats another is refused for the one that it lacks.
- A survey's cutoff goes by the groups in the tree, even if the table has more, or some sets have no sites. It's printed with one decimal place, as in `4.0`.
- A bad line's number counts the lines on skipped chromosomes too.
- A comment isn't a site, so a name in `--skip` that begins with `#` always has a count of 0.
- A chromosome with a comma in its name can't be skipped.

# Notes

## Rules that must always hold
1. A site is only used if it's present in all four groups that are being tested. The number of sites used and their sums are exactly the plain version's, so the same sites give the same report, in any order and on any number of cores.
2. Swapping the two groups of a pair reverses the sign of the result, and changes nothing else about it.
3. Mixing is never called supported unless it survives removing the damage-prone sites. If none of the sites that were used is marked, the report says so, and a survey says so for each set.
4. A family tree that's merely wrong is never reported as mixing, except as often as chance rejects the true one. Nearly empty blocks don't make that much likelier.
5. No verdict or survey row says that a tree fits, or offers it, unless it's judged to fit without the damage-prone sites. A survey never offers a tree that all the sites reject without saying so.
6. A Z that's exactly on the cutoff is rejected, and one that falls short by a billionth or more fits.
7. A line that can't be read, or that the table stops in the middle of, ends the run with no report. It's never skipped or taken as missing data, even for a bad field in a column that the tree leaves out, or on a chromosome that `--skip` names.
8. In a survey, a set's figures are exactly those of a run on its four columns alone, whatever the other groups hold or lack, and mixing is never supported where that run wouldn't support it.
9. No site on a skipped chromosome affects any test or verdict, and the sites read and the sites skipped add up to the table's sites.

## Other rules
- Each line is a site. Two lines with the same position both count, as they should for a site with several variants.
- A position is written in digits alone, so one such as R's `1e+05` is refused.
- Chromosomes' names in the table are compared byte for byte, as groups' are, so `chr1` and `1` never share a block. A report or survey prints any name with its control characters and invalid bytes replaced, so two different names may look alike there.
- A block only counts in a test if it has a site that the test uses.
- If every block gives exactly the same f4, there's no spread to judge it by. Z is then NA and the tree isn't judged, unless f4 is zero, which has a Z of 0.
- Z is judged before it's rounded for printing, so a Z of 2.996 is shown as 3.00 and still fits.
- A survey's cutoff is printed with one decimal place, as in `4.0`.
- A bad line's number counts every line of the input, including those on skipped chromosomes.
- A last line with no newline is refused for that, whatever it holds, and a carriage return alone doesn't end a line. Empty input is refused for having no header.
- A header that both lacks one of the tree's groups and repeats another is refused for the one that it lacks.
- A branch length or a support number is a decimal number, such as `95`, `.5` or `-1e-6`. So `nan`, `95/100` and a bracket's name are refused. The outermost bracket may have them too, and spaces around them are ignored, as they are elsewhere in a tree.
- A name in `--skip` that begins with `#`, or has a form feed, is accepted. No site can have such a name, so its count is always 0.
- A chromosome with a comma in its name can't be skipped.

# Notes

## Rules that must always hold
1. Every Ra, a stretch's included, comes from whole sampling lengths only, and never from the unreliable ends.
2. Every sample is accounted for: the counts shown as used and as excluded add up to my trace.
3. A part whose Ra is over the drawing's limit is never called good, and a trace that can't be measured gets no verdict. That's the Ra of the samples, at the current cutoff. A wave longer than the cutoff is waviness, and needn't withhold a verdict.
4. Marks are blamed on my tool's advance only when the spacing that was found matches it within tolerance. README.md's limits say when that spacing can mislead.
5. Magnifying or panning never changes a measurement.
6. I can always see both magnifications.
7. Shape, waviness and roughness add up to the trace that I loaded.
8. I never get a verdict on heights whose unit neither the file nor I stated.
9. Pressing `c` never gets me WITHIN LIMIT at a shorter cutoff than I started with.
10. With `--scratch`, every valley between the ends that's deeper than I asked is listed once, and no other is. A trace that's NOT MEASURED lists none.
11. Once a part is TOO ROUGH at my first cutoff or a longer one, no cutoff longer than that passes it.
12. I'm advised a feed or nose only when marks match my feed, and only one whose estimate is at most 90% of my limit. Marks match whenever the Feed line has a spacing, whatever the Marks line says.
13. Feed, Wave and Rest add up to the roughness at every used sample, and their shares to 100%.
14. Neither `w` nor `--nose` changes another finding, or hides a caution or magnification.
15. Neither `r` nor moving a cursor changes the Finish or Samples line, a caution or the advice.
16. A stretch reads the same whichever cursor is on the left, and whichever band is selected.
17. A file that loads gives me each height from its own cell, and never from another column.

## Other rules
- The limit is on Ra over all the complete sampling lengths together. Rz is shown but not judged, and the standard's 16% rule isn't applied.
- A trace loads however far apart its samples are. But positions that are rounded too coarsely, such as a 0.125 µm step that's written to 0.1 µm, are refused as uneven. Such a trace's heights load with `--step`.
- With `--scratch`, a valley is an unbroken run of samples below the mean line, and one that runs into an unreliable end is judged by its part between the ends. A scratch, or the deepest valley, is placed at its lowest sample, the leftmost on a tie.
- Without `--scratch`, a scratch is a valley more than twice as deep as the surface's usual valleys, and more than 0.1 µm deep. So a nick in the crest of a feed mark isn't one, and nor is the dip beside a burr or a shoulder. The unreliable ends aren't searched.
- Marks have a spacing only if they repeat at least five times in the complete lengths, are at least four samples apart, to the nearest sample, and are no more than a cutoff apart. Of two patterns, the stronger one's spacing is given. Two or three times that is given only if the weaker one is within 5% of that multiple, whatever `--tolerance` is, and is nearly as strong. A multiple or a fraction of the feed doesn't match it.
- A trace is measured only if it has a complete sampling length, with at least 20 samples in it. Otherwise its bands are still drawn, but marks and scratches aren't looked for, even with `--scratch`.
- A sampling length is the whole number of samples that's nearest to the cutoff. Heights are rounded to a nanometer, and there's no short-wave (λs) filter.
- A figure on the screen never contradicts the verdict beside it. Ra and Rz are rounded up. The marks' difference from the feed is rounded to the nearest tenth of a percent, except that NOT THE FEED always shows more than is allowed. A figure that's exactly at its limit passes.
- Heights beyond a meter, positions beyond a kilometer, steps under a nanometer and feeds over a meter are refused as mistakes.
- The screen has a caution if Ra rests on fewer than five lengths, if the cutoff is shorter than ISO 4288 uses for the feed or for the marks that were found, or if the samples are too far apart to show the feed. Of these, only the two about the cutoff can withhold a verdict.
- The cursors start on the first two stops, or at the trace's ends if it has no marks. A mark's stop is its crest, or its floor if the floors are far more evenly spaced, as with grooves. The stops carry on across a part that has no marks. Jumps go round from the last mark or scratch to the first. A band that's too tall slides to keep the active cursor in view.
- A short terminal shows only the selected band, and then loses the lines below it, from the bottom. The cautions are above the verdict, so it's lost before they are.
- NO VERDICT ends with the first of these that applies: `a longer cutoff is needed` (at 8 mm, `give --cutoff 8 to judge it`), `too rough at the first cutoff`, and `too rough at a shorter cutoff`.
- `w` stays on or off as the cutoff changes, and can be switched while the trace is NOT MEASURED. The chart gives up rows for its lines, so a fitted band may be magnified less. It never gives up a band: the heading and then the last lines are lost first.
- Like Cursors, the Stretch line is cut between words on a narrow terminal, and `w` doesn't hide it while the trace is NOT MEASURED.
- The best-fitting sine is the least-squares one of any spacing, with no offset. So what a curve leaves in the band can be the best sine, and then there's no wave. Its repeats are counted to a hundredth.
- The shares are rounded down, and the points that are left go to the parts that lost most. Try compares Wave's and Rest's as they're shown. A part's Ra is rounded to the nearest nanometer.
- The ideal Ra, Wave's turns and the estimates use the feed that I gave, and not the spacing that was found.
- An estimate is judged before it's rounded. It's shown to the nearest 0.01 µm, or rounded down if it would otherwise read as over 90% of the limit.
- A number in quotes is refused, even on the first line, where it isn't taken for a heading.
- An empty cell after the height is ignored. A tab at the start of a sample line ends an empty cell, unless the line has commas or semicolons between its numbers, or the file is indented: every sample starts with a tab, and so does every other line that has one.
- A heading names µm for the heights if µm is in their column, or follows a name for them such as `z`, `height` or `profile`. A comment does if µm follows such a name, if it says nothing else (`# units: um`), or if it labels both columns with their units, as in `# Weg (mm),Höhe (µm)`, without the word "in". The unit of a setting, such as the tip, the step or Ra, doesn't count, and nor does one beside a number in a comment, as in `# z1_um`.
- The rules below refuse a file even with `--um`. With `--demo`, that flag does nothing.
- A heading's units have to be mm and then µm, or µm for the heights only, or none. Units count whether they're abbreviated, spelled out in English or joined to a name. A heading that names mm but not µm is refused, since the heights might be in mm, and so is one with a power of ten in it.
- An unknown word in a heading is taken as a name. But one in brackets, after a slash or in another alphabet might be a unit, so it's refused unless every column's unit is named too.
- The known units in the comments above a trace have to be mm and then µm, or one µm, or none. A unit beside a number, as in `feed 0.2 mm` or `z1_mm`, doesn't count. A heading that names µm overrules the comments. A last comment that names just the right units overrules the others for this rule, but not for the two below.
- Unless a heading overrules the comments, each mm in them has to be beside a number, or plainly the positions' alone. It's theirs if only a known name for them leads up to it, as in `# x in mm`, or if it's the first of two columns' labels, as in `# Weg (mm),Höhe (µm)`, and that label doesn't name a height, a setting or the whole file.
- A file with positions is refused if its heading, or a comment that no heading overrules, gives µm to the positions (`# x in um`), to both columns (`x and z in um`, `# x, z in um`) or to the whole file (`# units: um`, `# values in um`). A heading's comma divides its columns, so in `x,z (um)` and `x, z in um` it's the heights' alone.

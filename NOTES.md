# Notes

## Rules that must always hold
1. Every Ra, a stretch's included, comes from whole sampling lengths only, and never from the unreliable ends.
2. Every sample is accounted for: the counts shown as used and as excluded add up to my trace.
3. A part whose Ra is over the drawing's limit is never called good, and a trace that can't be measured gets no verdict. That's the Ra of the samples, at the current cutoff. A wave longer than the cutoff is waviness, and needn't withhold a verdict.
4. Pressing `c` never gets me WITHIN LIMIT at a shorter cutoff than I started with, or at a longer one than any, from my first up, at which the part is TOO ROUGH.
5. Marks are blamed on my tool's advance only when the spacing that was found matches it within tolerance. README.md's limits say when that spacing can mislead.
6. I'm advised a feed or nose only when the Feed line has such a spacing, whatever the Marks line says, and only one whose estimate is at most 90% of my limit.
7. How I look never changes what's found. Magnifying, panning, moving a cursor, `r`, `w` and `--nose` change no measurement, count or caution, and only `--nose` changes the advice. A stretch reads the same whichever cursor is on the left, and whichever band is selected.
8. I can always see both magnifications, and neither `w` nor `--nose` hides one of them or a caution.
9. Shape, waviness and roughness add up to the trace that I loaded. Feed, Wave and Rest add up to the roughness at every used sample, and their shares to 100%.
10. With `--scratch`, every valley between the ends that's deeper than I asked is listed once, and no other is. A trace that's NOT MEASURED lists none.
11. I never get a verdict on heights whose unit neither the file nor I stated.
12. A file that loads gives me each height from its own cell, and never from another column.

## Other rules

### Units
src/heading.stet has these rules under the same titles. `--um` excuses a file from the first, and from no other. With `--demo`, it does nothing.

- **The heights' unit is stated.** The last line above the samples that isn't blank has to name µm for the heights. A heading does if µm is in their column, or follows a name for them such as `z`, `height` or `profile`. A comment does if µm follows such a name, if it says nothing else (`# units: um`), or if it labels both columns with their units, as in `# Weg (mm),Höhe (µm)`, without the word "in". The unit of a setting, such as the tip, the step or Ra, doesn't count, and nor does one beside a number in a comment, as in `# z1_um`.
- **A heading names no other units.** Its units have to be mm and then µm, or µm for the heights only, or none. Units count whether they're abbreviated, spelled out in English or joined to a name, as in `Xmm,Zmm`. A heading that names mm but not µm is refused, since the heights might be in mm, and so is one with a power of ten in it. An unknown word is taken as a name. But one in brackets, after a slash or in another alphabet might be a unit, so it's refused unless every column's unit is named too.
- **The comments name no other units.** The known units in the comments above a trace have to be mm and then µm, or one µm, or none. A unit beside a number, as in `feed 0.2 mm` or `z1_mm`, doesn't count. A last comment that names just the right units overrules the others, for this rule alone.
- **A heading that names µm overrules the comments.** The other rules then don't apply to them, except the first, if a comment is the last line.
- **A comment's mm is the positions' alone,** unless it's beside a number. It's theirs if only a known name for them leads up to it, as in `# x in mm`, or if it's the first of two columns' labels, and that label doesn't name a height, a setting or the whole file.
- **µm isn't given to the positions.** A file with positions is refused if its heading or a comment gives µm to them (`# x in um`), to both columns (`x and z in um`, `# x, z in um`) or to the whole file (`# units: um`, `# values in um`). A heading's comma divides its columns, so in `x,z (um)` and `x, z in um` it's the heights' alone.

### Samples
- A number in quotes is refused, even on the first line, where it isn't taken for a heading.
- An empty cell after the height is ignored, and two tabs in a row enclose an empty cell. A tab at the start of a sample line ends one, unless the line has commas or semicolons between its numbers, or the file is indented: every sample starts with a tab, and so does every other line that has one.
- A trace loads however far apart its samples are. But positions that are rounded too coarsely, such as a 0.125 µm step that's written to 0.1 µm, are refused as uneven. Such a trace's heights load with `--step`.
- Heights beyond a meter, positions beyond a kilometer, steps under a nanometer and feeds over a meter are refused as mistakes.

### Measuring and the verdict
- A sampling length is the whole number of samples that's nearest to the cutoff. Heights are rounded to a nanometer, and there's no short-wave (λs) filter.
- The shape is fitted to the samples between the unreliable ends. A trace that's NOT MEASURED still has its bands drawn, with the shape fitted to all of it.
- Rz is shown but not judged, and the standard's 16% rule isn't applied.
- The screen has a caution if Ra rests on fewer than five lengths, if the cutoff is shorter than ISO 4288 uses for the feed or for the marks that were found, or if the samples are too far apart to show the feed.
- NO VERDICT ends with the first of these that applies: `a longer cutoff is needed` (at 8 mm, `give --cutoff 8 to judge it`), `too rough at the first cutoff`, and `too rough at a shorter cutoff`.
- A figure on the screen never contradicts the verdict beside it, and one that's exactly at its limit passes.
- A stretch runs from the left cursor's sample up to the right one's, which it doesn't include. It's measured on the roughness band at the current cutoff, with no new leveling or filtering, and its Ra is rounded up.

### Marks and scratches
- Marks have a spacing only if they repeat at least five times in the complete lengths, are at least four samples apart, to the nearest sample, and are no more than a cutoff apart. Of two patterns, the stronger one's spacing is given. Two or three times that is given only if the weaker one is within 5% of that multiple, whatever `--tolerance` is, and is nearly as strong. A multiple or a fraction of the feed doesn't match it.
- The cursors start on the first two stops, or at the trace's ends if it has no marks. A mark's stop is its crest, or its floor if the floors are far more evenly spaced, as with grooves. Jumps go round from the last mark or scratch to the first.
- With `--scratch`, a valley is an unbroken run of samples below the mean line, and one that runs into an unreliable end is judged by its part between the ends.
- Without `--scratch`, a scratch is a valley more than twice as deep as the surface's usual valleys, and more than 0.1 µm deep. So a nick in the crest of a feed mark isn't one, and nor is the dip beside a burr or a shoulder. It's placed at its lowest sample, the leftmost on a tie.

### Causes and advice
- A profile's *wave* is its best-fitting sine, if that holds at least a third of its mean square and has at least two repeats, counted to a hundredth, of four or more samples. The best sine is the least-squares one of any spacing, with no offset. So what a curve leaves in the band can be the best sine, and then there's no wave.
- Feed is centered on zero and repeated along the complete lengths. Its spacing is the first of these that's within tolerance of my feed: the one in Marks, the band's wave, or the wave that's left once the band's best sine is removed. The last doesn't count if that sine is within tolerance of twice my feed.
- Wave is the wave in what Feed leaves, if it holds at least 5% of the band's mean square. A missing Feed or Wave reads `none`, and a flat band is all Rest.
- The shares are of the three parts' mean squares. They're rounded down, and the points that are left go to the parts that lost most. A part's Ra is rounded to the nearest nanometer.
- Try gives the first of these that applies:
  - `no change needed`, for WITHIN LIMIT.
  - `no advice from this measurement`, for NO VERDICT, a cutoff shorter than the first one, or a caution about "this feed".
  - A feed, a nose or both. The feed is the highest multiple of 0.005 mm below mine, from 0.02 up, that's enough. With `--nose`, the nose is the smallest above mine that's enough, of 0.4, 0.8, 1.2, 1.6 and 2.4 mm.
  - `no feed to suggest`, with a hint to find the wave's cause if Wave's share, as it's shown, is above Rest's, and otherwise to look for tearing, damage or a curve.
- An estimate is the band's Ra with Feed scaled by (new feed ÷ mine)², or by my nose ÷ the new one. It's shown to the nearest 0.01 µm, or rounded down if it would otherwise read as over 90% of the limit.
- The ideal Ra, Wave's turns and the estimates use the feed that I gave, and not the spacing that was found.

### The screen
- A short terminal shows only the selected band, and then loses the lines below it, from the bottom. The cautions are above the verdict, so it's lost before they are.
- A band that's too tall slides to keep the active cursor in view.
- On a narrow terminal, the Cursors and Stretch lines are cut between words.
- `w` stays on or off as the cutoff changes. While the trace is NOT MEASURED, it can be switched, but hides and adds no line.
- The chart gives up rows for the lines of `w`, so a fitted band may be magnified less. It never gives up a band: the heading and then the last lines are lost first.

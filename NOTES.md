# Notes

## Open questions
- **Which parameter is the drawing's limit?** It's taken as the highest Ra, over all the complete sampling lengths together. Rz is shown but not judged, and the standard's 16% rule isn't applied.
- **How close is "within tolerance"?** It's taken as 5% of the feed, which the user can change.
- **Is "shape" more than tilt?** It's taken as the best straight line, so a bow shows up as waviness.
- **What does a trace file look like?** The spec doesn't say, so it's text in mm and µm.

## Rules that must always hold
1. My roughness figure comes from complete sampling lengths only, and never from the unreliable ends.
2. Every sample is accounted for: the counts shown as used and as excluded add up to my trace.
3. A part that's over the drawing's limit is never called good, and a trace that can't be measured gets no verdict.
4. Marks are blamed on my tool's advance only when their spacing matches it within tolerance.
5. Magnifying or panning never changes a measurement.
6. I can always see both magnifications.
7. Shape, waviness and roughness add up to the trace that I loaded.

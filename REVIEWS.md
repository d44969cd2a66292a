# Reviews

## 2027-01-08, at cd28386

One bug was found, in reading units. None was found in the Stretch line.

### What was tried
All of it was on the built program, in a terminal.

- About 1,200 generated traces of 2 to 5,000 samples, with random keys and terminals from 1 × 1 to 300 × 90. Nothing panicked. On the 290 that were compared with a separate model, the Ra in Finish and in Stretch agreed to 2 nm, and a stretch's count was exact.
- About 60 headings and comments. Files that were cut short, doubled, empty, linked, piped in or replaced while open. The options at their limits.
- Eight forms of mark at twelve spacings and steps, marks at multiples of the feed and at the edge of the tolerance, curved parts, and 150 lone scratches, all of which were found.
- A million samples. Loading took 1.3 to 2.3 s, `w` about 1 s, and a cursor move 40 to 90 ms with `r` on.

Below, x is in mm and heights are in µm. Samples are 0.001 mm apart from 0, under `x (mm),z (um)`, unless it says otherwise.

### Bug: a file that says its heights are in mm is read as µm, and a bad part passes
**Input.** These two comments and no heading, and then 5,601 samples of 0.005·sin(2πx/0.1) mm, to six decimals. Open it with `--feed 0.1 --limit 1.6`.

    # height in mm
    # roughness in um
    0.000,0.000000
    0.001,0.000314

**Right answer.** The file is refused, as it is without its second line. README.md says that comments above the trace "mustn't name other units either, unless the heading names µm", and there's no heading. The part's Ra is 3.185 µm, twice the limit, and rule 3 in NOTES.md says that such a part is never called good. NOTES.md does allow comments whose units are "mm and then µm", but here the mm is plainly the heights'.

**What it did.** `WITHIN LIMIT  Ra 0.004 µm ≤ 1.600 µm`, with no caution. `w` says `no change needed`.

These comments pass it too:
- `# Z unit: mm`, then `# Roughness unit: um`
- `# x and z in mm`, then `# roughness values in um`
- `# z (mm)`, then `# scratch depth (um)`
- `# heights in mm, roughness in um`
- `# height in mm`, then `# tip radius in um`, with `--um`, which README.md says doesn't overrule a comment

### For the owner to decide
Each of these follows README.md or NOTES.md, but could hurt a user. The worst are first.

1. **A stretch around a torn patch can read smooth.** This is the open question in NOTES.md. Take 5,590 samples of 0.5·sin(2πx/0.1), with an amplitude of 6 from x = 4.45 up to 5.1, and single samples 10 lower at 4.0 and 5.15. With `--feed 0.1 --limit 1 --scratch 8`, press `s`, Space, `s`, `s` and `r`. It reads `4.0000 to 5.1500 mm  Ra 0.342 µm from 400 samples`. The patch, whose Ra is about 3.8, is in the incomplete length, and on that line only the count shows that it was left out. Should the line say so, or count those samples?
2. **A part that was just TOO ROUGH can pass at the next cutoff.** Take 20,001 samples of 0.3·sin(2πx/0.5), with an amplitude of 14 between x = 1.5 and 3.8, and `--feed 0.2 --limit 1.1`. It opens with NO VERDICT, `a longer cutoff is needed`. `c` gives TOO ROUGH, Ra 1.341. Another `c` gives WITHIN LIMIT, Ra 0.200, as the patch is now in an end. The only caution is about the one length. Rule 11 covers just the first cutoff. Should it cover the one that the viewer asked for?
3. **Samples that can't show the feed still pass a part.** Scallops 8 µm tall every 0.04 mm have an Ra of about 2. With 200 samples 0.04 mm apart and `--feed 0.04 --limit 0.4`, they read WITHIN LIMIT, Ra 0.000, and `no change needed`. There is a caution. Should it withhold the verdict?
4. **Feed can take a harmonic of wider marks.** Take 12,001 samples with V grooves 8 µm deep and 0.16 mm wide every 0.8 mm, and `--feed 0.4 --limit 0.8`. Marks rightly says NOT THE FEED, every 0.8000 mm. `w` says `Feed 53%`, every 0.4001 mm, though no marks are that far apart. A square wave at three times the feed gets 11%. Is that what rule 4 means?
5. **A curve hides scratches, even with `--scratch`.** On 5,601 samples of a smooth convex 5 mm radius, a nick 2 µm deep reads `none deeper than 1.000 µm` with `--scratch 1`, since the whole band is above the mean line. The smooth part reads Ra 2.409, with no caution.
6. **Several scratches hide each other.** On 5,601 samples of sin(2πx/0.1), six well-spread scratches 10 µm deep are all found. With seven it says `none stand out`, and gives a deepest valley of 10.598 µm.
7. **Marks that wander get the wrong hint.** Scallops 8 µm tall every 0.2 mm, whose places wander by 0.03·sin(2πx/10) mm over 20 mm, read FROM THE FEED. But with `--feed 0.2 --limit 1.6`, Feed gets only 39%, and Try says to look for tearing, damage or a curve.
8. **A heading that names only the heights' unit overrules a comment about the positions.** Under `# x in inches` and `x,z (um)`, inches are read as mm. Marks that are 0.1 mm apart then read NOT THE FEED, every 0.0039 mm.
9. **Marks finer than two samples get advice.** As README.md warns, a 10.5 µm wave that's sampled every 10 µm is blamed on a 0.21 mm feed. With an amplitude of 2 and `--limit 1`, Try also advises `feed 0.175 mm`.

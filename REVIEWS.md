# Reviews

## 2027-01-08, at cd28386

One bug was found, in reading units. None was found in the Stretch line.

### What was tried
All of it was on the built program, in a terminal.

- About 1,200 generated traces of 2 to 5,000 samples, with random keys and terminals from 1 × 1 to 300 × 90. Nothing panicked. On the 290 that were compared with a separate model, the Ra in Finish and in Stretch agreed to 2 nm, and a stretch's count was exact.
- About 60 headings and comments. Files that were cut short, doubled, empty, linked, piped in or replaced while open. The options at their limits.
- Eight forms of mark at twelve spacings and steps, marks at multiples of the feed and at the edge of the tolerance, curved parts, and 150 lone scratches, all of which were found.
- A million samples. Loading took 1.3 to 2.3 s, `w` about 1 s, and a cursor move 40 to 90 ms with `r` on.

Below, x is in mm and heights are in µm. Samples are 0.001 mm apart from 0, under `x (mm),z (um)`, unless it says otherwise.

### Bug: a file that says its heights are in mm is read as µm, and a bad part passes
**Input.** These two comments and no heading, and then 5,601 samples of 0.005·sin(2πx/0.1) mm, to six decimals. Open it with `--feed 0.1 --limit 1.6`.

    # height in mm
    # roughness in um
    0.000,0.000000
    0.001,0.000314

**Right answer.** The file is refused, as it is without its second line. README.md says that comments above the trace "mustn't name other units either, unless the heading names µm", and there's no heading. The part's Ra is 3.185 µm, twice the limit, and rule 3 in NOTES.md says that such a part is never called good. NOTES.md does allow comments whose units are "mm and then µm", but here the mm is plainly the heights'.

**What it did.** `WITHIN LIMIT  Ra 0.004 µm ≤ 1.600 µm`, with no caution. `w` says `no change needed`.

These comments pass it too:
- `# Z unit: mm`, then `# Roughness unit: um`
- `# x and z in mm`, then `# roughness values in um`
- `# z (mm)`, then `# scratch depth (um)`
- `# heights in mm, roughness in um`
- `# height in mm`, then `# tip radius in um`, with `--um`, which README.md says doesn't overrule a comment

### For the owner to decide
Each of these follows README.md or NOTES.md, but could hurt a user. The worst are first.

1. **A stretch around a torn patch can read smooth.** This is the open question in NOTES.md. Take 5,590 samples of 0.5·sin(2πx/0.1), with an amplitude of 6 from x = 4.45 up to 5.1, and single samples 10 lower at 4.0 and 5.15. With `--feed 0.1 --limit 1 --scratch 8`, press `s`, Space, `s`, `s` and `r`. It reads `4.0000 to 5.1500 mm  Ra 0.342 µm from 400 samples`. The patch, whose Ra is about 3.8, is in the incomplete length, and on that line only the count shows that it was left out. Should the line say so, or count those samples?
2. **A part that was just TOO ROUGH can pass at the next cutoff.** Take 20,001 samples of 0.3·sin(2πx/0.5), with an amplitude of 14 between x = 1.5 and 3.8, and `--feed 0.2 --limit 1.1`. It opens with NO VERDICT, `a longer cutoff is needed`. `c` gives TOO ROUGH, Ra 1.341. Another `c` gives WITHIN LIMIT, Ra 0.200, as the patch is now in an end. The only caution is about the one length. Rule 11 covers just the first cutoff. Should it cover the one that the viewer asked for?
3. **Samples that can't show the feed still pass a part.** Scallops 8 µm tall every 0.04 mm have an Ra of about 2. With 200 samples 0.04 mm apart and `--feed 0.04 --limit 0.4`, they read WITHIN LIMIT, Ra 0.000, and `no change needed`. There is a caution. Should it withhold the verdict?
4. **Feed can take a harmonic of wider marks.** Take 12,001 samples with V grooves 8 µm deep and 0.16 mm wide every 0.8 mm, and `--feed 0.4 --limit 0.8`. Marks rightly says NOT THE FEED, every 0.8000 mm. `w` says `Feed 53%`, every 0.4001 mm, though no marks are that far apart. A square wave at three times the feed gets 11%. Is that what rule 4 means?
5. **A curve hides scratches, even with `--scratch`.** On 5,601 samples of a smooth convex 5 mm radius, a nick 2 µm deep reads `none deeper than 1.000 µm` with `--scratch 1`, since the whole band is above the mean line. The smooth part reads Ra 2.409, with no caution.
6. **Several scratches hide each other.** On 5,601 samples of sin(2πx/0.1), six well-spread scratches 10 µm deep are all found. With seven it says `none stand out`, and gives a deepest valley of 10.598 µm.
7. **Marks that wander get the wrong hint.** Scallops 8 µm tall every 0.2 mm, whose places wander by 0.03·sin(2πx/10) mm over 20 mm, read FROM THE FEED. But with `--feed 0.2 --limit 1.6`, Feed gets only 39%, and Try says to look for tearing, damage or a curve.
8. **A heading that names only the heights' unit overrules a comment about the positions.** Under `# x in inches` and `x,z (um)`, inches are read as mm. Marks that are 0.1 mm apart then read NOT THE FEED, every 0.0039 mm.
9. **Marks finer than two samples get advice.** As README.md warns, a 10.5 µm wave that's sampled every 10 µm is blamed on a 0.21 mm feed. With an amplitude of 2 and `--limit 1`, Try also advises `feed 0.175 mm`.

## 2027-01-08, at 64e786b

This review looked where the one above didn't, and found five more bugs. The bug above is still there.

### What was tried
All of it was on the built program. Nothing panicked.

- 1,200 surfaces with feed marks and a weaker, wider wave. Marks gave the feed's spacing on 1,173, neither pattern's on 16, the weaker one's on 9 and none on 2. It found no marks on any of 600 random surfaces.
- The three curves, the position ruler and the cursor's height, on about 1,400 panned and magnified screens. They agreed with a separate model, to within a column.
- Try, on 150 surfaces whose true feed marks were known. It matched a separate model on 136. On the rest it chose another feed or nose, at an estimate within about 1.5% of the margin.
- Keys in bursts, resizing while open, pasting, signals, and control characters in the file's name. Nothing was wrong.
- Empty cells, lost samples, other line endings and encodings, 3,000 random headings, and a million random heights of up to a meter.

Below, x is in mm and heights are in µm. A trace has 5,601 samples, 0.001 mm apart from 0, under `x (mm),z (um)`, unless it says otherwise. "Arcs at p" have the height 625·((x mod p) − p/2)².

### Bug 1: Marks gives a spacing that neither of two patterns has, and can blame the feed for it
**Input.** sin(2πx/0.1) + 0.9·sin(2πx/0.27), with `--feed 0.3 --limit 0.7`.

**Right answer.** NOT THE FEED, every 0.1000 mm, and no feed advised. NOTES.md says that of two patterns, only the stronger is reported. The surface doesn't repeat at every third ripple, but every 2.7 mm. The patterns are 67% and 10% off the feed, so SPEC.md and rules 4 and 12 forbid blaming it. Each alone reads NOT THE FEED.

**What it did.** `FROM THE FEED  every 0.3000 mm, 0.1% off the feed`. `w` gives Feed 56%, and advises `feed 0.230 mm`. Marks reads the same with the weaker wave at 0.26 or 0.28, and on 20,001 samples, so this isn't README.md's short trace.

True feed marks are disowned in the same way:
- That trace with `--feed 0.1` reads NOT THE FEED, every 0.3000 mm, though `w` gives Feed 55%, every 0.1000 mm.
- Arcs at 0.2 plus 2.3·sin(2πx/0.37), with `--feed 0.2 --limit 3.2`, read NOT THE FEED, every 0.4000 mm, though `w` gives Feed 59%. The false spacing also brings a caution, so a good part, at Ra 1.978, gets NO VERDICT.

### Bug 2: where a height is missing, the next column is read in its place, and a bad part passes
**Input.** A file with a third column for errors, opened with `--feed 0.1 --limit 1.6`. Before x = 4, the height is 3·sin(2πx/0.1) and the error is empty. From there on, the height is empty and the error is 1.

    x (mm),z (um),error
    0.000,0.000,
    0.001,0.188,
    …
    4.000,,1

**Right answer.** The file is refused, as it is if those lines read `4.000,,`. README.md says that each line has a position and a height, and 1,601 of these have no height. The samples that do have one read TOO ROUGH by themselves, Ra 1.911, so rule 3 forbids a pass.

**What it did.** It took each error code for a height of 1 µm: `WITHIN LIMIT  Ra 1.452 µm`, with no caution, and `no change needed`.

### Bug 3: a file that says its positions are in µm is read as mm
**Input.** The heading `x and z in um`, and then 22,401 samples of 5·sin(2πx/0.1), with their positions written in µm as 0, 0.25, 0.5 and so on. Open it with `--feed 0.1 --limit 1.6`, and press `c` twice.

**Right answer.** The file is refused, as it is under `x (um),z (um)` or `# x in um, z in um`. README.md says that positions are in mm, and that a heading which names other units is refused. Written in mm, the trace is TOO ROUGH, Ra 3.186.

**What it did.** It opened as a trace 5,600 mm long, NOT MEASURED. At the 8 mm cutoff it reads `WITHIN LIMIT  Ra 0.014 µm` and `no change needed`, with only a caution that the samples are too far apart. `x,z (both um)`, `# x and z in um` and `# position and height in microns` do the same. So does `# units: um`, which NOTES.md allows.

### Bug 4: Marks reports the weaker of two patterns if it's a multiple of the stronger
**Input.** sin(2πx/0.05) + 0.85·sin(2πx/0.25), with `--feed 0.05 --limit 1`.

**Right answer.** FROM THE FEED, every 0.0500 mm, as it reads with the weaker wave at 0.26. NOTES.md says that the stronger pattern is reported, and makes an exception only for every second or third ripple.

**What it did.** `NOT THE FEED  every 0.2500 mm`, though `w` gives Feed 58% and Wave 42%. With 0.95·sin(2πx/0.45) as the weaker wave, it reports 0.4500 mm, which is nine ripples, and gives NO VERDICT.

### Bug 5: the cursors stop on marks that aren't there
**Input.** 0 before x = 2, and 3·sin(2πx/0.2) from there on, as where a polished land meets a turned one. Open it with `--feed 0.2 --limit 1`.

**Right answer.** The cursors start on two neighboring marks, as NOTES.md says, so they're past 2 mm and 1.00 turns apart. `m` goes to the next mark. README.md warns only that `m` can lose count as it crosses damage.

**What it did.** Under `FROM THE FEED  every 0.2001 mm`, it opened with `0.1000 mm apart = 0.50 turns  B at 0.5000 mm, 0.000 µm`. `m` made 13 more stops on the flat before it reached a mark. With 0.05 µm of noise, the cursors also started on the flat, 1.43 turns apart.

### For the owner to decide
Each of these could be deliberate, but could hurt a user. The worst are first.

1. **Chatter that's just too wide to count as marks passes with no caution.** Take 15,001 samples of 4·sin(2πx/0.81), with `--feed 0.2 --limit 1.6`. It reads WITHIN LIMIT, Ra 1.225, and one `c` gives TOO ROUGH, Ra 2.548. At 0.79 mm, the same chatter gets NO VERDICT and a caution. Should a strong wave just over the cutoff withhold the verdict too?
2. **A join between two cuts disowns the feed.** Take arcs at 0.25 that shift by half a mark at x = 2.8, with `--feed 0.25 --limit 1.6`. They read NOT THE FEED, every 0.2659 mm. `w` shows a Wave of 30% and says to find its cause, though there's nothing but feed marks. Without the join, it advises `feed 0.185 mm`. README.md says that the search can be wrong, but doesn't name this case.
3. **Blank lines in a file of heights alone are closed up without a word.** That's how one column with empty cells can be saved. Take 3·sin(2πx/0.2) under `z (um)`, with every tenth height blank, and `--step 1 --feed 0.2 --limit 1.6`. Samples counts 5,040, and Marks says NOT THE FEED, every 0.1800 mm. Should a blank line between heights be refused?
4. **A slight hollow joins scratches into one, even with `--scratch`.** Take a concave 25 mm radius plus 0.1·sin(2πx/0.05), with scratches 3 µm deep at 1.5, 2.5 and 3.5 mm. `--scratch 1` says `1 found`, and `s` never leaves the first, since they're all in one run below the mean line. This is the other side of item 5 above.
5. **Marks under four samples apart can get a spacing,** though NOTES.md says that they can't. Marks every 0.036 mm, sampled every 0.01 mm, read FROM THE FEED with `--feed 0.036`, under a caution that the samples can't show them. The spacing was right, so it may be the note that should change.

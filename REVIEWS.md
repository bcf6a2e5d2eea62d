# Reviews

## 2027-01-09, of 73278f1
Two bugs: one slow case and one false alarm. I found no missed neck, gap or margin, no wrong length
and no panic. A rectangle is given by two opposite corners.

### Bugs
**1. Long slanted hatching with ragged ends takes minutes, though it passes.** With S = 20n + 9, the
ink has a bar from (7919i² mod S, 40i) to (S + (104729i² mod S), 40i + 20) for each i from 0 to
n - 1. The card is (-100, -100) to (2S + 100, 40n + 100). Move every point (x, y) of both to
(4x - 3y, 3x + 4y). The rules are a width of 100, a spacing of 100 and a margin of 500.

There are no spots, and that answer should take seconds. README.md gives three rules 1 to 3 s on
100,000 edges and 10 to 35 s on a million, and this is none of its slow cases: no bars overlap, and
no rule spans any edges. With even ends, where each bar runs from 0 to 2S, it's that quick.

| n | Edges | Even ends | Ragged ends |
|-|-|-|-|
| 5,000 | 20,000 | 0.2 s | 0.9 s |
| 25,000 | 100,000 | 1.1 s | 14 s |
| 100,000 | 400,000 | 4.6 s | 184 s |
| 250,000 | 1,000,000 | 15 s | stopped after 560 s |

Level bars are slow too, if less so: 30 s at about 400,000 edges. A width alone took 40 s on 25,000
level bars of random starts and lengths, in a strip 2,000 times as long as it's high.

**2. A margin that ignores holes reports ink that comes up to a hole, if a piece in the hole touches
it there.** The card is (0, 0) to (1000, 1000), with a hole (400, 400) to (600, 600), and a second
polygon (400, 500), (410, 490), (420, 500), (410, 510) in that hole. The ink is (200, 200) to
(400, 800), and the rule is `min_margin("ink", "card", 30, ignore_holes: true)`.

There should be no spot. The ink is all on the big piece, 200 from its rim, and "may come right up
to a hole". By rule 3 of NOTES.md, the pieces in a piece's holes have no edges. The program gives a
spot of two `:touching` findings at (400, 500). It gives none if the ink ends at 399, or without the
small piece.

Holes alone can do it. Give that card just the four holes (480, 500) to (500, 520), (520, 500) to
(540, 520), (500, 480) to (520, 500) and (500, 520) to (520, 540), and let the ink be (400, 400) to
(500, 500). There's a spot of six findings at (500, 500). Two are `:too_close`, and are measured
across the square between the holes, which has no ink on it.

### For the owner to decide
1. **Should ink on a piece in a hole hide other ink from the rim?** The card is (0, 0) to
   (1000, 1000), with a slot (5, 100) to (45, 900) and a piece (10, 110) to (40, 890) in it. A logo
   (50, 400) to (500, 600) fails a margin of 60 that ignores holes. Add ink (20, 200) to (30, 800) on
   the small piece, and only that ink is reported, against its own rim. No spot names the logo or
   the card's rim until it's moved. Rule 3 allows this, but rule 17 reads as if it didn't.
2. **May a margin be slow when the outer layer is crowded too?** Take 100 by 100 octagonal dots, 240
   across and 400 apart, each on its own pad that's 320 across. A margin of 60 takes 3 s. One of
   3000, under 8 rows deep, takes 171 s for as many findings. README.md doesn't list this. It takes
   a margin that's far too large for the pads, so I haven't counted it as a bug.
3. **These known limits let a part through that couldn't be made.** Each is as README.md says, and
   earlier tickets accepted them all.
   - Two blocks that are joined by a bridge of no width pass a width of 100.
   - The triangle (0, 0), (4, 0), (2, 3) passes a width of 100 at an angle of 45. At an angle of 0,
     so does a pointed sliver that's 10 wide and 10,000 long.
   - A tip that's cut off at 2 wide, between sides 85° apart, passes a width of 15.
   - A knob that's 200 square, on a stalk 1 wide, is forgiven at an allowance of 283. So is a
     stencil's island of that size, on one bridge 1 wide, at 700.

### What I tried
All of it went through a caller that isn't committed.
- About 6,500 random cards with slanted, touching and nested pieces, against a separate model in
  exact fractions: both kinds of margin, what's uncovered, and the true distance between two pieces
  or two holes. That found bug 2.
- 10,000 drawings at the ends of Int's range, with distances and allowances up to its largest value.
  None panicked. 3,000 corners near their angle limit agreed with trigonometry.
- Real lettering in 21 fonts. Turning, mirroring and moving it changed no length or allowance, and
  the reported and forgiven spots always added up to those with no allowance.
- Times on pages of lettering, stencils, halftones in round and misplaced cards, perforated sheets,
  pads, rings, spirals, spokes, bent tracks, bitmaps and hatching. Ignoring the holes of a
  checkerboard took 4 times as long as an ordinary margin (3 s), where README.md says up to 2.5.

## 2027-01-09, of 28ea4cc
A second look at the same code, where the review above didn't go. One more bug, a slow case. I found
no wrong answer and no panic. The two bugs above are still open.

### Bugs
**3. A wide margin that passes can take minutes, though nothing is within it.** Take a round
halftone in the clear middle of a perforated panel. A dot has the corners (50, -120), (120, -50),
(120, 50), (50, 120), (-50, 120), (-120, 50), (-120, -50) and (-50, -120) around its center. The ink
has a dot at (400i, 400j) wherever i² + j² ≤ 80². The card is (-200000, -200000) to (200000, 200000),
with a dot as a hole at (400i, 400j) wherever 240² ≤ i² + j² ≤ 256². That's 360,300 edges, and the
rule is one ordinary margin.

| Margin | 1,000 | 48,000 | 56,000 | 63,600 |
|-|-|-|-|-|
| Time | 2.6 s | 3.2 s | 68 s | 335 s |

Each rightly gives no spots, and each should take about 3 s. README.md says that "a wide margin costs
no more than a narrow one where the two layers' edges are far apart", and here they're over 63,700
apart. Its slow margins all reach into the artwork. So does question 2 above, and this one doesn't.

Smaller drawings show it too, and these all pass:
- With 40, 120 and 128 for the three radii (90,000 edges), a margin of 1,000 takes 0.6 s, and one of
  31,600 takes 20 s.
- Make those radii square, by using the larger of |i| and |j|, and 31,600 takes 0.8 s. Then move
  every point (x, y) to (4x - 3y, 3x + 4y), and the same margin, now 158,000, takes 28 s.
- It needs no holes. A disc of radius 30,000,000, in the middle of one of 50,000,000, each with
  50,000 sides, takes 0.4 s at a margin of 1,000,000 and 19 s at 19,000,000.

### For the owner to decide
4. **Should a tiny arrowhead pass at the angle that lettering needs?** The speck (0, 0), (10, -5),
   (7, 0), (10, 5) passes a width of 1000 at an angle of 20, or of 32. As a hole it passes a spacing
   of 1000 at 20, and so does the triangle (0, 0), (4, 0), (2, 3), which could be the clogged counter
   of an A. Rules 4 and 10 allow this. But README.md warns only of triangles and slivers, and says
   that a speck or a pinhole "is reported at any allowance".
5. **Should a spot name every polygon that's too thin?** Abut A, (0, 0) to (1000, 10), B, (1000, 0)
   to (1010, 10), and C, (1010, 0) to (2010, 10). At a width of 11, the one spot names only B, where
   its line ends, though A and C are just as thin. Likewise, a logo over a hole in its card gives a
   spot that names only the card. Both are as documented.
6. **May a spot print a length that seems to pass?** The bar (0, 0), (1000, 1), (1000, 11), (0, 10)
   rightly fails a width of 10 at an angle of 45, but prints as "width 10 of ink: 10.00".
7. **Should README.md list these smaller costs?** It gives three rules 1 to 3 s on 100,000 edges.
   - Overlapping triangles like bench/main.stet's take 2 s, but 9 s in a unit a million times finer.
   - A saw with corners near 20° takes 8 s at an angle of 20, and 0.6 s at 0.
   - A plate drawn as one loop, with a cut of no width from its left side to each of 158 by 158 holes,
     takes 18 s (150,000 edges). With the cuts running from hole to hole, it takes 1 s.

### What I tried
All of it went through a caller that isn't committed, which took the package by `stet add`.
- Widths and spacings on 7,000 random drawings, against a separate model in exact fractions: the
  fused edges, every pair with its reason and length, merging, labels, refusals, and which spots are
  tips and what each needs. That covered 80,000 findings and 1,300 tips, with loops that cross or
  touch themselves, and coordinates around 10^15. I also compared 124 tips on loops of 70 to 600
  corners.
- 21,000 drawings of square and half-square cells, which are full of ties, under all three rules.
  Mirroring and turning changed no length. Shuffling, repeating and reversing polygons, and adding
  spikes and redundant vertices, changed nothing at all. Both kinds of margin merged, labeled and
  ordered their spots as documented. Bitmaps of up to 8,000 rows fused correctly.
- 48,000 small polygons against a width far too large for them. At angles of 45, 60 and 90, none
  passed that had more than three edges.
- Empty layers, empty loops and holes, a margin of a layer around itself, and README.md's examples,
  which print what it shows.
- Times on plotter strokes, meshes, triangle strips, coils, gears, blades, barcodes, tracks with vias,
  traced outlines and fine units. bench/main.stet at a million edges took 9 to 29 s and 2.1 GB, as
  README.md says.

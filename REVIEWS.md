# Reviews

## 2027-01-07, at c11a397

One slight bug was found. No run panicked, miscounted, moved a pin or broke a balance.

### What was tried
- 1,200 drawn designs, on tiles from 1 mm to 10 m. Each was tossed, and then gone on from with its
  layout shuffled and partly pinned, and its quantities and `balanced` changed. A separate script
  checked the counts, balance, pins and `turned to` lines, and that a run's own layout is kept.
- Odd values of `balanced`, rotations, quantities, colors and names. Files that were cut short,
  doubled, empty, piped in or reached through links. One output folder inside another.
- Three runs into one folder at once, 150 runs killed at about the time of saving, and a full stdout.
- Regular grids, ribbons, overfull tiles, and outlines of up to 600 points at 360 rotations. The
  meadow with ten times the points takes 47 s.

### Bugs
**1. Every gap of a perfectly even grid of dots is marked as a hole.** This is design.json:

    {"tile": {"width": 40, "height": 40, "repeat": "straight"}, "clearance": 1,
     "motifs": [{"name": "dot", "quantity": 4, "points": [[2, 0], [4, 2], [2, 4], [0, 2]]}]}

This is grid.json, which pins every copy, as README.md says to do to check a tile of your own:

    {"copies": [{"motif": "dot", "x": 10, "y": 10, "pinned": true},
                {"motif": "dot", "x": 10, "y": 30, "pinned": true},
                {"motif": "dot", "x": 30, "y": 10, "pinned": true},
                {"motif": "dot", "x": 30, "y": 30, "pinned": true}]}

Run `tmp/main design.json out --from grid.json --tries 0`.

- **Right answer:** no holes. The dots are 20 mm apart both ways, and all the gaps are alike. Rule 7
  in NOTES.md says that an even print's ordinary gaps aren't flaws, and README.md says that a hole is
  "larger than an even print would leave". The grid's lanes are real, and aren't at issue.
- **What it did:** it reported 4 holes, as in `hole 25.5 mm across at (0, 0)`, with a limit of
  24.8 mm. The same grid with 100 dots on a 200 mm tile gets 100 holes, and a pink disc in every gap
  of the preview. So do round 4 mm dots. Sliding the whole grid 1 mm right and down gives 0 holes.
- Each such hole scores only 1 or 2, so the harm is to the count and the preview. Staggered rows had
  no holes. The ticket on dotted grounds also asked that prints of one size keep their limits.

### For the owner to decide
Each of these was seen, and each is allowed by a ticket, README.md or NOTES.md.

1. **Balancing a saved print can leave it in bands.** Toss README.md's twelve kites upright on a
   200 × 160 mm straight tile. Then give them `"rotations": [0, 180], "balanced": true`, and go on
   from the layout. The upper six stay at 0 and the lower six are all turned to 180, since copies
   are taken in file order and a saved layout runs from top to bottom. With seeds 1 to 3 the repairs
   left it so, and said "No flaws remain". Should the turned copies be spread over the tile?
2. **Pins can be lost without a word.** A run into a folder without `--from` replaces a layout.json
   that has pins in it. A pin that's added to the file while a run is going on from it is lost too.
   Both runs end as usual, and keep no copy. Should they refuse, or keep the old file?
3. **A balanced motif that's only partly placed can still lean.** Sixty of those kites at 0 and 180,
   on README.md's half-drop tile with `--seed 6`, give `18 at 0, 11 at 180`. Should the copies that
   are placed be even, whatever the quantity?
4. **Copies that give way may not get back in.** Four loose 10 mm squares on a 22 mm tile all end
   unplaced once a 15 mm square is added to the design. The report says so, but a run from the
   folder's own layout has by then replaced it.
5. **A turned copy can cost a neighbor its place.** If it now lies across a loose copy that's taken
   later, that one is set aside as `no room`. Balancing every motif of the meadow set aside 3 to 8
   of its 70 copies, turned or not. All were placed again elsewhere.
6. **A pin whose rotation is full refuses the run,** where the ticket says that such a copy is
   turned. This is the open question in NOTES.md.
7. **A repair can lower the score without changing the print.** With one round 10 mm dot on a 100 mm
   straight tile, every position gives the same bolt. Yet four repairs were kept, the score fell
   from 1484 to 729, and two of the four lanes lost their marks. README.md gives this as a limit of
   the measuring grid.

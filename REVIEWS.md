# Reviews

## 2027-01-07, at c11a397

One slight bug was found. No run panicked, miscounted, moved a pin or broke a balance.

### What was tried
- 1,200 drawn designs, on tiles from 1 mm to 10 m. Each was tossed, and then gone on from with its
  layout shuffled and partly pinned, and its quantities and `balanced` changed. A separate script
  checked the counts, balance, pins and `turned to` lines, and that a run's own layout is kept.
- Odd values of `balanced`, rotations, quantities, colors and names. Files that were cut short,
  doubled, empty, piped in or reached through links. One output folder inside another.
- Three runs into one folder at once, 150 runs killed at about the time of saving, and a full stdout.
- Regular grids, ribbons, overfull tiles, and outlines of up to 600 points at 360 rotations. The
  meadow with ten times the points takes 47 s.

### Bugs
**1. Every gap of a perfectly even grid of dots is marked as a hole.** This is design.json:

    {"tile": {"width": 40, "height": 40, "repeat": "straight"}, "clearance": 1,
     "motifs": [{"name": "dot", "quantity": 4, "points": [[2, 0], [4, 2], [2, 4], [0, 2]]}]}

This is grid.json, which pins every copy, as README.md says to do to check a tile of your own:

    {"copies": [{"motif": "dot", "x": 10, "y": 10, "pinned": true},
                {"motif": "dot", "x": 10, "y": 30, "pinned": true},
                {"motif": "dot", "x": 30, "y": 10, "pinned": true},
                {"motif": "dot", "x": 30, "y": 30, "pinned": true}]}

Run `tmp/main design.json out --from grid.json --tries 0`.

- **Right answer:** no holes. The dots are 20 mm apart both ways, and all the gaps are alike. Rule 7
  in NOTES.md says that an even print's ordinary gaps aren't flaws, and README.md says that a hole is
  "larger than an even print would leave". The grid's lanes are real, and aren't at issue.
- **What it did:** it reported 4 holes, as in `hole 25.5 mm across at (0, 0)`, with a limit of
  24.8 mm. The same grid with 100 dots on a 200 mm tile gets 100 holes, and a pink disc in every gap
  of the preview. So do round 4 mm dots. Sliding the whole grid 1 mm right and down gives 0 holes.
- Each such hole scores only 1 or 2, so the harm is to the count and the preview. Staggered rows had
  no holes. The ticket on dotted grounds also asked that prints of one size keep their limits.

### For the owner to decide
Each of these was seen, and each is allowed by a ticket, README.md or NOTES.md.

1. **Balancing a saved print can leave it in bands.** Toss README.md's twelve kites upright on a
   200 × 160 mm straight tile. Then give them `"rotations": [0, 180], "balanced": true`, and go on
   from the layout. The upper six stay at 0 and the lower six are all turned to 180, since copies
   are taken in file order and a saved layout runs from top to bottom. With seeds 1 to 3 the repairs
   left it so, and said "No flaws remain". Should the turned copies be spread over the tile?
2. **Pins can be lost without a word.** A run into a folder without `--from` replaces a layout.json
   that has pins in it. A pin that's added to the file while a run is going on from it is lost too.
   Both runs end as usual, and keep no copy. Should they refuse, or keep the old file?
3. **A balanced motif that's only partly placed can still lean.** Sixty of those kites at 0 and 180,
   on README.md's half-drop tile with `--seed 6`, give `18 at 0, 11 at 180`. Should the copies that
   are placed be even, whatever the quantity?
4. **Copies that give way may not get back in.** Four loose 10 mm squares on a 22 mm tile all end
   unplaced once a 15 mm square is added to the design. The report says so, but a run from the
   folder's own layout has by then replaced it.
5. **A turned copy can cost a neighbor its place.** If it now lies across a loose copy that's taken
   later, that one is set aside as `no room`. Balancing every motif of the meadow set aside 3 to 8
   of its 70 copies, turned or not. All were placed again elsewhere.
6. **A pin whose rotation is full refuses the run,** where the ticket says that such a copy is
   turned. This is the open question in NOTES.md.
7. **A repair can lower the score without changing the print.** With one round 10 mm dot on a 100 mm
   straight tile, every position gives the same bolt. Yet four repairs were kept, the score fell
   from 1484 to 729, and two of the four lanes lost their marks. README.md gives this as a limit of
   the measuring grid.

## 2027-01-07, a second review, at 55db297

Two more bugs were found, both minor. No run panicked or marked a gap that wasn't empty.

### What was tried
- Large motifs on dotted grounds, thin stems, inch sizes at exactly the clearance, 400 different
  motifs, and 30 mm borders both ways. A thousand copies took up to 90 s, and tossing 10,000 took 67 s.
- 600 drawn designs of spirals, hooks and stems, some longer than their tile. A separate script found
  5,525 of the preview's holes and lanes empty, and no wide disc of the raw tosses unmarked.
- Previews in Chromium, with up to 30 repeats or 5,000 dots.
- Options in other orders and forms, odd folder names, byte-order marks, CRLF, a repeated or null
  `pinned`, and names with joiners, emoji and markup.

### Bugs
**1. The clearance around a large motif is reported as lanes.** Run `tmp/main design.json out` on:

    {"tile": {"width": 150, "height": 150, "repeat": "half-drop"}, "clearance": 5,
     "motifs": [{"name": "block", "quantity": 1, "points": [[0, 0], [80, 0], [80, 80], [0, 80]]},
                {"name": "dot", "quantity": 200, "points": [[0, 0], [1, 0], [1, 1], [0, 1]]}]}

- **Right answer:** no lanes along the block. The design asks for 5 mm of bare ground there, so every
  print of it has that margin, however even. Rule 7 in NOTES.md says that an even print's ordinary
  gaps aren't flaws, whatever its mix of sizes.
- **What it did:** it set a lane's width at 3.9 mm, and ended with a blue band along three of the
  block's sides, as in `170  88.6 mm lane, horizontal, from (61.2, 120.4)`. None reaches more than
  5 mm out from its side. They make 496 of the score of 500, where 100 is "easy to see", and
  `--tries 100000` leaves all three. Seed 3 marks four sides and seed 2 none, with the same margin.

**2. A gap of exactly the clearance is refused beside a square that's turned by 180.** These are
⅜ inch squares, ⅛ inch apart. This is design.json:

    {"tile": {"width": 25.4, "height": 12.7, "repeat": "straight"}, "clearance": 3.175,
     "motifs": [{"name": "chip", "quantity": 2, "rotations": [0, 180],
                 "points": [[0, 0], [9.525, 0], [9.525, 9.525], [0, 9.525]]}]}

Run `tmp/main design.json out --from mine.json --tries 0`, where this is mine.json:

    {"copies": [{"motif": "chip", "x": 6.35, "y": 6.35, "pinned": true},
                {"motif": "chip", "x": 19.05, "y": 6.35, "rotation": 180, "pinned": true}]}

- **Right answer:** both pins stay. Every gap is 12.7 − 9.525 = 3.175 mm, and NOTES.md says that a
  gap of exactly the clearance is enough. Each length given is in whole micrometers, and a square
  that's turned by 180 about its center covers the same ground.
- **What it did:** it exited with 2 and `Copy 2 (chip): no room`. With rotation 0, both stay.
- It costs copies when a saved print is balanced. Of 16 such squares, loose and upright in a grid on a
  50.8 mm tile, four are set aside and stay unplaced, which leaves `4 at 0, 8 at 180`. With 9.526 mm
  squares and a clearance of 3.174, all 16 stay. README.md does say that clearance is measured between
  corners that are rounded to micrometers, and the error is only one of those.

### For the owner to decide
Both were seen, and NOTES.md allows both.

1. **Repairs can barely move large flowers on a fine ground.** Toss the dotted-ground ticket's four
   80 mm roses with a thousand 2 mm square dots, and `--seed 2`. The report ends with
   `16465  clump of 3 × rose`, in a score of 16516, and no rose has moved 3 mm. A repair may push only
   three copies aside. The same four positions with no dots aren't a clump at all, and with that
   ticket's 200 dots the clump is repaired. Should a flower push more dots aside?
2. **Long, thin motifs are tossed late, and get left out.** Size goes by area. Put four 150 × 1 mm
   stems, at every 15°, with sixty 13 mm squares on a 200 mm straight tile, at a clearance of 3. With
   seeds 1 to 3, three or four stems stay unplaced. Widen the stems to 1.2 mm, and everything is
   placed. Should the motifs that are hardest to fit go first?

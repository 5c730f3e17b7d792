# Notes

## Open questions
- Clumps and stripes are judged against an even spread over the whole tile. Where flowers cover some
  60% of it or more, the dots in the pockets and channels between them are reported as clumps and
  stripes, however evenly they fill those. Should they be excused?
- A gap that's only just over its limit may get no mark, and a repair can lower the score by sliding
  it off the measuring grid. A 10 mm square on a 12 mm tile leaves 2 mm lanes, which most seeds miss
  though the limit is 1.8 mm. The meadow ends with "No flaws remain", and has a 35.5 mm hole where
  the limit is 31.7 mm. README.md gives the margins. Are they small enough? A finer grid would be
  slower, and would change the print that each seed gives.
- On a long, narrow tile, all ten slants lie near its long side. On a 1400 × 100 mm border they're
  within 20° of it, so a diagonal lane 130 mm long gets no mark where the limit is 95 mm. Should
  such tiles be searched at more angles? Each one would slow the repairs.
- The toss never moves a motif to make room, and repairs only seek a lower score. So of four 92 mm
  roses on a 200 mm half-drop tile with a clearance of 1.5 mm, one may stay unplaced, though all
  would fit in a grid. Should it search harder for a packing?

## Rules that must always hold
1. Motifs keep their clearance across every seam, from each other and from their own repeats.
2. Placed plus unplaced motifs equal the quantities that I asked for, and a motif that's split by an
   edge counts once.
3. A repair is kept only if it lowers the flaw score, and it never costs me a motif.
4. A motif is only turned by a rotation that I allowed.
5. The tile is seamless: whatever leaves by one edge comes back where my repeat says it should.
6. A hole or a lane that's marked on the preview is really empty.
7. The ordinary gaps of an even print aren't flaws, whatever its mix of sizes.
8. A hole or a lane that's over its limit by the margin in README.md is always found.
9. The preview in a folder never shows any tile but the one beside it.

## Other rules
- Lengths are rounded to a micrometer, and the tile's sides to two. A side is at least 1 mm.
- A gap of exactly the clearance is enough. With a clearance of 0, motifs still don't touch.
- The largest motifs are placed first, so they get the room on an overfull tile.
- "Unplaced" means that a random search found no room, and not that no packing exists.
- A repair moves one motif, and may push up to three others aside. It may also put an unplaced motif
  in a hole or a lane.
- The limits for holes and lanes are set by the first toss, and stay the same during the repairs.
- Motifs with no copy placed don't affect the limits, and a motif's size is taken from its area.
- The more of a dotted ground that flowers cover, the more the limits err toward leaving a gap
  unmarked. At half of the tile, they're up to a sixth larger than for the same ground alone.
- A void of over twice the hole limit is reported as several holes.
- Lanes and stripes are sought in twelve directions: down, across, and the ten slants in which the
  print repeats soonest.
- A lane may lie in the hollow of a concave motif.
- A hole's rim is drawn two pixels thick, so it may overlap a motif by one pixel of the preview.
- The report lists the ten worst flaws, worst first. Their slopes are read from left to right.
- Twins are a clump if their centers are closer than a share of their own spacing. That's a half for
  the smallest motifs and up to 0.9 for the largest, or 0.85 if there are only two or three.
- Flaws among large twins score more, and so do close twins that have the same rotation. Rotations
  that are whole turns apart, such as -180 and 180, are the same.
- A copy isn't the twin of its own repeats, since no move could part them.
- The same design and options give the same pictures. They replace any that are in the folder.
- A run that stops while it's saving may leave a notice in place of the preview, beside the old tile
  or the new one. Runs into one folder take turns to save.
- A design with an unknown field, or two motifs of one name, is refused.

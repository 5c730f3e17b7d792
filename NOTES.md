# Notes

## Rules that must always hold
Each holds in every run, whatever layout it starts from.

1. Motifs keep their clearance across every seam, from each other and from their own repeats.
2. Placed plus unplaced motifs equal the quantities that I asked for, and a motif that's split by an
   edge counts once.
3. A repair is kept only if it lowers the flaw score, and it never costs me a motif.
4. A motif is only turned by a rotation that I allowed.
5. The tile is seamless: whatever leaves by one edge comes back where my repeat says it should.
6. A hole or a lane that's marked on the preview is really empty, and such a lane is wider than my
   clearance.
7. The ordinary gaps of an even, tossed print aren't flaws, whatever its mix of sizes.
8. A hole or a lane that's over its limit by the margin in README.md is always found.
9. Even if a run fails or is killed, layout.json is whole, old or new, and the preview never shows
   any print but that of the tile and the layout beside it.
10. A pinned copy is exactly where I put it, turned as I turned it, or the run is refused.
11. A run that's refused changes no file.
12. If nothing was unplaced, going on from a run's own layout with `--tries 0` gives exactly the
    same print.
13. When all of a balanced motif's copies are placed, no rotation has two more of them than another.
14. A run without `--from` never replaces a valid layout that had pins when the run began.
15. A motif that looks the same after a quarter or half turn fits wherever it fits unturned. The one
    exception is a motif that's drawn finer than a micrometer and has a spare point on just one
    side, which may be a micrometer out when it's turned.

## Other rules
### Placing
- Lengths and a layout's positions are rounded to a micrometer, and the tile's sides to two. A side
  is at least 1 mm.
- With a clearance of 0, motifs still don't touch.
- A design with an unknown field, or two motifs of one name, is refused.
- The largest motifs get the room on an overfull tile, unless a pinned copy has it.
- Of the spots that are tried for a copy that others give way to, it takes the one that disturbs the
  least.

### Flaws
- The limits for holes and lanes are set by the first toss, or by the filled layout, and stay the
  same during the repairs. Motifs with no copy placed don't affect them.
- Where the clearance widens the limit for lanes, their length limit is shorter to match.
- The more of a dotted ground that flowers cover, the more the limits err toward leaving a gap
  unmarked. At half of the tile, they're up to a sixth larger than for the same ground alone.
- A void of over twice the hole limit is reported as several holes.
- Lanes and stripes are sought down, across, and along the ten slants in which the print repeats
  soonest.
- A lane may lie in the hollow of a concave motif.
- Twins are a clump if their centers are closer than a share of their own spacing. That's a half for
  the smallest motifs and up to 0.9 for the largest, or 0.85 if there are only two or three.
- Flaws among large twins score more, and so do close twins that have the same rotation. Rotations
  that are whole turns apart, such as -180 and 180, are the same.
- A copy isn't the twin of its own repeats, since no move could part them.
- A hole's rim is drawn two pixels thick, so it may overlap a motif by one pixel of the preview.
- The report lists the ten worst flaws, worst first. Their slopes are read from left to right.

### Repairs
- A repair moves one loose copy. It may push aside any number of loose copies of less area, and up
  to three other loose ones. It may also put an unplaced motif in a hole or a lane. A try counts
  even if pins leave it nothing to move.
- A repair lifts its copies before it puts them back, so balanced twins may trade rotations, and a
  left-over copy may go to another rotation.

### Layouts and balance
- A layout's rotation is the allowed one that it equals, or else the first that's whole turns from
  it. The new layout.json writes it as the design does, and the copy isn't reported as turned.
- Going on from a layout may list the same print's motifs in another order in the SVG files. If a
  repair had placed a copy that the toss couldn't, the limits differ too, and so may the marks.
- Copies that a full rotation can't take stay unplaced if the others have no room. A motif that's
  only partly placed may still lean one way, up to its shares.
- Every loose copy of a balanced motif counts in the order of taking, even one that's then set
  aside. So if there are too many, those that are last in that order are `over the quantity`.
- A copy that has no room once it's turned, or is turned and later gives way, has just one line in
  the report, which says `no room`.

### Saving
- The same design and options give the same pictures. They replace any that are in the folder.
- A run that stops while it's saving may leave a notice in place of the preview. The tile and the
  layout beside it may each be old or new.
- Runs into one folder take turns to save, and one that goes on from the folder's own layout has its
  turn from before it reads that.
- A run is refused if it would save over the design, or save a picture over the layout that it
  starts from.
- A run without `--from` is refused for a pin even if the pin doesn't suit the design. If its
  folder's layout.json can't be read, it exits with 3 and changes no file.

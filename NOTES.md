# Notes

## Open questions
- The spec doesn't say how large a gap must be to count as a hole or a lane, or how flaws add up to
  a score. The limits here were chosen by eye, and scale with the design. Should a designer be able
  to set them?
- "Twins" is read as copies of the same motif, however they're turned.

## Rules that must always hold
1. Motifs keep their clearance across every seam, from each other and from their own repeats.
2. Placed plus unplaced motifs equal the quantities that I asked for, and a motif that's split by an
   edge counts once.
3. A repair is kept only if it lowers the flaw score, and it never costs me a motif.
4. A motif is only turned by a rotation that I allowed.
5. The tile is seamless: whatever leaves by one edge comes back where my repeat says it should.
6. A hole or a lane that's marked on the preview is really empty.

# Notes

## Open questions about the spec
- **Units.** The spec names none. Distances are exact decimals with up to six places, in any one
  unit that the data uses throughout. A seventh place is refused and not rounded, so lengths that
  come from a GIS may need rounding first.
- **Reaches of length 0.** Some data sets use them as connectors. They're refused, since a reach is
  "a stretch of channel", and its two ends would have the same address.
- **A gauge exactly at the query point.** It isn't below the point, so it's listed, at distance 0.

## Rules that must always hold
1. A query misses no gauge whose water reaches the point, within the distance if one is given.
2. A query never lists a gauge that's below the point, on another branch or too far away.
3. A gauge is listed once, at its shortest distance along the water, and the nearest comes first.
4. Water never flows in a circle. A reach is refused for that only if it really would close one,
   and the refusal names that circle's reaches.
5. A refused addition leaves the index as it was.
6. A long chain of braids doesn't make a query crawl.

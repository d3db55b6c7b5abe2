# Notes

## Open questions about the spec
- **Misspelled junctions.** A junction exists as soon as a reach names it, so a slip in its name
  splits the river without warning, and the gauges above it are missed. A placeholder such as `NA`
  joins all the reaches that have it. Should the data list its mouths, so that these can be refused?
- **Units.** The spec names none. Distances are exact decimals with up to six places, in any one
  unit that the data uses throughout. A seventh place is refused and not rounded, so lengths that
  come from a GIS may need rounding first.
- **Reaches of length 0.** Some data sets use them as connectors. They're refused, since a reach is
  "a stretch of channel", and its two ends would have the same address.
- **A gauge exactly at the query point.** It isn't below the point, so it's listed, at distance 0.

## Rules that must always hold
1. A query misses no gauge whose water reaches the point, within the distance if one is given.
2. A query never lists a gauge that's below the point, on another branch or too far away.
3. A gauge is listed once, at its shortest distance along the water, and the nearest comes first.
4. Water never flows in a circle. A reach is refused for that only if it really would close one,
   and the refusal names that circle's reaches.
5. A refused addition leaves the index as it was.
6. A long chain of braids doesn't make a query crawl, and no order of the rows makes loading crawl.
7. A reach, a gauge or a query is refused only for a reason that's true of it.
8. Every call ends, and no distance overflows.

## Other rules
- Reaches, junctions and gauges each have their own names, which are compared exactly, including
  case. A reach's or a gauge's name can't be used twice, even for an identical one.
- Reaches can come in any order, and the network can have separate rivers and several mouths.
- Nothing can be removed or moved once it's added.
- If a reach would close several circles, the refusal names one of them.
- All the reaches' lengths have to add up to at most 9,223,372,036,854.775807, so that no distance
  can overflow. A reach that would pass that is refused.
- Each CSV file is UTF-8 and needs its header. Columns can be in any order, others are ignored, and
  spaces around a cell are dropped, whether or not it's quoted. A header that has a column twice is
  refused, as is one with two names that are the same run of spaces. A file that isn't UTF-8 counts
  as one that can't be read.
- A number in a file or an argument can have an exponent, as in 1e+05.
- The command stops at the first bad row, gives its file and line, and prints no answers.
- A batch answers its queries in the file's order, and one that finds nothing prints no row.

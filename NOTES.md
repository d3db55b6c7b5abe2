# Notes

## Open questions about the spec
None.

## Rules that must always hold
1. An `upstream` query misses no gauge whose water reaches the point, within the distance if one is given.
2. A query never lists a gauge that's below the point, on another branch or too far away.
3. A gauge is listed once, at its shortest distance along the water, and the nearest comes first.
4. Water never flows in a circle. A reach is refused for that only if it really would close one,
   and the refusal names that circle's reaches.
5. A refused addition leaves the index as it was.
6. A long chain of braids doesn't make a query crawl, and no order of the rows makes loading crawl.
7. A reach, a gauge or a query is refused only for a reason that's true of it.
8. Every call ends, and no distance overflows.
9. A number that needs no rounding keeps its value, and rounding never reverses the order of two
   numbers. So a gauge that's on its reach as written is still on it.
10. If the mouths are given and accepted, the water from every reach can only end at a listed mouth.
    A list of exactly the dead ends is never refused, and changes no answer.
11. No water is counted twice: among the inflow gauges of one answer, none is upstream of another or
    shares its address.
12. No working gauge is dropped from them without cause. Each that `upstream` lists, and that's the
    first working one by name at its address, is listed, or is downstream of a listed one, or has a
    listed one on its every way to the point. A gauge's balance leaves out those at its own address,
    and an offline gauge's is empty.
13. A share is `all` exactly when none of the gauge's water can miss the point.
14. An offline gauge is never listed as a flow to add or subtract.
15. With no gauge offline, every answer is what README.md's four steps give, and no time goes on
    stand-ins.
16. No file or limit that's given is silently dropped for another.
17. The recipe for gains never makes a number from a reading that's missing, blank or offline.
18. Neither the order of the rows nor an offline gauge on another river makes `balance` crawl,
    outside the slow shapes that README.md lists.

## Other rules
- Reaches, junctions and gauges each have their own names, which are compared exactly, including
  case. A reach's or a gauge's name can't be used twice, even for an identical one.
- Reaches can come in any order, and the network can have separate rivers and several mouths.
- Distances are in any one unit that the data uses throughout.
- A reach of length 0 is refused, though some data sets use them as connectors.
- A gauge exactly at the query point is listed, at distance 0.
- An address at a junction belongs to its own reach.
- Names are printed as given, even if a spreadsheet would take one for a formula.
- An `upstream` query with no limit may pay for every reach above it, and a query for inflow gauges
  may even with a limit. Neither costs more than a few times that, however large the rest of the
  network.
- A query for inflow gauges doesn't crawl however many rounds of setting aside it takes, and `balance`
  takes seconds on a chain of 100,000 braids with a working gauge on every reach. It needn't if braid
  after braid has a gauge beyond the limit.
- The limit says which gauges count, by their shortest distance. The ways that expose a gauge, set
  one aside or decide its share can be of any length.
- Gauges at one junction but on different reaches have different addresses. So a gauge's balance can
  list another at distance 0.
- `balance` takes the gauges in order of name, by bytes. Each of several at one address gets the same
  rows, and one with nothing above it gets none.
- Where the stand-ins would break rule 11 or 12, those rules win.
- An offline stand-in is replaced even if it's beyond the limit, since its own stand-ins may have a
  shorter way to the point. A gauge that stands in for several is listed once.
- The library is imported from its source, and isn't a package.
- Nothing can be removed or moved once it's added, and a gauge that's marked offline stays so.
- If a reach would close several circles, the refusal names one of them.
- All the reaches' lengths have to add up to at most 9,223,372,036,854.775807, so that no distance
  can overflow. A reach that would pass that is refused.
- Each CSV file is UTF-8 and needs its header. Columns can be in any order, others are ignored, and
  spaces around a cell are dropped, whether or not it's quoted. A header that has a column twice is
  refused, as is one with two names that are the same run of spaces. A file that isn't UTF-8 counts
  as one that can't be read.
- A number in a file or an argument can have any number of digits, and an exponent, as in 1e+05. The
  command rounds it to the nearest millionth, by its digits as written, with halves going away from
  zero. The library takes exact values only.
- The rounded value is what's checked, compared, summed and printed. So an offset of -1e-12 is 0, and
  a gauge and a point that round to the same offset are at the same place. A length that was more
  than 0 until it was rounded is refused, and told that it rounds to 0.
- A dead end is a junction that some reach flows to and none flows from. The library lists them in
  order of name, which goes by bytes, so `Z` comes before `a`.
- With `--mouths`, a row that names anything but a dead end is a bad row. It's told that there's no
  such junction, or the first reach in the file that flows from it. A mouth can be listed twice.
- If those rows are good, every dead end has to be listed. Otherwise the command prints no answers,
  and exits with 1 after a line for each unlisted one, in order of name. The line names the junction
  and the first reach in the file that flows to it.
- The mouths are read and checked after the reaches, and before the gauges. The offline gauges are
  read before a batch's queries, and are checked even for a command that they don't affect.
- The command stops at the first bad row, gives its file and line, and prints no answers.
- A batch answers its queries in the file's order, and one that finds nothing prints no row.
- The recipe for gains prints no line for a working gauge that has no row in the flows or the balance.

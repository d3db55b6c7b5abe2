# Notes

## Open questions about the spec
None.

## Rules that must always hold
1. `upstream` lists exactly the gauges whose water reaches the point, within the limit if there is
   one. Each is listed once, at its shortest distance, and the nearest comes first. No query lists a
   gauge that's below the point, on another branch or too far away.
2. Water never flows in a circle. A reach is refused for that only if it really would close one,
   and the refusal names that circle's reaches.
3. A reach, a gauge or a query is refused only for a reason that's true of it, and a refusal leaves
   the index as it was.
4. Every call ends, and no distance overflows.
5. A number that needs no rounding keeps its value, and rounding never reverses the order of two
   numbers. So a gauge that's on its reach as written is still on it.
6. If the mouths are given and accepted, the water from every reach can only end at a listed mouth.
   A list of exactly the dead ends is never refused, and changes no answer.
7. No water is counted twice: among the inflow gauges of one answer, none is upstream of another or
   shares its address.
8. No working gauge is dropped from them without cause. Each that `upstream` lists, and that's the
   first working one by name at its address, is listed, or is downstream of a listed one, or has a
   listed one on its every way to the point. A gauge's balance leaves out those at its own address.
9. A share is `all` exactly when none of the gauge's water can miss the point.
10. An offline gauge is never listed as a flow to add or subtract, and its own balance is empty.
    Where its stand-ins would break rule 7 or 8, those rules win.
11. With no gauge offline, the inflow gauges are those that README.md's four steps give.
12. No file or limit that's given is silently dropped for another.
13. The recipe for gains never makes a number from a reading that's missing, blank or offline.
14. Outside the slow shapes that README.md lists, nothing makes loading, a query or `balance` crawl:
    not a long chain of braids, the order of the rows, many rounds of setting aside, or an offline
    gauge on another river. A query costs at most a few times the reaches above its point, however
    large the rest of the network, and no time goes on stand-ins unless a gauge is offline.

## Other rules
### The network
- Reaches, junctions and gauges each have their own names, which are compared exactly, including
  case. A reach's or a gauge's name can't be used twice, even for an identical one.
- Reaches can come in any order, and the network can have separate rivers and several mouths.
- Nothing can be removed or moved once it's added.
- If a reach would close several circles, the refusal names one of them.
- All the reaches' lengths have to add up to at most 9,223,372,036,854.775807.

### Answers
- Order of name goes by bytes, so `Z` comes before `a`.
- A gauge exactly at the query point is listed, at distance 0. A gauge's balance can list one at
  distance 0 too, if that's at the same junction on another reach.
- The limit says which gauges count, by their shortest distance. The ways that expose a gauge or
  decide its share can be of any length.
- An offline stand-in is replaced even if it's beyond the limit, since its own stand-ins may have a
  shorter way to the point. A gauge that stands in for several is listed once.
- A batch answers its queries in the file's order, and one that finds nothing prints no row.
- Names are printed as given, even if a spreadsheet would take one for a formula.
- The recipe for gains prints no line for a working gauge that has no row in the flows or the balance.

### The command's files
- Each CSV file is UTF-8 and needs its header. Columns can be in any order, others are ignored, and
  spaces around a cell are dropped, whether or not it's quoted. A header that has a column twice is
  refused, as is one with two names that are the same run of spaces. A file that isn't UTF-8 counts
  as one that can't be read.
- A number can have any number of digits, and an exponent, as in 1e+05. A length that was more than 0
  until it was rounded is told that it rounds to 0.
- The files are checked in this order: reaches, mouths, gauges, offline gauges and a batch's queries.
  The offline gauges are checked even for a command that they don't affect.
- The command stops at the first bad row, gives its file and line, and prints no answers.
- A mouth can be listed twice. One that isn't a dead end is a bad row, and is told that there's no
  such junction, or the first reach in the file that flows from it.
- Each unlisted dead end gets a line, in order of name, with the first reach in the file that flows
  to it.

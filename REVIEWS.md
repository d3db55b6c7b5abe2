# Reviews

## 2027-01-06

I read the code and its claims, and ran the built command on about 80 odd files and arguments:
spellings of numbers, quotes, spaces, headers, line ends, pipes and a full disk. I timed the loading
of 24 shapes of network, most in three row orders, and called the library from a program of my own.
No query listed a wrong gauge or distance, and no circle was missed or misnamed.

### Bugs, all fixed since
1. **Loading can take minutes, since it's quadratic.** Take a river that's listed from its mouth up,
   in which each junction has a channel to the sea: for each i, the reaches `j(i) -> sea` and then
   `j(i) -> j(i-1)`. Other networks of 200,000 reaches load in about a second, and README.md gives
   that as the slowest that's known. This one took 197 s, and 20,000 reaches took 1.4 s. At that
   size, springs that each feed a river at two places took 78 s, and a chain of overlapping braids
   that each skip 1,000 junctions took 17 s. A lake with many inlets and outlets is quadratic too.
2. **A good distance is refused, for a reason that's false.** The row `r,a,b,1e+05`, which is how R
   writes 100000, should be loaded: `--within 1e+05` is accepted, and so is the cell `1e-05`. It gave
   "length must be a number with at most 6 decimal places", against rule 7 of NOTES.md. So did
   `9223372036855`, and `--within 1e18`, which are rightly refused, but for being too large.
3. **Spaces around a cell aren't always dropped,** as NOTES.md says they are. The gauge row
   `up, "mill, old", 1` should be loaded, and gave "an unquoted cell contains a quote". The header
   `gauge,reach,offset, offset` should be refused at line 1. It was accepted if no row followed, and
   otherwise the first row was blamed.

### For the owner to decide
- **A misspelled junction splits a river without warning,** and the gauges above it are then missed.
  A no-break space after its name is enough. The other way round, a placeholder such as `NA`, or
  in the library a name of one space, joins all the reaches that have it. A list of junctions or of
  mouths would let the command refuse these.
- **Two addresses at one junction can get different answers.** A gauge at the very top of the channel
  below a confluence isn't listed for a point at a tributary's mouth. README.md says so.
- **Lengths of 0, and seventh decimal places, are refused,** so some GIS exports need cleaning first.
- **A query with no limit pays for every reach above it,** however few gauges there are. That's 7 ms
  for 100,000 braids, so a batch of 10,000 such queries takes over a minute.
- **The library isn't a package.** `stet add` refuses this folder, so a caller has to sit in src/.
- **The output is for programs.** A spreadsheet would run a gauge's name such as `=1+1` as a formula.
- **A rank could overflow,** as README.md says. I found no input that gets there in less than days,
  though that was before the fix of bug 1 changed how ranks are given.

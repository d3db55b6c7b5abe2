# Reviews

## 2027-01-06

I read the code and its claims, and ran the built command on about 80 odd files and arguments:
spellings of numbers, quotes, spaces, headers, line ends, pipes and a full disk. I timed the loading
of 24 shapes of network, most in three row orders, and called the library from a program of my own.
No query listed a wrong gauge or distance, and no circle was missed or misnamed.

### Bugs, all fixed since
1. **Loading can take minutes, since it's quadratic.** Take a river that's listed from its mouth up,
   in which each junction has a channel to the sea: for each i, the reaches `j(i) -> sea` and then
   `j(i) -> j(i-1)`. Other networks of 200,000 reaches load in about a second, and README.md gives
   that as the slowest that's known. This one took 197 s, and 20,000 reaches took 1.4 s. At that
   size, springs that each feed a river at two places took 78 s, and a chain of overlapping braids
   that each skip 1,000 junctions took 17 s. A lake with many inlets and outlets is quadratic too.
2. **A good distance is refused, for a reason that's false.** The row `r,a,b,1e+05`, which is how R
   writes 100000, should be loaded: `--within 1e+05` is accepted, and so is the cell `1e-05`. It gave
   "length must be a number with at most 6 decimal places", against rule 7 of NOTES.md. So did
   `9223372036855`, and `--within 1e18`, which are rightly refused, but for being too large.
3. **Spaces around a cell aren't always dropped,** as NOTES.md says they are. The gauge row
   `up, "mill, old", 1` should be loaded, and gave "an unquoted cell contains a quote". The header
   `gauge,reach,offset, offset` should be refused at line 1. It was accepted if no row followed, and
   otherwise the first row was blamed.

### For the owner to decide
- **A misspelled junction splits a river without warning,** and the gauges above it are then missed.
  A no-break space after its name is enough. The other way round, a placeholder such as `NA`, or
  in the library a name of one space, joins all the reaches that have it. A list of junctions or of
  mouths would let the command refuse these.
- **Two addresses at one junction can get different answers.** A gauge at the very top of the channel
  below a confluence isn't listed for a point at a tributary's mouth. README.md says so.
- **Lengths of 0, and seventh decimal places, are refused,** so some GIS exports need cleaning first.
- **A query with no limit pays for every reach above it,** however few gauges there are. That's 7 ms
  for 100,000 braids, so a batch of 10,000 such queries takes over a minute.
- **The library isn't a package.** `stet add` refuses this folder, so a caller has to sit in src/.
- **The output is for programs.** A spreadsheet would run a gauge's name such as `=1+1` as a formula.
- **A rank could overflow,** as README.md says. I found no input that gets there in less than days,
  though that was before the fix of bug 1 changed how ranks are given.

## 2027-01-06, after rounding, mouths, inflow gauges and offline gauges

I read the code and its claims, and wrote a model from README.md's words. It agreed with `batch`,
`batch --inflow` and `balance` on 32,000 random networks, with ties, limits and offline gauges. I ran
about 60 odd files and arguments, including pipes, a link and a full disk, and called the library from
a program of my own. I timed `balance` on 14 shapes in five row orders, with and without a limit and
offline gauges. I saw no wrong answer and no panic. The times are of single runs, most of them three at once.

### Bugs
The first two networks below have, for each i from 0 to n - 1, these four reaches of length 10, in
this order. Each gauge is at offset 5.

    main(i)   j(i) -> j(i+1)
    head(i)   s(i) -> f(i)
    creek(i)  f(i) -> j(i)
    ditch(i)  f(i) -> field(i)

1. **`balance` takes minutes on a river whose creeks have irrigation ditches, depending on the order
   of the rows.** Put a gauge on each `main` and `head`, with n = 20,000. No gauge has more than two
   rows, each is within 20, and none is set aside. So it should take about a second, and with the
   reaches file's rows reversed it took 0.3 s. As listed it took **251 s** for the same output, and
   170 s with `--within 20`. It's quadratic: 9 s for n = 5,000, and 34 s for 10,000. NOTES.md lets a
   query pay for every reach above it, but README.md warns only of water that goes round gauge after gauge.
   - A random basin does it too. Take 200,000 reaches, each flowing to a junction about five before
     its own, with 3 in 10 gauged, and a ditch to a field from 1 junction in 20. It took 0.6 s when
     listed from the mouth up, and **220 s** when shuffled.
   - So do two parallel channels of 20,000 gauged reaches each, with an ungauged cut from one to the
     other at each junction: 0.2 s from the top down, and **105 s** when shuffled.
2. **A few offline gauges take `balance` from a second to minutes.** Send each `ditch(i)` to `j(i+1)`
   instead, so that each creek splits and both arms join the river. Gauge every reach, with
   n = 50,000, and `balance` takes 0.8 s. With the gauge on every 20th `creek` offline, which is 1
   gauge in 80, it took **280 s**. Each has one stand-in, on the next reach up, so it should still take
   about a second, and with the rows reversed it took 1.1 s for the same output. This isn't README.md's
   slow case, since no offline gauge's balance covers a long river.
   - Reversing the rows doesn't always help. Take a river of 100,000 reaches, with a pipe from one
     lake to the top of each, and gauge every reach and pipe. It took 0.7 s. With every 20th pipe's
     gauge offline it took **256 s**, or 231 s reversed, though those gauges have no stand-ins at all.

### For the owner to decide
- **A second `--offline` silently replaces the first.** On the example river, `--offline` with a file
  that names `bridge`, and again with one that names `mill`, lists `bridge` for `inflow mouth 0`.
  Someone with a file for each agency would get an offline gauge in a sum.
- **On a braid, the other rows don't always stay,** as the ticket says they do. With a gauge `ford` on
  `short` and `mill` offline, `inflow mouth 3` drops `ford` and lists `weir` alone. That avoids
  counting water twice, and is the first question in NOTES.md.
- **A slip that `--mouths` can't catch also spoils a share.** If `short` starts at `spilt`, the mouths
  pass, and `balance` says to subtract `all` of the weir from the mill. With README.md's flows, the
  mill's gain is then -7, where it should be unknown. README.md names the slip, but not this effect.
- **Two slow cases that README.md names are about as it says.** `balance` on 10,000 braids that each
  have an ungauged channel took 20 s. The query on the canal's drain took 16 s, against 0.3 s with no
  gauge offline.

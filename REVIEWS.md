# Reviews

## 2027-01-06

I read the code and its claims, and ran the built command on about 80 odd files and arguments:
spellings of numbers, quotes, spaces, headers, line ends, pipes and a full disk. I timed the loading
of 24 shapes of network, most in three row orders, and called the library from a program of my own.
No query listed a wrong gauge or distance, and no circle was missed or misnamed.

### Bugs, all fixed since
1. **Loading can take minutes, since it's quadratic.** Take a river that's listed from its mouth up,
   in which each junction has a channel to the sea: for each i, the reaches `j(i) -> sea` and then
   `j(i) -> j(i-1)`. Other networks of 200,000 reaches load in about a second, and README.md gives
   that as the slowest that's known. This one took 197 s, and 20,000 reaches took 1.4 s. At that
   size, springs that each feed a river at two places took 78 s, and a chain of overlapping braids
   that each skip 1,000 junctions took 17 s. A lake with many inlets and outlets is quadratic too.
2. **A good distance is refused, for a reason that's false.** The row `r,a,b,1e+05`, which is how R
   writes 100000, should be loaded: `--within 1e+05` is accepted, and so is the cell `1e-05`. It gave
   "length must be a number with at most 6 decimal places", against rule 7 of NOTES.md. So did
   `9223372036855`, and `--within 1e18`, which are rightly refused, but for being too large.
3. **Spaces around a cell aren't always dropped,** as NOTES.md says they are. The gauge row
   `up, "mill, old", 1` should be loaded, and gave "an unquoted cell contains a quote". The header
   `gauge,reach,offset, offset` should be refused at line 1. It was accepted if no row followed, and
   otherwise the first row was blamed.

### For the owner to decide
- **A misspelled junction splits a river without warning,** and the gauges above it are then missed.
  A no-break space after its name is enough. The other way round, a placeholder such as `NA`, or
  in the library a name of one space, joins all the reaches that have it. A list of junctions or of
  mouths would let the command refuse these.
- **Two addresses at one junction can get different answers.** A gauge at the very top of the channel
  below a confluence isn't listed for a point at a tributary's mouth. README.md says so.
- **Lengths of 0, and seventh decimal places, are refused,** so some GIS exports need cleaning first.
- **A query with no limit pays for every reach above it,** however few gauges there are. That's 7 ms
  for 100,000 braids, so a batch of 10,000 such queries takes over a minute.
- **The library isn't a package.** `stet add` refuses this folder, so a caller has to sit in src/.
- **The output is for programs.** A spreadsheet would run a gauge's name such as `=1+1` as a formula.
- **A rank could overflow,** as README.md says. I found no input that gets there in less than days,
  though that was before the fix of bug 1 changed how ranks are given.

## 2027-01-06, after rounding, mouths, inflow gauges and offline gauges

I read the code and its claims, and wrote a model from README.md's words. It agreed with `batch`,
`batch --inflow` and `balance` on 32,000 random networks, with ties, limits and offline gauges. I ran
about 60 odd files and arguments, including pipes, a link and a full disk, and called the library from
a program of my own. I timed `balance` on 14 shapes in five row orders, with and without a limit and
offline gauges. I saw no wrong answer and no panic. The times are of single runs, most of them three at once.

### Bugs, both fixed since
The first two networks below have, for each i from 0 to n - 1, these four reaches of length 10, in
this order. Each gauge is at offset 5.

    main(i)   j(i) -> j(i+1)
    head(i)   s(i) -> f(i)
    creek(i)  f(i) -> j(i)
    ditch(i)  f(i) -> field(i)

1. **`balance` takes minutes on a river whose creeks have irrigation ditches, depending on the order
   of the rows.** Put a gauge on each `main` and `head`, with n = 20,000. No gauge has more than two
   rows, each is within 20, and none is set aside. So it should take about a second, and with the
   reaches file's rows reversed it took 0.3 s. As listed it took **251 s** for the same output, and
   170 s with `--within 20`. It's quadratic: 9 s for n = 5,000, and 34 s for 10,000. NOTES.md lets a
   query pay for every reach above it, but README.md warns only of water that goes round gauge after gauge.
   - A random basin does it too. Take 200,000 reaches, each flowing to a junction about five before
     its own, with 3 in 10 gauged, and a ditch to a field from 1 junction in 20. It took 0.6 s when
     listed from the mouth up, and **220 s** when shuffled.
   - So do two parallel channels of 20,000 gauged reaches each, with an ungauged cut from one to the
     other at each junction: 0.2 s from the top down, and **105 s** when shuffled.
2. **A few offline gauges take `balance` from a second to minutes.** Send each `ditch(i)` to `j(i+1)`
   instead, so that each creek splits and both arms join the river. Gauge every reach, with
   n = 50,000, and `balance` takes 0.8 s. With the gauge on every 20th `creek` offline, which is 1
   gauge in 80, it took **280 s**. Each has one stand-in, on the next reach up, so it should still take
   about a second, and with the rows reversed it took 1.1 s for the same output. This isn't README.md's
   slow case, since no offline gauge's balance covers a long river.
   - Reversing the rows doesn't always help. Take a river of 100,000 reaches, with a pipe from one
     lake to the top of each, and gauge every reach and pipe. It took 0.7 s. With every 20th pipe's
     gauge offline it took **256 s**, or 231 s reversed, though those gauges have no stand-ins at all.

### For the owner to decide
- **A second `--offline` silently replaces the first.** On the example river, `--offline` with a file
  that names `bridge`, and again with one that names `mill`, lists `bridge` for `inflow mouth 0`.
  Someone with a file for each agency would get an offline gauge in a sum.
- **On a braid, the other rows don't always stay,** as the ticket says they do. With a gauge `ford` on
  `short` and `mill` offline, `inflow mouth 3` drops `ford` and lists `weir` alone. That avoids
  counting water twice, and is the first question in NOTES.md.
- **A slip that `--mouths` can't catch also spoils a share.** If `short` starts at `spilt`, the mouths
  pass, and `balance` says to subtract `all` of the weir from the mill. With README.md's flows, the
  mill's gain is then -7, where it should be unknown. README.md names the slip, but not this effect.
- **Two slow cases that README.md names are about as it says.** `balance` on 10,000 braids that each
  have an ungauged channel took 20 s. The query on the canal's drain took 16 s, against 0.3 s with no
  gauge offline.

## 2027-01-07, where the last review didn't look

The code hasn't changed since that review, so its two bugs stand. I saw no wrong answer and no panic.
- I wrote a model from the ticket's words, which turns to README.md's only where rule 11 or 12 would
  break. It agreed with `batch --inflow` and `balance` on 176,000 random networks of up to about 100
  reaches, mostly braided. That's 8.5 million answers, of which 133,000 needed README.md's words.
- I timed generated shapes, each a small random pattern repeated down a river, in one of nine row
  orders: 800 for loading, 1,300 for single queries and 13,000 for `balance`. Loading never crawled.
- With no gauge offline, `balance` on two large networks gave the same output as the program from
  before the ticket, in about the same time.
- A circle of 300,000 reaches was named in full, and so were 300,000 unlisted dead ends. Slow pipes
  in and out lost nothing. I also tried about 50 odd files and arguments, and the command's output
  as its input. I didn't write a caller of the library.

The times are of single runs, up to four at once. Unless it says otherwise, each reach below has
length 10, each gauge is at offset 5, and i goes from 0 to n - 1.

### Bugs, of which the first is fixed since, and the second is a limit in README.md
1. **One offline gauge on a separate river takes `balance` from 0.2 s to over four minutes.** Take a
   river whose creeks split, with one arm ungauged, and list these three reaches for each i:

       main(i)    j(i) -> j(i+1)   gauged
       left(i)    s(i) -> j(i)     gauged
       right(i)   s(i) -> j(i+1)

   Add a gauged reach `far`, from `a` to `b`, and name just its gauge in `--offline`. It's in no answer
   and nothing stands in for it, so the time should hardly change. With n = 25,000, `balance` took
   0.2 s without `--offline`, and **275 s** with it, for the same output. It's quadratic: 9 s for
   n = 6,000, and 39 s for 12,000.
   - Unlike the last review's bug 2, it needs no offline gauge on the river, and no row order that I
     tried helps. Reversed, it took 269 s. With n = 3,000, shuffling took it from 3 s to 6 s.
   - `--within 20` avoids it as listed or reversed, but not when shuffled.
   - README.md warns only of paying for the gauges that a query replaces, and here none is replaced.
2. **`balance` takes minutes on an ungauged canal with many gauged offtakes,** with no gauge offline.
   A gauged reach `head` flows from `spring` to `c(0)`, and for each i there's:

       canal(i)   c(i) -> c(i+1)
       out(i)     c(i+1) -> field(i)   gauged

   Each offtake has one row, which is `head`'s gauge, so it should take seconds. With n = 30,000 it
   gave those rows in **128 s**. With n = 10,000 it took 16 s as listed or reversed, and 26 s
   shuffled, so unlike the last review's bug 1 it isn't down to the order of the rows.
   - A lake does it too. With 20,000 gauged outlets and 20,000 inlets, of which one is gauged, it
     took **111 s**.
   - This is the lesser bug. It takes thousands of gauges below one large ungauged stretch, and
     NOTES.md lets each query pay for every reach above it. But README.md warns only of water that
     goes round gauge after gauge, and here no channel rejoins another.

### For the owner to decide
The first two are the cost of NOTES.md's second open question, which README.md times for one query only.
- **With gauges offline, a limit no longer keeps `balance` quick.** Take 200,000 junctions, each flowing
  to a random one of the 100 before it, and 3 in 10 of them to a second one too. Gauge 3 reaches in 10.
  `balance --within 100` took 1.8 s, and 84 s with 1 gauge in 20 offline.
- **Where one query is quadratic, `balance` can be cubic, so a small network takes minutes.** Take an
  ungauged canal with a gauge at its head, and n gauged sluices to an ungauged drain that has a gauged
  offtake below each. The drain starts as a braid, one arm of which is gauged below a gauged creek.
  With 1 sluice in 20 offline, it took 3 s for n = 1,000, 20 s for 2,000 and 147 s for 4,000, to print
  12,000 rows. With none offline, the last took 11 s for 8 million rows.
- **README.md's awk script gives a false gain where a reading is missing.** It takes a flow that isn't
  there for 0: without the weir's, it says that `bridge` gains 12.8. And an offline gauge has no rows,
  just like one with nothing above it. So with example/offline.csv, `bridge`'s stale 12.8 is all gain.
- **Ditto marks can hide a row.** In an offline file with the columns `gauge,note`, the rows
  `mill,"` and `bridge,"` are one row by CSV's rules. So `inflow mouth 0` lists `bridge`, with no warning.
- **A file that's cut short in its last cell is accepted.** With example/gauges.csv ending at
  `bridge,mouth,2`, the gauge moves from 2.5 to 2, and `upstream mouth 2.2` misses it.

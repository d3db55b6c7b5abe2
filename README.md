# River network address index

This program tells hydrologists which gauges lie upstream of a point on a river, and how far away
each one is along the water. It can also pick out the gauges whose flows can be added up without
counting any water twice. It handles rivers that split and rejoin, and refuses a network in which
water would flow in a circle. It's a library in Stet, with a small command that reads and writes CSV.

## A first run

A river is made of **reaches**, each of which has a length and flows from one named junction to
another. The one in example/ splits into a long and a short channel, which rejoin:

    $ cat example/reaches.csv
    reach,from,to,length
    head,spring,split,10
    long,split,join,7
    short,split,join,3
    mouth,join,sea,5

A gauge, or any other point, has an **address**. That's a reach and an **offset**, which is the
distance from that reach's downstream end:

    $ cat example/gauges.csv
    gauge,reach,offset
    weir,head,1
    mill,long,6
    bridge,mouth,2.5

Build the command with `stet build -o tmp/river`, in this folder. Then ask for the gauges that are
within 9 of the point at offset 1 on the reach `mouth`:

    $ tmp/river --reaches example/reaches.csv --gauges example/gauges.csv upstream mouth 1 --within 9
    gauge,reach,offset,distance
    bridge,mouth,2.5,1.5
    weir,head,1,8

The nearest gauge comes first. The weir's water comes by both channels, but it's listed once, at its
shorter distance. The mill is 10 away, so it's only listed if you raise the limit or leave it out.

To ask about many points at once, put them in a file and run `batch`:

    $ cat example/queries.csv
    query,reach,offset,within
    estuary,mouth,0,
    ford,long,5,2

    $ tmp/river --reaches example/reaches.csv --gauges example/gauges.csv batch example/queries.csv
    query,gauge,reach,offset,distance
    estuary,bridge,mouth,2.5,2.5
    estuary,weir,head,1,9
    estuary,mill,long,6,11
    ford,mill,long,6,1

## The command

### Add up flows

Most of the gauges that `upstream` lists measure the same water again. The **inflow gauges** of a
point are the ones to add up, and they're chosen like this:

1. Start from the gauges that `upstream` lists, with the same limit. Of several at one address, keep
   only the first by name. Treat all other gauges as not there.
2. A gauge is *exposed* if its water has a way to the point that passes no other gauge.
3. Set aside every gauge that's downstream of an exposed one, by any way, even one that strays beyond
   the limit. Treat it as not there. That may expose others, so repeat until nothing changes.
4. List the exposed gauges that remain.

Each has a **share**. It's `all` if every way down from the gauge passes the point. It's `part` if
some of its water can go round the point or leave by another mouth, so don't add its whole flow.

| Command | Lists the inflow gauges of |
|-|-|
| `inflow REACH OFFSET [--within D]` | one point |
| `batch QUERIES --inflow` | each row's point |
| `balance [--within D]` | each gauge's address, leaving out all the gauges at that address |

Just above `bridge`, the mill's water has already passed the weir, so only the weir is listed:

    $ tmp/river --reaches example/reaches.csv --gauges example/gauges.csv inflow mouth 3
    gauge,reach,offset,distance,share
    weir,head,1,6,all

### A water balance

`balance` tells what to subtract from each gauge's flow, to get what the river gains above it:

    $ tmp/river --reaches example/reaches.csv --gauges example/gauges.csv --mouths example/mouths.csv balance > tmp/balance.csv
    $ cat tmp/balance.csv
    query,gauge,reach,offset,distance,share
    bridge,weir,head,1,6.5,all
    mill,weir,head,1,2,part

The flows are yours to bring. In example/flows.csv, `weir` measured 12, `mill` 5 and `bridge` 12.8.
example/gains.awk does the subtraction, as long as no name has a comma or a quote. It has to be told
the file of offline gauges, which is /dev/null if there are none:

    $ awk -f example/gains.awk -v offline=/dev/null example/flows.csv tmp/balance.csv | sort
    bridge 0.8
    mill unknown
    weir 12

The river gains 0.8 between the weir and the bridge. Only part of the weir's water passes the mill,
so the gain there can't be told. The weir has no row, since no gauge is above it, and so all its flow
is gain.

A gain is also `unknown` if its gauge is offline, or if its own reading or one that it subtracts is
missing, blank or not a number. A reading of 0 is a reading. With `bridge` offline, give the same file
to both commands:

    $ tmp/river --reaches example/reaches.csv --gauges example/gauges.csv --offline example/offline.csv balance > tmp/balance.csv
    $ awk -f example/gains.awk -v offline=example/offline.csv example/flows.csv tmp/balance.csv | sort
    bridge unknown
    mill unknown
    weir 12

There are three limits:
- **The sum leaves out water that no listed gauge measures,** such as an ungauged tributary's, or one
  whose gauges are all beyond the limit. In a balance, that water is part of the gain.
- **The index knows no flows.** So even a small ungauged side channel sets aside the gauges that it
  goes round, if there's a gauge above it. Here `short` sets aside `mill`, however little it carries.
- **The recipe may print just six significant digits,** as awk does by default. So a gain of 1234.5678
  can come out as 1234.57.

### Gauges that are offline

`--offline FILE` goes with any command, and lists the gauges that have no reading. It can name one
twice, or none, but a name that isn't a gauge's is a bad row. `upstream` and plain `batch` still list
them. `inflow`, `batch --inflow` and `balance` list an offline gauge's **stand-ins** in its place:

- If working gauges share its address, the stand-in is the first of them by name.
- Otherwise they're the gauges that `balance` lists for it with no limit and no `--offline`. Any that
  are offline are replaced in turn. With none above it, its row just goes.
- A stand-in's distance and share go by the query's point, and it's left out if it's beyond the limit.

In `balance`, an offline gauge gets no rows of its own. Here the weir stands in for `bridge`:

    $ tmp/river --reaches example/reaches.csv --gauges example/gauges.csv --offline example/offline.csv inflow mouth 0
    gauge,reach,offset,distance,share
    weir,head,1,9,all

The other rows stay as they are, unless one of two things would go wrong, as they can where a river
splits. Then the four steps are run on the working gauges, with those rows counted as exposed.
- **Water would be counted twice.** Say that `short` had a gauge too, and `mill` was offline. The weir
  stands in for the mill, and already measures the water in `short`, so that gauge's row goes.
- **A working gauge would be dropped without cause.** If `weir` is offline, it no longer makes up for
  setting the mill aside, so the balance of `bridge` lists `mill`.

### Check the mouths

**Pass `--mouths FILE` whenever you can,** to any command. Without it, a misspelled junction cuts
the river in two with no warning, and the gauges above the cut are missed.

The file lists where water leaves the network. A **dead end** is a junction that some reach flows to
and none flows from. Each row has to name a dead end, and every dead end has to be listed. If some
aren't, the command prints no answers, and reports them all. In example/slip.csv, `short` flows to
`jion`:

    $ tmp/river --reaches example/slip.csv --gauges example/gauges.csv --mouths example/mouths.csv upstream mouth 0
    river: example/mouths.csv: junction jion is a dead end that isn't listed, and reach short flows to it

It can't catch a slip that leaves the dead ends as they were:
- **A slip in where just one channel of a fork starts.** That channel seems to rise at a spring of
  its own, while the others still drain the fork. Gauges above the fork are then missed from that
  channel, and may be given a longer distance from below it. The slip can also turn a share of `part`
  into `all`. If `short` started at `spilt`, `balance` would say to subtract all of the weir's flow
  from the mill's.
- **A placeholder such as `NA` that joins reaches.** If some flow to it and some from it, it looks
  like any other junction.

### Files, numbers and exit codes

| File | Columns |
|-|-|
| reaches | `reach`, `from`, `to`, `length` |
| gauges | `gauge`, `reach`, `offset` |
| mouths | `junction` |
| offline | `gauge` |
| queries | `query` (a label), `reach`, `offset`, `within` (blank for no limit) |

Distances can be in any one unit. Every number, in a file or an argument, is rounded to the nearest
millionth before it's used, so a GIS export loads as it comes. Rounding goes by the digits as written,
and halves go away from zero: 5.0000005 is 5.000001, and -1e-12 is 0. From then on, sums are exact.
A length that rounds to 0 is refused.

The command exits with 1 if a file's contents or a query are refused, and with 2 for a bad argument or
a file that can't be read. Giving any option twice is a bad argument, even with the same value, so put
all the offline gauges in one file.

Two kinds of damage to a file get no warning:
- **A lone `"` used as a ditto mark opens a quoted cell, and can hide the next row.** In an offline file
  with the columns `gauge,note`, the rows `mill,"` and `bridge,"` are one row by CSV's rules. So
  `bridge` is taken to be working.
- **A file that's cut short in its last cell is accepted.** If example/gauges.csv ended at
  `bridge,mouth,2`, that gauge would move from 2.5 to 2.

### Addresses at a junction

An address at a junction belongs to its own reach. A gauge at a tributary's mouth is upstream of the
channel below the junction, but not of the other tributary. A gauge at the top of that lower channel
is upstream of neither.

## The library

The library isn't a package, so import it from its source, src/river.stet. To try this program, save
it as src/demo.stet, and run `stet run src/demo.stet`:

```stet
import ./river { Address, Gauge, Index, Reach }

fn main() {
  var index = Index.new()
  index.add_reach(Reach { name: "head", from: "spring", to: "fork", length: 10 })
  index.add_reach(Reach { name: "mouth", from: "fork", to: "sea", length: 5 })
  index.add_gauge(Gauge { name: "weir", address: Address { reach: "head", offset: 1 } })

  for found in index.upstream(Address { reach: "mouth", offset: 0 }, within: 20) {
    Console.print("{found.gauge.name} {found.distance}")  // weir 6.000000
  }

  index.add_reach(Reach { name: "pump", from: "sea", to: "spring", length: 1 }) catch refusal {
    Console.print("{refusal}")  // water would flow in a circle through pump -> head -> mouth
  }
}
```

`inflow(point, within)` returns a point's inflow gauges, each with its distance and share.
`balance(name, within)` returns those of a gauge, and fails with `UnknownGauge` if there's no such
gauge. The limit is optional in both, and `gauge_names()` lists the gauges in order of name.

**For many queries, call `balances` or `inflows`,** as the command does. `balances(within, (name, found)
=> …)` gives the balance of each working gauge in order of name, and `inflows(queries, (n, found) => …)`
answers a list of points, each with its limit. Their queries share work. A loop over `balance` or
`inflow` gives the same answers, but can be quadratic where long channels run side by side, depending
on the order that the reaches were added in.

After `mark_offline(name)`, all four answer as the command does with `--offline`. It fails with
`UnknownGauge` too. A mark can't be taken back, so mark a copy of the index if you'll need it without.

`locate(name)` returns a gauge's address, and `check_address(address)` fails if one is off the
network. `dead_ends()` lists the junctions that some reach flows to and none flows from, in order of
name, each with the first reach that was added to it. `check_mouth(junction)` fails if a junction
isn't one, and `unlisted_dead_ends(mouths)` returns those that a set of names leaves out.

src/terms.stet has the values and the failures. An empty name, a negative distance or a
length of 0 is outside its type and panics, so pass outside data through `Name.of`, `Distance.of` and
`Length.of`, as in `Length.of(try Span.read(text))`. The library takes exact values only, and never
rounds.

`upstream` runs Dijkstra's algorithm up from the point, so its time goes by the reaches and gauges
within its limit, and not by the number of routes. Junctions carry ranks that rise downstream, so
most reaches are added with no search for a circle. The others are searched from both ends at once,
which rarely goes far, though one addition may visit the whole network. For a chain of braids,
loading 3 million reaches and a million gauges, and listing them all, took 1.4 GB and about 5
seconds, or 18 with the rows shuffled.

A query for inflow gauges works up from the point too, and usually stops just past the gauges that it
lists. At worst it pays a few times for each reach above the point, even with a limit. With a gauge on
every reach, `balance` took 1.4 seconds for a chain of 100,000 braids, and 14 seconds and 2.1 GB for a
million. A query only looks for stand-ins if it meets an offline gauge, so one on another river costs
it nothing.

### Where `balance` is slow

These are the known slow shapes. Unless it says otherwise, twice the size takes four times as long.
- **Water goes round gauge after gauge,** so each query goes to the top of that run, or to the limit.
  With one channel ungauged in each of 10,000 braids, it took 16 seconds. A basin of 50,000 junctions,
  in which 3 in 10 fork and 3 reaches in 10 are gauged, took 50 seconds, or 1 with `--within 100`.
- **Braid after braid has a gauge beyond the limit,** which counts as missing. With 100,000 braids, each
  of a channel of length 1 and one of 1,000 that's gauged at its top, `--within 200` took 16 seconds.
- **Thousands of gauges are below one ungauged canal or lake,** and each query pays for all of it. A
  canal with 10,000 gauged offtakes took 13 seconds, and one with 30,000 took 3 minutes. A lake with
  many inlets and many outlets is as slow. So is a channel whose gauges are all offline.
  - A lake with a gauge above it, and 30,000 pipes to one river, took 24 seconds with every 20th pipe
    offline.
  - Here the order of the rows can matter. With 10,000 pipes from a lake to separate outlets, each also
    fed from one river by a reach that's gauged beyond the limit, it took from 0.1 to 9 seconds.
- **Stand-ins are needed on a heavily braided network.** They come from a balance with no limit, so a
  limit doesn't make them quick. With 1 gauge in 20 offline, `--within 100` took 54 seconds on that
  forking basin with 200,000 junctions, where it takes 3 with none.
  - One query can pay for the balance of each gauge that it replaces. Take a canal with 50,000 gauged
    sluices to a drain, which starts as a braid below an offline gauge. With 1 sluice in 20 offline, a
    query on the drain took 23 seconds. With thousands of gauges on the drain, `balance` can be cubic.
- **Long channels run side by side for hundreds of thousands of reaches,** joined by ungauged cuts, and
  one is much further from its mouth. Then a bad order of the rows can cost a pass over the network
  for every 64 gauges. Shuffled, 200,000 such reaches took 4 seconds. A million took 96, or 7 in order.

## What's proved

`stet prove` shows that the following hold for every network and query, as long as memory doesn't run
out. They're about the library's calls:
- `upstream` lists exactly the gauges whose water reaches the point within the limit. Each is listed
  once, at its shortest distance, nearest first and then by name.
- It lists no gauge that's below the point, on its reach or any other.
- `inflow` follows these five rules. So does a working gauge's `balance`, with the gauges at its own
  address left out.
  - It lists only gauges that `upstream` would, with the same distances and order. Each is the first
    working one by name at its address.
  - No listed gauge is offline.
  - No water is counted twice: no listed gauge is upstream of another, or shares its address.
  - No working gauge is dropped without cause. Each that's upstream within the limit has a listed
    gauge at its address, or upstream of it, or on its every way to the point.
  - A share is `all` exactly when none of the gauge's water can get to a dead end without passing the
    point.

  Gauges further up could meet these rules too. That the list is the one given by the four steps and
  the stand-ins is only tested.
- `inflows` gives one answer for each query, in turn, and `balances` one for each working gauge, in
  order of name. Each answer follows those five rules. `inflows` gives none if a point is off the
  network, and otherwise they fail only if your function does. The proof stops at the one line that
  hands an answer to your function, and is run for the functions that the command passes.
- An offline gauge's balance is empty.
- `upstream` and `inflow` are refused exactly when the point is off the network, and `balance` exactly
  when there's no such gauge.
- `gauge_names` lists each gauge once, in order of name.
- `mark_offline` is refused exactly when there's no such gauge, and then changes nothing. Otherwise it
  marks just that gauge, and changes no answer of `upstream`. An addition changes no mark.
- The network never has a circle. A reach is refused as a circle only if it would close one, and the
  refusal names reaches that form it, in order.
- A reach is accepted exactly when its name is new, it closes no circle, and all the lengths still
  add up to a Distance. A gauge is accepted exactly when its name is new and its address is on the
  network. The reason that any refusal gives is true.
- An accepted reach or gauge is stored as given, and `locate` returns the gauge's address. A refusal
  leaves the index exactly as it was.
- `dead_ends` lists exactly the dead ends, once each and in order of name, with the first reach to
  each. `unlisted_dead_ends` does the same for those that aren't in its set. `check_mouth` accepts
  exactly the dead ends, and the reason that it gives for any other name is true.
- If no dead end is unlisted, every reach flows to a listed mouth or on into another reach. With no
  circles, water can then only end at a listed mouth. A list of exactly the dead ends passes both
  checks.
- Every addition, lookup and single query ends, and none panics, apart from the run-time checks below.
  The same goes for each step of `inflows` and `balances`, other than the loop that calls your
  function.
- No distance along the water is more than the total length, so a query's sums can't overflow.
- However many routes the braids make, `upstream` goes up from a junction no more times in all than
  the network has junctions. That counts steps of the search, and not time. No such bound is proved
  for `inflow` or `balance`, whose slow shapes are listed above.

These hold for the command's rounding, once a number is split into its sign, digits and exponent:
- It gives the nearest millionth, with halves going away from zero, and refuses a number only if
  the result is too large. It always ends, and never panics.
- A distance that's a whole count of millionths keeps its value, and no two numbers change order.

The proofs take the claims of Stet's own libraries as given. They stop at src/river.stet and
src/rounding.stet: the rest of the command isn't proved.

## What's checked at run time

- A name, a distance or a length is checked to be in its type.
- A junction's rank is checked to fit in 64 bits. If it didn't, `add_reach` would panic. An addition
  that moves n junctions widens the range of ranks by at most about n², and no test comes near the limit.

## What's only tested

`stet test --scripts` runs the tests. Nothing in this list is proved:
- Loading and queries are quick, and `upstream` with a limit pays only for what's within it. The
  scripts in test/ try networks of tens or hundreds of thousands of reaches, in many shapes and orders
  of the rows, with and without limits and offline gauges. Each is named for the rule that it guards.
  Some shape that no test has could still be slow.
- The inflow gauges are just those that the four steps give. `inflow` and `balance` are compared with
  a model that follows the steps round by round, on random networks of about 20 reaches.
- The stand-ins are just those described above, and the other rows stay unless a rule would break. A
  model on the same networks checks both.
- `inflows` and `balances` hand your function the very answers that `inflow` and `balance` return.
- The claims describe a real river. Queries and refused circles are compared with plain models, on
  random networks of up to about 600 reaches.
- A number's text is split correctly, and is read as `Span.read` reads it if it needs no rounding.
  Every column and argument is rounded before it's checked.
- The command makes both checks of the mouths, between the reaches and the gauges, and passing them
  changes no answer.
- The command reads and writes CSV correctly, gives the right messages and exit codes, and refuses a
  repeated option.
- The recipe for gains prints no false one, on mixes of missing readings and offline gauges.
- Each command that's shown on this page after a `$` prints what's shown below it.

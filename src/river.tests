import random
import ./generators { Shape, any_address, any_gauges, basin, shuffled_index, some_gauges, tangle }
import ./helpers { at, expect_circle }
import ./models { inflow_model, offline_model, sweep, swept_model, upstream_model }

fn index_of(reaches: [(Name, Name, Name, Length)], gauges: [(Name, Name, Distance)]) -> Index {
  var index = Index.new()
  for (name, from, to, length) in reaches { index.add_reach(Reach { name, from, to, length }) }
  for (name, reach, offset) in gauges {
    index.add_gauge(Gauge { name, address: at(reach, offset) })
  }

  index
}

fn with_offline(take index: Index, names: [Name]) -> Index {
  for name in names { index.mark_offline(name) }
  index
}

// The head splits into a short and a long channel, which rejoin above the mouth.
const braid_reaches: List<(Name, Name, Name, Length)> = [
  ("head", "spring", "split", 10),
  ("long", "split", "join", 7),
  ("short", "split", "join", 3),
  ("mouth", "join", "sea", 5),
]

fn braid() -> Index {
  index_of(braid_reaches, [
    ("h", "head", 1),
    ("l", "long", 6),
    ("s", "short", 2),
    ("m", "mouth", 2),
  ])
}

// A creek joins the long channel above the mill. The weir sets the mill aside, which exposes the
// pool.
fn braid_with_creek() -> Index {
  index_of(
    [
      ("head", "spring", "split", 10),
      ("short", "split", "join", 3),
      ("long1", "split", "mid", 3),
      ("long2", "mid", "join", 2),
      ("creek", "bog", "mid", 2),
      ("mouth", "join", "sea", 5),
    ],
    [("weir", "head", 9), ("mill", "long2", 1), ("pool", "creek", 1), ("quay", "mouth", 1)],
  )
}

// These give the answer of a call as a line of text.
fn upstream_of(index: Index, point: Address, within: Distance? = none) -> Text {
  index.upstream(point, within).map(f => "{f.gauge.name}={terms.shown(f.distance)}").join(" ")
}

fn inflow_of(index: Index, point: Address, within: Distance? = none) -> Text {
  shown_inflows(index.inflow(point, within))
}

fn balance_of(index: Index, name: Str, within: Distance? = none) -> Text {
  shown_inflows(index.balance(name, within))
}

fn shown_inflows(found: [Inflow]) -> Text {
  found.map(f => "{f.gauge.name}={terms.shown(f.distance)}:{f.share.name}").join(" ")
}

fn dead_ends_of(index: Index) -> Text {
  index.dead_ends().map(end => "{end.junction}<{end.reach}").join(" ")
}

// ---- A gauge is stored at its address.

test "a gauge can be anywhere on its reach, including both ends and beside another" {
  index = index_of([("r", "a", "b", 10)], [("low", "r", 0), ("high", "r", 10), ("twin", "r", 10)])
  expect index.locate("low") == at("r", 0)
  expect index.locate("high") == at("r", 10) and index.locate("twin") == at("r", 10)
  expect index.locate("other") is none and index.locate("") is none
}

test "a reach's gauges are placed from its downstream end up, and then by name" {
  index = index_of([("r", "a", "b", 10)], [("a", "r", 2), ("c", "r", 1), ("B", "r", 1)])
  expect index.placements[0].values().map(n => index.gauges[n].name) == ["B", "c", "a"]
}

test "names are compared exactly, and reaches, junctions and gauges each have their own" {
  index = index_of(
    [("a", "a", "b", 1), ("A", "B", "a", 2), ("b", "b", "A", 4)],
    [("a", "a", 1), ("A", "A", 2)],
  )
  expect upstream_of(index, at("b", 0)) == "a=5 A=7"
  expect index.locate("a") == at("a", 1) and index.locate("a ") is none
}

fn read_length(text: Str) -> Length? { Length.of(try Span.read(text)) }

test "a caller can check outside data without a panic" {
  expect read_length("2.5") == 2.5 and read_length(each("0", "-1", "far")) is none
  expect Name.of("") is none and Distance.of(Span(-1)) is none
}

// ---- A refusal has a true reason, and changes nothing.

test "a refused gauge leaves no trace" {
  var index = index_of([("r", "a", "b", 10)], [("g", "r", 1)])
  before = index
  expect index.add_gauge(Gauge { name: "g", address: at("r", 2) }) fails DuplicateGauge {
    name: "g",
  }

  expect index.add_gauge(Gauge { name: "h", address: at("s", 2) }) fails :unknown_reach("s")
  expect index.add_gauge(Gauge { name: "h", address: at("r", 10.000001) }) fails :past_end(_, _)
  expect index.gauges == before.gauges and index.locate("h") is none
  expect index.placements[0].size == 1
}

test "a refused reach can't hold a gauge" {
  var index = index_of([("r", "a", "b", 10)], [])
  expect index.add_reach(Reach { name: "s", from: "b", to: "a", length: 1 }) fails :circle([
    "s", "r",
  ])
  expect index.add_gauge(Gauge { name: "g", address: at("s", 0) }) fails :unknown_reach("s")
}

test "a canal across a basin is refused exactly when it would close a circle" (
  seed: u64,
  shape: Shape,
) {
  var rng = random.new(seed), reaches = basin(edit rng, shape)
  gauges = any_gauges(edit rng, reaches)
  var index = shuffled_index(edit rng, reaches, gauges)
  for n in 0..10 {
    canal = Reach { name: "c{n}", from: "j{rng.below(300)}", to: "j{rng.below(300)}", length: 1 }
    index.add_reach(canal) catch :circle(names) {
      expect_circle(reaches, canal, names)
      continue
    }

    expect not sweep(reaches, canal.from).has(canal.to)
    reaches.push(canal)
  }

  expect index.upstream(at("r0", 0)) == swept_model(reaches, gauges, at("r0", 0))
}

test "only a gauge can be offline, and a refusal leaves no trace" {
  var index = braid()
  expect index.mark_offline("mouth") fails UnknownGauge { name: "mouth" }
  expect index.mark_offline(each("", "M", "m ")) fails UnknownGauge { .. }
  expect index.offline.is_empty() and index.without_offline is none
}

test "a query has to be on the network" {
  expect braid().upstream(at("nile", 0)) fails :unknown_reach("nile")
  expect braid().upstream(at("mouth", 5.1)) fails :past_end(at("mouth", 5.1), 5)
}

test "an inflow query has to be on the network" {
  expect braid().inflow(at("nile", 0)) fails :unknown_reach("nile")
  expect braid().inflow(at("mouth", 5.1)) fails :past_end(at("mouth", 5.1), 5)
}

test "many queries at once get no answer if one is off the network" {
  queries: List<(Address, Distance?)> = [(at("mouth", 0), none), (at("nile", 0), none)]
  expect braid().inflows(queries, (_, _) => panic("it answered")) fails :unknown_reach("nile")
}

test "a balance is refused if there's no such gauge" {
  expect braid().balance("mouth") fails UnknownGauge { name: "mouth" }
  expect braid().balance(each("", "M", "m ")) fails UnknownGauge { .. }
}

// ---- `upstream` lists each gauge above a point once, at its shortest distance.

test "a gauge above a braid is listed once, by the shorter channel" {
  expect upstream_of(braid(), at("mouth", 0)) == "m=2 s=7 h=9 l=11"
}

test "a point in one channel doesn't see the other, or use it as a shortcut" {
  expect upstream_of(braid(), at("long", 0)) == "l=6 h=8"
}

test "a gauge at the point is listed, and one just below it on the same reach isn't" {
  expect upstream_of(braid(), at("mouth", 2), within: 0) == "m=0"
  expect upstream_of(braid(), at("mouth", 2.000001), within: 5) == "s=4.999999"
}

test "a gauge exactly at the limit is listed" {
  expect upstream_of(braid(), at("mouth", 0), within: 9) == "m=2 s=7 h=9"
  expect upstream_of(braid(), at("mouth", 0), within: 8.999999) == "m=2 s=7"
}

test "a gauge at a junction belongs to its own reach, and ties go by name" {
  index = index_of(
    [("east", "e", "fork", 4), ("west", "w", "fork", 4), ("main", "fork", "sea", 4)],
    [("w", "west", 0), ("m", "main", 4), ("e", "east", 0)],
  )
  expect upstream_of(index, at("main", 4), within: 0) == "e=0 m=0 w=0"
  expect upstream_of(index, at("east", 0)) == "e=0"
}

test "separate rivers, and the mouths of a delta, see only their own water" {
  index = index_of(
    [
      ("trunk", "a", "b", 1),
      ("north", "b", "c", 2),
      ("south", "b", "d", 3),
      ("creek", "x", "y", 1),
    ],
    [("t", "trunk", 1), ("n", "north", 2), ("s", "south", 3), ("c", "creek", 1)],
  )
  expect upstream_of(index, at("north", 0)) == "n=2 t=3"
  expect upstream_of(index, at("south", 0)) == "s=3 t=4"
  expect upstream_of(index, at("creek", 0)) == "c=1"
}

test "a chain of braids with 2^2000 routes is searched at once" {
  var index = Index.new()
  for n in 0..2000 {
    index.add_reach(Reach { name: "long{n}", from: "j{n}", to: "j{n + 1}", length: 3 })
    index.add_reach(Reach { name: "short{n}", from: "j{n}", to: "j{n + 1}", length: 2 })
  }

  index.add_gauge(Gauge { name: "top", address: at("long0", 1) })
  expect upstream_of(index, at("short1999", 0)) == "top=3999"
}

test "queries agree with the model as the network grows" (seed: u64) {
  var rng = random.new(seed), index = Index.new(), reaches = List<Reach>(), gauges = List<Gauge>()
  for n in 0..16 {
    length = Length(1 + rng.below(6))
    reach = Reach { name: "r{n}", from: "j{rng.below(8)}", to: "j{rng.below(8)}", length }
    index.add_reach(reach) catch :circle(_) { continue }
    reaches.push(reach)

    gauge = Gauge { name: "g{rng.below(10)}.{n}", address: any_address(edit rng, reaches) }
    index.add_gauge(gauge)
    gauges.push(gauge)

    point = any_address(edit rng, reaches)
    limit = Distance(rng.below(12))
    expect index.upstream(point) == upstream_model(reaches, gauges, point, none)
    expect index.upstream(point, limit) == upstream_model(reaches, gauges, point, limit)
    expect swept_model(reaches, gauges, point) == upstream_model(reaches, gauges, point, none)
  }
}

test "queries agree with the model on basins of hundreds of reaches" (seed: u64, shape: Shape) {
  var rng = random.new(seed)
  reaches = basin(edit rng, shape)
  gauges = any_gauges(edit rng, reaches)
  index = shuffled_index(edit rng, reaches, gauges)

  // Points near the mouth have most of the basin above them.
  for choices in [1, 10, 100, reaches.size] {
    point = any_address(edit rng, reaches[..choices])
    all = swept_model(reaches, gauges, point)
    expect index.upstream(point) == all

    limit = rng.choice(all)?.distance else 0
    expect index.upstream(point, limit) == all.filter(found => found.distance <= limit)
  }
}

// ---- No distance overflows.

test "the longest network that's allowed can be queried" {
  index = index_of(
    [("r", "a", "b", 9_223_372_036_854), ("s", "b", "c", 0.775807)],
    [("top", "r", 9_223_372_036_854)],
  )
  expect upstream_of(index, at("s", 0)) == "top=9223372036854.775807"
}

test "the longest network that's allowed has inflow gauges" {
  index = index_of(
    [("r", "a", "b", 9_223_372_036_854), ("s", "b", "c", 0.775807)],
    [("top", "r", 9_223_372_036_854)],
  )
  expect inflow_of(index, at("s", 0)) == "top=9223372036854.775807:all"
}

test "a gauge at the largest offset has a balance" {
  index = index_of(
    [("r", "a", "b", 9_223_372_036_854.775807)],
    [("top", "r", 9_223_372_036_854.775807), ("foot", "r", 0)],
  )
  expect balance_of(index, "top") == ""
  expect balance_of(index, "foot") == "top=9223372036854.775807:all"
}

// ---- Only a dead end can be a mouth.

test "dead ends come in order of name, each with the first reach that flows to it" {
  expect dead_ends_of(Index.new()) == "" and dead_ends_of(braid()) == "sea<mouth"
  index = index_of(
    [("z", "a", "sea", 1), ("y", "a", "bay", 1), ("x", "b", "sea", 1), ("w", "c", "Tarn", 1)],
    [],
  )
  expect dead_ends_of(index) == "Tarn<w bay<y sea<z"
}

test "a dead end lasts until a reach flows from it, and a refused reach doesn't count" {
  var index = braid()
  expect index.add_reach(Reach { name: "pump", from: "sea", to: "spring", length: 1 }) fails _
  expect index.add_reach(Reach { name: "head", from: "sea", to: "ocean", length: 1 }) fails _
  expect dead_ends_of(index) == "sea<mouth"
  index.add_reach(Reach { name: "strait", from: "sea", to: "ocean", length: 1 })
  expect dead_ends_of(index) == "ocean<strait"
}

test "only a dead end can be a mouth" {
  expect braid().check_mouth("sea") succeeds
  expect braid().check_mouth("spring") fails :flows_on("spring", "head")
  expect braid().check_mouth("split") fails :flows_on("split", "long")
  for name in [Name("Sea"), "mouth", "m"] {
    expect braid().check_mouth(name) fails :unknown_junction(_)
  }
}

test "dead ends agree with a search of the reaches as the network grows" (seed: u64) {
  var rng = random.new(seed), index = Index.new(), reaches = List<Reach>()
  junctions = List.filled_by(12, n => Name("j{n}")).sorted()
  for n in 0..16 {
    reach = Reach { name: "r{n}", from: "j{rng.below(12)}", to: "j{rng.below(12)}", length: 1 }
    index.add_reach(reach) catch :circle(_) { continue }
    reaches.push(reach)

    expect index.dead_ends()
      == junctions
        .filter(junction => not reaches.any(r => r.from == junction))
        .filter_map(junction => reaches.first_where(r => r.to == junction))
        .map(first => DeadEnd { junction: first.to, reach: first.name })
  }
}

// ---- The inflow gauges, of a point or in a balance, are those that the four steps give.

test "the inflow gauges are the first up each channel, if every channel has one" {
  expect inflow_of(braid(), at("mouth", 0)) == "m=2:all"
  expect inflow_of(braid(), at("mouth", 2)) == "m=0:all"
  expect inflow_of(braid(), at("mouth", 3)) == "s=4:all l=8:all"
  expect inflow_of(braid(), at("long", 7)) == "h=1:part"
  expect inflow_of(braid(), at("head", 2)) == "" and inflow_of(braid(), at("mouth", 0), 1) == ""
}

test "a gauge above a braid displaces those in it, if one channel has none within the limit" {
  index = index_of(braid_reaches, [("weir", "head", 1), ("mill", "long", 6)])
  expect inflow_of(index, at("mouth", 3)) == "weir=6:all"
  expect inflow_of(braid(), at("mouth", 3), within: 7.999999) == "h=6:all"
  expect inflow_of(braid(), at("mouth", 3), within: 5.999999) == "s=4:all"
}

test "of several gauges at one address, only the first by name is an inflow gauge" {
  index = index_of(braid_reaches, [("b", "head", 1), ("Z", "head", 1), ("a", "head", 1)])
  expect inflow_of(index, at("head", 1)) == "Z=0:all"
  expect inflow_of(index, at("mouth", 0)) == "Z=9:all"
}

test "a gauge at the top of a reach hides those at the same junction on the reaches above" {
  index = index_of(braid_reaches, [("l", "long", 0), ("s", "short", 0), ("top", "mouth", 5)])
  expect inflow_of(index, at("mouth", 5)) == "top=0:all"
}

test "inflow gauges agree with the model" (seed: u64) {
  var rng = random.new(seed)
  reaches = tangle(edit rng)
  gauges = some_gauges(edit rng, reaches)
  index = shuffled_index(edit rng, reaches, gauges)
  for reach in reaches {
    point = at(reach.name, reach.length)
    limit = Distance(rng.below(12))
    expect index.inflow(point) == inflow_model(reaches, gauges, point, none)
    expect index.inflow(point, limit) == inflow_model(reaches, gauges, point, limit)

    inside = any_address(edit rng, [reach])
    expect index.inflow(inside, limit) == inflow_model(reaches, gauges, inside, limit)
  }
}

test "a balance leaves out the gauges at its own address, and no others" {
  index = index_of(
    braid_reaches,
    [("b", "mouth", 2), ("a", "mouth", 2), ("next", "mouth", 2.000001), ("top", "mouth", 5)]
      + [("lip", "long", 0), ("Weir", "head", 1), ("race", "short", 1)],
  )
  expect index.gauge_names() == ["Weir", "a", "b", "lip", "next", "race", "top"]
  expect balance_of(index, each("a", "b")) == "next=0.000001:all"
  expect balance_of(index, "top") == "lip=0:all race=1:all"
  expect balance_of(index, "top", within: 0) == "lip=0:all"
  expect balance_of(index, "lip") == "Weir=8:part" and balance_of(index, "Weir") == ""
}

test "balances agree with the model" (seed: u64) {
  var rng = random.new(seed)
  reaches = tangle(edit rng)
  gauges = some_gauges(edit rng, reaches)
  index = shuffled_index(edit rng, reaches, gauges)
  for gauge in gauges {
    others = gauges.filter(other => other.address != gauge.address)
    limit = Distance(rng.below(12))
    expect index.balance(gauge.name) == inflow_model(reaches, others, gauge.address, none)
    expect index.balance(gauge.name, limit) == inflow_model(reaches, others, gauge.address, limit)
  }
}

// ---- An offline gauge is replaced by its stand-ins.

test "an offline gauge is still on the river, but is in no sum and has no balance" {
  index = with_offline(braid(), ["m", "h", "m"])
  expect upstream_of(index, at("mouth", 0)) == "m=2 s=7 h=9 l=11"
  expect index.locate("m") == at("mouth", 2) and index.gauge_names() == ["h", "l", "m", "s"]
  expect inflow_of(index, at("mouth", 0)) == "s=7:all l=11:all"
  expect balance_of(index, each("m", "l")) == ""
}

test "the first working gauge at an address stands in, or else the next up the reach" {
  index = index_of(braid_reaches, [
    ("c", "head", 1),
    ("b", "head", 1),
    ("Z", "head", 1),
    ("a", "head", 2),
  ])
  for (offline, stand_in) in [(1, "b"), (2, "c"), (3, "a")] {
    found =
      with_offline(index, [Name("Z"), "b", "c"][..offline]).inflow(at(each("head", "mouth"), 0))
    expect found.map(item => Text(item.gauge.name)) == [stand_in]
  }
}

test "reaches and gauges can be added after a gauge has gone offline" {
  var index = with_offline(braid(), ["h"])
  index.add_reach(Reach { name: "rill", from: "moor", to: "spring", length: 2 })
  index.add_gauge(Gauge { name: "peat", address: at("rill", 1) })
  expect balance_of(index, "l") == "peat=12:part"
  index.add_gauge(Gauge { name: "spare", address: at("head", 1) })
  expect balance_of(index, "l") == "spare=2:part"
}

test "a stand-in above a braid displaces the other channel's gauge, or water would count twice" {
  expect inflow_of(with_offline(braid(), ["l"]), at("mouth", 3)) == "h=6:all"
  expect inflow_of(with_offline(braid(), ["l", "s"]), at("mouth", 3)) == "h=6:all"
  expect inflow_of(with_offline(braid(), ["l", "h"]), at("mouth", 3)) == "s=4:all"
}

test "a working gauge comes back if the one that set it aside goes, and no row accounts for it" {
  index = index_of(braid_reaches, [("weir", "head", 1), ("mill", "long", 1), ("quay", "mouth", 1)])
  expect inflow_of(with_offline(index, ["weir"]), at("mouth", 3)) == "mill=3:all"
  expect inflow_of(with_offline(index, ["quay"]), at("mouth", 0), within: 9) == "weir=9:all"
  expect inflow_of(with_offline(index, ["quay"]), at("mouth", 0), within: 8) == "mill=6:all"
}

test "the other rows stay as they are, even one that only the offline gauge exposed" {
  expect inflow_of(braid_with_creek(), at("mouth", 5)) == "pool=3:all weir=12:all"
  expect inflow_of(with_offline(braid_with_creek(), ["weir"]), at("mouth", 5)) == "pool=3:all"
}

test "stand-ins are chosen with no limit, and then left out if they're beyond it" {
  expect balance_of(braid_with_creek(), "quay", within: 10) == "mill=5:all"
  var index = with_offline(braid_with_creek(), ["quay"])
  expect inflow_of(index, at("mouth", 0), within: 10) == "pool=8:all"

  // With this limit, even the top of the braid is beyond it.
  index.add_gauge(Gauge { name: "ford", address: at("creek", 0) })
  expect inflow_of(index, at("mouth", 0), within: 7) == "ford=7:all"
}

test "inflow gauges and balances agree with the model when some gauges are offline" (seed: u64) {
  var rng = random.new(seed)
  reaches = tangle(edit rng)
  gauges = some_gauges(edit rng, reaches)
  offline = gauges[..rng.below(gauges.size + 1)].map(gauge => gauge.name)
  index = with_offline(shuffled_index(edit rng, reaches, gauges), offline)
  limits: List<Distance?> = [none, Distance(rng.below(12))]
  for limit in limits {
    for reach in reaches {
      point = any_address(edit rng, [reach])
      expect index.inflow(point, limit) == offline_model(reaches, gauges, offline, point, limit)
    }

    for name in offline { expect index.balance(name, limit).is_empty() }
    for gauge in gauges[offline.size..] {
      others = gauges.filter(other => other.address != gauge.address)
      expect index.balance(gauge.name, limit)
        == offline_model(reaches, others, offline, gauge.address, limit)
    }
  }
}

// ---- Sharing work between queries changes no answer.

test "many queries at once get the answers that they would alone" (seed: u64, shape: Shape) {
  var rng = random.new(seed)
  reaches = basin(edit rng, shape)[..100]
  gauges = any_gauges(edit rng, reaches)[..100]
  offline = gauges[..rng.below(3) * 10].map(gauge => gauge.name)
  index = with_offline(shuffled_index(edit rng, reaches, gauges), offline)
  limit: Distance? = if rng.below(2) == 0 { none } else { Distance(rng.below(30)) }

  var names = List<Name>()
  index.balances(limit, (name, found) => {
    names.push(name)
    expect found == index.balance(name, limit)
  })

  expect names == index.gauge_names().filter(name => not offline.has(name))

  queries = reaches.map(reach => (any_address(edit rng, [reach]), limit))
  var answered = 0
  index.inflows(queries, (n, found) => {
    expect n == answered and found == index.inflow(queries[n].0, limit)
    answered += 1
  })

  expect answered == queries.size
}

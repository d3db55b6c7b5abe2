import random
import ./helpers { expect_circle }

fn at(reach: Name, offset: Distance) -> Address { Address { reach, offset } }

fn index_of(reaches: [(Name, Name, Name, Length)], gauges: [(Name, Name, Distance)]) -> Index {
  var index = Index.new()
  for (name, from, to, length) in reaches { index.add_reach(Reach { name, from, to, length }) }
  for (name, reach, offset) in gauges {
    index.add_gauge(Gauge { name, address: at(reach, offset) })
  }

  index
}

test "a gauge can be anywhere on its reach, including both ends and beside another" {
  index = index_of([("r", "a", "b", 10)], [("low", "r", 0), ("high", "r", 10), ("twin", "r", 10)])
  expect index.locate("low") == at("r", 0)
  expect index.locate("high") == at("r", 10) and index.locate("twin") == at("r", 10)
  expect index.locate("other") is none and index.locate("") is none
}

test "a reach's gauges are placed from its downstream end up, and then by name" {
  index = index_of([("r", "a", "b", 10)], [("a", "r", 2), ("c", "r", 1), ("B", "r", 1)])
  expect index.placements[0].values().map(n => index.gauges[n].name) == ["B", "c", "a"]
}

fn read_length(text: Str) -> Length? { Length.of(try Span.read(text)) }

test "a caller can check outside data without a panic" {
  expect read_length("2.5") == 2.5 and read_length(each("0", "-1", "far")) is none
  expect Name.of("") is none and Distance.of(Span(-1)) is none
}

test "a refused gauge leaves no trace" {
  var index = index_of([("r", "a", "b", 10)], [("g", "r", 1)])
  before = index
  expect index.add_gauge(Gauge { name: "g", address: at("r", 2) }) fails DuplicateGauge {
    name: "g",
  }

  expect index.add_gauge(Gauge { name: "h", address: at("s", 2) }) fails :unknown_reach("s")
  expect index.add_gauge(Gauge { name: "h", address: at("r", 10.000001) }) fails :past_end(_, _)
  expect index.gauges == before.gauges and index.locate("h") is none
  expect index.placements[0].size == 1
}

test "a refused reach can't hold a gauge" {
  var index = index_of([("r", "a", "b", 10)], [])
  expect index.add_reach(Reach { name: "s", from: "b", to: "a", length: 1 }) fails :circle([
    "s", "r",
  ])
  expect index.add_gauge(Gauge { name: "g", address: at("s", 0) }) fails :unknown_reach("s")
}

fn listed(index: Index, point: Address, within: Distance? = none) -> Text {
  index.upstream(point, within).map(f => "{f.gauge.name}={terms.shown(f.distance)}").join(" ")
}

// The head splits into a short and a long channel, which rejoin above the mouth.
const braid_reaches: List<(Name, Name, Name, Length)> = [
  ("head", "spring", "split", 10),
  ("long", "split", "join", 7),
  ("short", "split", "join", 3),
  ("mouth", "join", "sea", 5),
]

fn braid() -> Index {
  index_of(braid_reaches, [
    ("h", "head", 1),
    ("l", "long", 6),
    ("s", "short", 2),
    ("m", "mouth", 2),
  ])
}

test "a gauge above a braid is listed once, by the shorter channel" {
  expect listed(braid(), at("mouth", 0)) == "m=2 s=7 h=9 l=11"
}

test "a point in one channel doesn't see the other, or use it as a shortcut" {
  expect listed(braid(), at("long", 0)) == "l=6 h=8"
}

test "a gauge at the point is listed, and one just below it on the same reach isn't" {
  expect listed(braid(), at("mouth", 2), within: 0) == "m=0"
  expect listed(braid(), at("mouth", 2.000001), within: 5) == "s=4.999999"
}

test "a gauge exactly at the limit is listed" {
  expect listed(braid(), at("mouth", 0), within: 9) == "m=2 s=7 h=9"
  expect listed(braid(), at("mouth", 0), within: 8.999999) == "m=2 s=7"
}

test "a gauge at a junction belongs to its own reach, and ties go by name" {
  index = index_of(
    [("east", "e", "fork", 4), ("west", "w", "fork", 4), ("main", "fork", "sea", 4)],
    [("w", "west", 0), ("m", "main", 4), ("e", "east", 0)],
  )
  expect listed(index, at("main", 4), within: 0) == "e=0 m=0 w=0"
  expect listed(index, at("east", 0)) == "e=0"
}

test "names are compared exactly, and reaches, junctions and gauges each have their own" {
  index = index_of(
    [("a", "a", "b", 1), ("A", "B", "a", 2), ("b", "b", "A", 4)],
    [("a", "a", 1), ("A", "A", 2)],
  )
  expect listed(index, at("b", 0)) == "a=5 A=7"
  expect index.locate("a") == at("a", 1) and index.locate("a ") is none
}

test "separate rivers, and the mouths of a delta, see only their own water" {
  index = index_of(
    [
      ("trunk", "a", "b", 1),
      ("north", "b", "c", 2),
      ("south", "b", "d", 3),
      ("creek", "x", "y", 1),
    ],
    [("t", "trunk", 1), ("n", "north", 2), ("s", "south", 3), ("c", "creek", 1)],
  )
  expect listed(index, at("north", 0)) == "n=2 t=3"
  expect listed(index, at("south", 0)) == "s=3 t=4"
  expect listed(index, at("creek", 0)) == "c=1"
}

fn dead_ends_of(index: Index) -> Text {
  index.dead_ends().map(end => "{end.junction}<{end.reach}").join(" ")
}

test "dead ends come in order of name, each with the first reach that flows to it" {
  expect dead_ends_of(Index.new()) == "" and dead_ends_of(braid()) == "sea<mouth"
  index = index_of(
    [("z", "a", "sea", 1), ("y", "a", "bay", 1), ("x", "b", "sea", 1), ("w", "c", "Tarn", 1)],
    [],
  )
  expect dead_ends_of(index) == "Tarn<w bay<y sea<z"
}

test "a dead end lasts until a reach flows from it, and a refused reach doesn't count" {
  var index = braid()
  expect index.add_reach(Reach { name: "pump", from: "sea", to: "spring", length: 1 }) fails _
  expect index.add_reach(Reach { name: "head", from: "sea", to: "ocean", length: 1 }) fails _
  expect dead_ends_of(index) == "sea<mouth"
  index.add_reach(Reach { name: "strait", from: "sea", to: "ocean", length: 1 })
  expect dead_ends_of(index) == "ocean<strait"
}

test "only a dead end can be a mouth" {
  expect braid().check_mouth("sea") succeeds
  expect braid().check_mouth("spring") fails :flows_on("spring", "head")
  expect braid().check_mouth("split") fails :flows_on("split", "long")
  for name in [Name("Sea"), "mouth", "m"] {
    expect braid().check_mouth(name) fails :unknown_junction(_)
  }
}

test "a query has to be on the network" {
  expect braid().upstream(at("nile", 0)) fails :unknown_reach("nile")
  expect braid().upstream(at("mouth", 5.1)) fails :past_end(at("mouth", 5.1), 5)
}

test "the longest network that's allowed can be queried" {
  index = index_of(
    [("r", "a", "b", 9_223_372_036_854), ("s", "b", "c", 0.775807)],
    [("top", "r", 9_223_372_036_854)],
  )
  expect listed(index, at("s", 0)) == "top=9223372036854.775807"
}

test "a chain of braids with 2^2000 routes is searched at once" {
  var index = Index.new()
  for n in 0..2000 {
    index.add_reach(Reach { name: "long{n}", from: "j{n}", to: "j{n + 1}", length: 3 })
    index.add_reach(Reach { name: "short{n}", from: "j{n}", to: "j{n + 1}", length: 2 })
  }

  index.add_gauge(Gauge { name: "top", address: at("long0", 1) })
  expect listed(index, at("short1999", 0)) == "top=3999"
}

// The model floats down every route from one address, and returns the shortest to another.
fn float_down(reaches: [Reach], from: Address, to: Address) -> Distance? {
  if from.reach == to.reach {
    return if from.offset >= to.offset { from.offset - to.offset } else { none }
  }

  here = reaches.first_where(r => r.name == from.reach) else panic("the address is on a reach")
  below = reaches.filter(r => r.from == here.to)
  from.offset + try below.filter_map(r => float_down(reaches, at(r.name, r.length), to)).min()
}

fn model(reaches: [Reach], gauges: [Gauge], point: Address, within: Distance?) -> List<Found> {
  gauges
    .filter_map(gauge => Found { gauge, distance: try float_down(reaches, gauge.address, point) })
    .filter(found => found.distance <= (within else found.distance))
    .sorted_by(found => found.gauge.name[..])
    .sorted_by(found => found.distance)
}

// Whole offsets on short reaches make ties and gauges at junctions common.
fn any_address(edit rng: random.Rng, reaches: [Reach]) -> Address {
  reach = reaches[rng.below(reaches.size)]
  at(reach.name, Distance(rng.below(reach.length.to_int(:down) + 1)))
}

test "queries agree with the model as the network grows" (seed: u64) {
  var rng = random.new(seed), index = Index.new(), reaches = List<Reach>(), gauges = List<Gauge>()
  for n in 0..16 {
    length = Length(1 + rng.below(6))
    reach = Reach { name: "r{n}", from: "j{rng.below(8)}", to: "j{rng.below(8)}", length }
    index.add_reach(reach) catch :circle(_) { continue }
    reaches.push(reach)

    gauge = Gauge { name: "g{rng.below(10)}.{n}", address: any_address(edit rng, reaches) }
    index.add_gauge(gauge)
    gauges.push(gauge)

    point = any_address(edit rng, reaches)
    limit = Distance(rng.below(12))
    expect index.upstream(point) == model(reaches, gauges, point, none)
    expect index.upstream(point, limit) == model(reaches, gauges, point, limit)
    expect swept_model(reaches, gauges, point) == model(reaches, gauges, point, none)
  }
}

test "dead ends agree with a search of the reaches as the network grows" (seed: u64) {
  var rng = random.new(seed), index = Index.new(), reaches = List<Reach>()
  junctions = List.filled_by(12, n => Name("j{n}")).sorted()
  for n in 0..16 {
    reach = Reach { name: "r{n}", from: "j{rng.below(12)}", to: "j{rng.below(12)}", length: 1 }
    index.add_reach(reach) catch :circle(_) { continue }
    reaches.push(reach)

    expect index.dead_ends()
      == junctions
        .filter(junction => not reaches.any(r => r.from == junction))
        .filter_map(junction => reaches.first_where(r => r.to == junction))
        .map(first => DeadEnd { junction: first.to, reach: first.name })
  }
}

// Trying every route is too slow for a basin, so this model sweeps all the reaches until no
// junction's distance to `mouth` gets shorter.
fn sweep(reaches: [Reach], mouth: Name) -> Map<Name, Distance> {
  var known = Map<Name, Distance>(), has_changed = true
  known[mouth] = 0
  while has_changed {
    has_changed = false
    for reach in reaches {
      below = known.get(reach.to) else continue
      distance = below + reach.length
      if known.get(reach.from) is some(shortest) and shortest <= distance { continue }
      known[reach.from] = distance
      has_changed = true
    }
  }

  known
}

fn swept_model(reaches: [Reach], gauges: [Gauge], point: Address) -> List<Found> {
  by_name = Map.of(reaches, reach => (reach.name, reach))
  here = by_name[point.reach]
  known = sweep(reaches, here.from)
  gauges
    .filter_map(gauge => {
      address = gauge.address
      distance = if address.reach == point.reach {
        address.offset - point.offset
      } else {
        address.offset + try known.get(by_name[address.reach].to) + here.length - point.offset
      }

      Found { gauge, distance: try Distance.of(distance) }
    })
    .sorted_by(found => found.gauge.name[..])
    .sorted_by(found => found.distance)
}

// Each junction drains by up to `max_outflows` reaches, into the `span` junctions just below it.
table Shape       | max_outflows: Int | span: Int {
  tributaries     | 1                 | 40
  crossing_braids | 3                 | 4
  marsh           | 3                 | 40
}

// Returns the reaches between 300 junctions, from the mouth at j0 up.
fn basin(edit rng: random.Rng, shape: Shape) -> List<Reach> {
  var reaches = List<Reach>()
  for from in 1..300 {
    for _ in 0..=rng.below(shape.max_outflows) {
      to = from - 1 - rng.below(min(from, shape.span))
      length = Length(1 + rng.below(9))
      reaches.push(Reach { name: "r{reaches.size}", from: "j{from}", to: "j{to}", length })
    }
  }

  reaches
}

fn shuffled_index(edit rng: random.Rng, reaches: [Reach], gauges: [Gauge]) -> Index {
  var index = Index.new(), rows = copy reaches
  rng.shuffle(edit rows)
  for reach in rows { index.add_reach(reach) }
  for gauge in gauges { index.add_gauge(gauge) }
  index
}

fn any_gauges(edit rng: random.Rng, reaches: [Reach]) -> List<Gauge> {
  List.filled_by(300, n => Gauge { name: "g{n}", address: any_address(edit rng, reaches) })
}

test "queries agree with the model on basins of hundreds of reaches" (seed: u64, shape: Shape) {
  var rng = random.new(seed)
  reaches = basin(edit rng, shape)
  gauges = any_gauges(edit rng, reaches)
  index = shuffled_index(edit rng, reaches, gauges)

  // Points near the mouth have most of the basin above them.
  for choices in [1, 10, 100, reaches.size] {
    point = any_address(edit rng, reaches[..choices])
    all = swept_model(reaches, gauges, point)
    expect index.upstream(point) == all

    limit = rng.choice(all)?.distance else 0
    expect index.upstream(point, limit) == all.filter(found => found.distance <= limit)
  }
}

test "a canal across a basin is refused exactly when it would close a circle" (
  seed: u64,
  shape: Shape,
) {
  var rng = random.new(seed), reaches = basin(edit rng, shape)
  gauges = any_gauges(edit rng, reaches)
  var index = shuffled_index(edit rng, reaches, gauges)
  for n in 0..10 {
    canal = Reach { name: "c{n}", from: "j{rng.below(300)}", to: "j{rng.below(300)}", length: 1 }
    index.add_reach(canal) catch :circle(names) {
      expect_circle(reaches, canal, names)
      continue
    }

    expect not sweep(reaches, canal.from).has(canal.to)
    reaches.push(canal)
  }

  expect index.upstream(at("r0", 0)) == swept_model(reaches, gauges, at("r0", 0))
}

fn shown_inflows(found: [Inflow]) -> Text {
  found.map(f => "{f.gauge.name}={terms.shown(f.distance)}:{f.share.name}").join(" ")
}

fn inflows(index: Index, point: Address, within: Distance? = none) -> Text {
  shown_inflows(index.inflow(point, within))
}

test "the inflow gauges are the first up each channel, if every channel has one" {
  expect inflows(braid(), at("mouth", 0)) == "m=2:all"
  expect inflows(braid(), at("mouth", 2)) == "m=0:all"
  expect inflows(braid(), at("mouth", 3)) == "s=4:all l=8:all"
  expect inflows(braid(), at("long", 7)) == "h=1:part"
  expect inflows(braid(), at("head", 2)) == "" and inflows(braid(), at("mouth", 0), 1) == ""
}

test "a gauge above a braid displaces those in it, if one channel has none within the limit" {
  index = index_of(braid_reaches, [("weir", "head", 1), ("mill", "long", 6)])
  expect inflows(index, at("mouth", 3)) == "weir=6:all"
  expect inflows(braid(), at("mouth", 3), within: 7.999999) == "h=6:all"
  expect inflows(braid(), at("mouth", 3), within: 5.999999) == "s=4:all"
}

test "of several gauges at one address, only the first by name is an inflow gauge" {
  index = index_of(braid_reaches, [("b", "head", 1), ("Z", "head", 1), ("a", "head", 1)])
  expect inflows(index, at("head", 1)) == "Z=0:all"
  expect inflows(index, at("mouth", 0)) == "Z=9:all"
}

test "a gauge at the top of a reach hides those at the same junction on the reaches above" {
  index = index_of(braid_reaches, [("l", "long", 0), ("s", "short", 0), ("top", "mouth", 5)])
  expect inflows(index, at("mouth", 5)) == "top=0:all"
}

test "an inflow query has to be on the network" {
  expect braid().inflow(at("nile", 0)) fails :unknown_reach("nile")
  expect braid().inflow(at("mouth", 5.1)) fails :past_end(at("mouth", 5.1), 5)
}

test "the longest network that's allowed has inflow gauges" {
  index = index_of(
    [("r", "a", "b", 9_223_372_036_854), ("s", "b", "c", 0.775807)],
    [("top", "r", 9_223_372_036_854)],
  )
  expect inflows(index, at("s", 0)) == "top=9223372036854.775807:all"
}

fn balance_of(index: Index, name: Str, within: Distance? = none) -> Text {
  shown_inflows(index.balance(name, within))
}

test "a balance leaves out the gauges at its own address, and no others" {
  index = index_of(
    braid_reaches,
    [("b", "mouth", 2), ("a", "mouth", 2), ("next", "mouth", 2.000001), ("top", "mouth", 5)]
      + [("lip", "long", 0), ("Weir", "head", 1), ("race", "short", 1)],
  )
  expect index.gauge_names() == ["Weir", "a", "b", "lip", "next", "race", "top"]
  expect balance_of(index, each("a", "b")) == "next=0.000001:all"
  expect balance_of(index, "top") == "lip=0:all race=1:all"
  expect balance_of(index, "top", within: 0) == "lip=0:all"
  expect balance_of(index, "lip") == "Weir=8:part" and balance_of(index, "Weir") == ""
}

test "a balance is refused if there's no such gauge" {
  expect braid().balance("mouth") fails UnknownGauge { name: "mouth" }
  expect braid().balance(each("", "M", "m ")) fails UnknownGauge { .. }
}

test "a gauge at the largest offset has a balance" {
  index = index_of(
    [("r", "a", "b", 9_223_372_036_854.775807)],
    [("top", "r", 9_223_372_036_854.775807), ("foot", "r", 0)],
  )
  expect balance_of(index, "top") == ""
  expect balance_of(index, "foot") == "top=9223372036854.775807:all"
}

// Whether water gets from one address to another by some way that passes none of the `barriers`.
fn gets_past(reaches: [Reach], from: Address, to: Address, barriers: [Address]) -> Bool {
  low = if from.reach == to.reach { to.offset } else { 0 }
  if barriers.any(b => b.reach == from.reach and low <= b.offset <= from.offset) { return false }
  if from.reach == to.reach { return from.offset >= to.offset }

  reaches_below(reaches, from).any(r => gets_past(reaches, at(r.name, r.length), to, barriers))
}

fn reaches_below(reaches: [Reach], address: Address) -> List<Reach> {
  here = reaches.first_where(r => r.name == address.reach) else panic("the address is on a reach")
  reaches.filter(r => r.from == here.to)
}

fn always_passes(reaches: [Reach], from: Address, point: Address) -> Bool {
  if from.reach == point.reach { return from.offset >= point.offset }

  below = reaches_below(reaches, from)
  not below.is_empty() and below.all(r => always_passes(reaches, at(r.name, r.length), point))
}

fn with_share(reaches: [Reach], found: Found, point: Address) -> Inflow {
  Inflow {
    gauge: found.gauge,
    distance: found.distance,
    share: if always_passes(reaches, found.gauge.address, point) { :all } else { :part },
  }
}

// Follows the four steps of README.md, round by round, and tries every route. The `proposed` gauges
// count as exposed.
fn inflow_model(
  reaches: [Reach],
  gauges: [Gauge],
  point: Address,
  within: Distance?,
  proposed: [Gauge] = [],
) -> List<Inflow> {
  upstream = model(reaches, gauges, point, within)
  var there = upstream.filter(
    f => not upstream.any(
      other => other.gauge.address == f.gauge.address and other.gauge.name < f.gauge.name
    )
  )
  loop {
    exposed = there.filter(f => {
      others = there.filter(other => other != f).map(other => other.gauge.address)
      proposed.has(f.gauge) or gets_past(reaches, f.gauge.address, point, others)
    })

    left = there.filter(
      f => not exposed.any(
        above => above != f and gets_past(reaches, above.gauge.address, f.gauge.address, [])
      )
    )
    if left == there { return exposed.map(f => with_share(reaches, f, point)) }

    there = left
  }
}

// Returns a tangle of braids and side channels from j0 up, in which a few reaches are very long.
fn tangle(edit rng: random.Rng) -> List<Reach> {
  var reaches: List<Reach> = [Reach { name: "r0", from: "j0", to: "sea", length: 2 }]
  for from in 1..12 {
    for _ in 0..=rng.below(2) {
      to = if rng.below(12) == 0 { "bay" } else { "j{from - 1 - rng.below(min(from, 5))}" }
      length = Length(if rng.below(8) == 0 { 20 } else { 1 + rng.below(3) })
      reaches.push(Reach { name: "r{reaches.size}", from: "j{from}", to, length })
    }
  }

  reaches
}

fn some_gauges(edit rng: random.Rng, reaches: [Reach]) -> List<Gauge> {
  List.filled_by(rng.below(30), n => Gauge {
    name: "g{rng.below(10)}.{n}",
    address: any_address(edit rng, reaches),
  })
}

test "inflow gauges agree with the model" (seed: u64) {
  var rng = random.new(seed)
  reaches = tangle(edit rng)
  gauges = some_gauges(edit rng, reaches)
  index = shuffled_index(edit rng, reaches, gauges)
  for reach in reaches {
    point = at(reach.name, reach.length)
    limit = Distance(rng.below(12))
    expect index.inflow(point) == inflow_model(reaches, gauges, point, none)
    expect index.inflow(point, limit) == inflow_model(reaches, gauges, point, limit)

    inside = any_address(edit rng, [reach])
    expect index.inflow(inside, limit) == inflow_model(reaches, gauges, inside, limit)
  }
}

test "balances agree with the model" (seed: u64) {
  var rng = random.new(seed)
  reaches = tangle(edit rng)
  gauges = some_gauges(edit rng, reaches)
  index = shuffled_index(edit rng, reaches, gauges)
  for gauge in gauges {
    others = gauges.filter(other => other.address != gauge.address)
    limit = Distance(rng.below(12))
    expect index.balance(gauge.name) == inflow_model(reaches, others, gauge.address, none)
    expect index.balance(gauge.name, limit) == inflow_model(reaches, others, gauge.address, limit)
  }
}

fn with_offline(take index: Index, names: [Name]) -> Index {
  for name in names { index.mark_offline(name) }
  index
}

test "an offline gauge is still on the river, but is in no sum and has no balance" {
  index = with_offline(braid(), ["m", "h", "m"])
  expect listed(index, at("mouth", 0)) == "m=2 s=7 h=9 l=11"
  expect index.locate("m") == at("mouth", 2) and index.gauge_names() == ["h", "l", "m", "s"]
  expect inflows(index, at("mouth", 0)) == "s=7:all l=11:all"
  expect balance_of(index, each("m", "l")) == ""
}

test "only a gauge can be offline, and a refusal leaves no trace" {
  var index = braid()
  expect index.mark_offline("mouth") fails UnknownGauge { name: "mouth" }
  expect index.mark_offline(each("", "M", "m ")) fails UnknownGauge { .. }
  expect index.offline.is_empty() and index.without_offline is none
}

test "the first working gauge at an address stands in, or else the next up the reach" {
  index = index_of(braid_reaches, [
    ("c", "head", 1),
    ("b", "head", 1),
    ("Z", "head", 1),
    ("a", "head", 2),
  ])
  for (offline, stand_in) in [(1, "b"), (2, "c"), (3, "a")] {
    found =
      with_offline(index, [Name("Z"), "b", "c"][..offline]).inflow(at(each("head", "mouth"), 0))
    expect found.map(item => Text(item.gauge.name)) == [stand_in]
  }
}

test "reaches and gauges can be added after a gauge has gone offline" {
  var index = with_offline(braid(), ["h"])
  index.add_reach(Reach { name: "rill", from: "moor", to: "spring", length: 2 })
  index.add_gauge(Gauge { name: "peat", address: at("rill", 1) })
  expect balance_of(index, "l") == "peat=12:part"
  index.add_gauge(Gauge { name: "spare", address: at("head", 1) })
  expect balance_of(index, "l") == "spare=2:part"
}

test "a stand-in above a braid displaces the other channel's gauge, or water would count twice" {
  expect inflows(with_offline(braid(), ["l"]), at("mouth", 3)) == "h=6:all"
  expect inflows(with_offline(braid(), ["l", "s"]), at("mouth", 3)) == "h=6:all"
  expect inflows(with_offline(braid(), ["l", "h"]), at("mouth", 3)) == "s=4:all"
}

test "a working gauge comes back if the one that set it aside goes, and no row accounts for it" {
  index = index_of(braid_reaches, [("weir", "head", 1), ("mill", "long", 1), ("quay", "mouth", 1)])
  expect inflows(with_offline(index, ["weir"]), at("mouth", 3)) == "mill=3:all"
  expect inflows(with_offline(index, ["quay"]), at("mouth", 0), within: 9) == "weir=9:all"
  expect inflows(with_offline(index, ["quay"]), at("mouth", 0), within: 8) == "mill=6:all"
}

// A creek joins the long channel above the mill. The weir sets the mill aside, which exposes the
// pool.
fn braid_with_creek() -> Index {
  index_of(
    [
      ("head", "spring", "split", 10),
      ("short", "split", "join", 3),
      ("long1", "split", "mid", 3),
      ("long2", "mid", "join", 2),
      ("creek", "bog", "mid", 2),
      ("mouth", "join", "sea", 5),
    ],
    [("weir", "head", 9), ("mill", "long2", 1), ("pool", "creek", 1), ("quay", "mouth", 1)],
  )
}

test "the other rows stay as they are, even one that only the offline gauge exposed" {
  expect inflows(braid_with_creek(), at("mouth", 5)) == "pool=3:all weir=12:all"
  expect inflows(with_offline(braid_with_creek(), ["weir"]), at("mouth", 5)) == "pool=3:all"
}

test "stand-ins are chosen with no limit, and then left out if they're beyond it" {
  expect balance_of(braid_with_creek(), "quay", within: 10) == "mill=5:all"
  var index = with_offline(braid_with_creek(), ["quay"])
  expect inflows(index, at("mouth", 0), within: 10) == "pool=8:all"

  // With this limit, even the top of the braid is beyond it.
  index.add_gauge(Gauge { name: "ford", address: at("creek", 0) })
  expect inflows(index, at("mouth", 0), within: 7) == "ford=7:all"
}

// Returns a working gauge itself, or an offline one's stand-ins, as README.md words them.
fn stand_ins_model(
  reaches: [Reach],
  gauges: [Gauge],
  working: [Gauge],
  gauge: Gauge,
) -> List<Gauge> {
  if working.has(gauge) { return [gauge] }

  beside = working.filter(other => other.address == gauge.address)
  if beside.min_by(other => other.name[..]) is some(first) { return [first] }

  others = gauges.filter(other => other.address != gauge.address)
  inflow_model(reaches, others, gauge.address, none)
    .flat_map(item => stand_ins_model(reaches, gauges, working, item.gauge))
}

// Whether these rows count no water twice, and drop none of `upstream` without cause.
fn keeps_the_rules(reaches: [Reach], rows: [Found], upstream: [Found], point: Address) -> Bool {
  addresses = rows.map(row => row.gauge.address)
  addresses.all(low => addresses.count(high => gets_past(reaches, high, low, [])) == 1)
    and upstream.all(
      f => addresses.any(high => gets_past(reaches, high, f.gauge.address, []))
        or not gets_past(reaches, f.gauge.address, point, addresses)
    )
}

fn offline_model(
  reaches: [Reach],
  gauges: [Gauge],
  offline: [Name],
  point: Address,
  within: Distance?,
) -> List<Inflow> {
  working = gauges.filter(gauge => not offline.has(gauge.name))
  proposed = inflow_model(reaches, gauges, point, within)
    .flat_map(item => stand_ins_model(reaches, gauges, working, item.gauge))
  upstream = model(reaches, working, point, within)
  rows = upstream.filter(f => proposed.has(f.gauge))
  if not keeps_the_rules(reaches, rows, upstream, point) {
    return inflow_model(reaches, working, point, within, proposed)
  }

  rows.map(f => with_share(reaches, f, point))
}

test "inflow gauges and balances agree with the model when some gauges are offline" (seed: u64) {
  var rng = random.new(seed)
  reaches = tangle(edit rng)
  gauges = some_gauges(edit rng, reaches)
  offline = gauges[..rng.below(gauges.size + 1)].map(gauge => gauge.name)
  index = with_offline(shuffled_index(edit rng, reaches, gauges), offline)
  limits: List<Distance?> = [none, Distance(rng.below(12))]
  for limit in limits {
    for reach in reaches {
      point = any_address(edit rng, [reach])
      expect index.inflow(point, limit) == offline_model(reaches, gauges, offline, point, limit)
    }

    for name in offline { expect index.balance(name, limit).is_empty() }
    for gauge in gauges[offline.size..] {
      others = gauges.filter(other => other.address != gauge.address)
      expect index.balance(gauge.name, limit)
        == offline_model(reaches, others, offline, gauge.address, limit)
    }
  }
}

test "many queries at once get the answers that they would alone" (seed: u64, shape: Shape) {
  var rng = random.new(seed)
  reaches = basin(edit rng, shape)[..100]
  gauges = any_gauges(edit rng, reaches)[..100]
  offline = gauges[..rng.below(3) * 10].map(gauge => gauge.name)
  index = with_offline(shuffled_index(edit rng, reaches, gauges), offline)
  limit: Distance? = if rng.below(2) == 0 { none } else { Distance(rng.below(30)) }

  var names = List<Name>()
  index.balances(limit, (name, found) => {
    names.push(name)
    expect found == index.balance(name, limit)
  })

  expect names == index.gauge_names().filter(name => not offline.has(name))

  queries = reaches.map(reach => (any_address(edit rng, [reach]), limit))
  var answered = 0
  index.inflows(queries, (n, found) => {
    expect n == answered and found == index.inflow(queries[n].0, limit)
    answered += 1
  })

  expect answered == queries.size
}

test "many queries at once get no answer if one is off the network" {
  queries: List<(Address, Distance?)> = [(at("mouth", 0), none), (at("nile", 0), none)]
  expect braid().inflows(queries, (_, _) => panic("it answered")) fails :unknown_reach("nile")
}

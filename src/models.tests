// Slow, plain models of the queries, for river.tests to compare the library with. They're written
// from README.md's words, and mustn't call the code that they check.
import ./helpers { at }
import ./terms { Address, Distance, Found, Gauge, Inflow, Name, Reach }

// ---- `upstream`

// Floats down every route from one address, and returns the shortest to another.
fn float_down(reaches: [Reach], from: Address, to: Address) -> Distance? {
  if from.reach == to.reach {
    return if from.offset >= to.offset { from.offset - to.offset } else { none }
  }

  here = reaches.first_where(r => r.name == from.reach) else panic("the address is on a reach")
  below = reaches.filter(r => r.from == here.to)
  from.offset + try below.filter_map(r => float_down(reaches, at(r.name, r.length), to)).min()
}

pub fn upstream_model(
  reaches: [Reach],
  gauges: [Gauge],
  point: Address,
  within: Distance?,
) -> List<Found> {
  gauges
    .filter_map(gauge => Found { gauge, distance: try float_down(reaches, gauge.address, point) })
    .filter(found => found.distance <= (within else found.distance))
    .sorted_by(found => found.gauge.name[..])
    .sorted_by(found => found.distance)
}

// Trying every route is too slow for a basin, so this model sweeps all the reaches until no
// junction's distance to `mouth` gets shorter.
pub fn sweep(reaches: [Reach], mouth: Name) -> Map<Name, Distance> {
  var known = Map<Name, Distance>(), has_changed = true
  known[mouth] = 0
  while has_changed {
    has_changed = false
    for reach in reaches {
      below = known.get(reach.to) else continue
      distance = below + reach.length
      if known.get(reach.from) is some(shortest) and shortest <= distance { continue }
      known[reach.from] = distance
      has_changed = true
    }
  }

  known
}

pub fn swept_model(reaches: [Reach], gauges: [Gauge], point: Address) -> List<Found> {
  by_name = Map.of(reaches, reach => (reach.name, reach))
  here = by_name[point.reach]
  known = sweep(reaches, here.from)
  gauges
    .filter_map(gauge => {
      address = gauge.address
      distance = if address.reach == point.reach {
        address.offset - point.offset
      } else {
        address.offset + try known.get(by_name[address.reach].to) + here.length - point.offset
      }

      Found { gauge, distance: try Distance.of(distance) }
    })
    .sorted_by(found => found.gauge.name[..])
    .sorted_by(found => found.distance)
}

// ---- Inflow gauges

// Whether water gets from one address to another by some way that passes none of the `barriers`.
fn gets_past(reaches: [Reach], from: Address, to: Address, barriers: [Address]) -> Bool {
  low = if from.reach == to.reach { to.offset } else { 0 }
  if barriers.any(b => b.reach == from.reach and low <= b.offset <= from.offset) { return false }
  if from.reach == to.reach { return from.offset >= to.offset }

  reaches_below(reaches, from).any(r => gets_past(reaches, at(r.name, r.length), to, barriers))
}

fn reaches_below(reaches: [Reach], address: Address) -> List<Reach> {
  here = reaches.first_where(r => r.name == address.reach) else panic("the address is on a reach")
  reaches.filter(r => r.from == here.to)
}

fn always_passes(reaches: [Reach], from: Address, point: Address) -> Bool {
  if from.reach == point.reach { return from.offset >= point.offset }

  below = reaches_below(reaches, from)
  not below.is_empty() and below.all(r => always_passes(reaches, at(r.name, r.length), point))
}

fn with_share(reaches: [Reach], found: Found, point: Address) -> Inflow {
  Inflow {
    gauge: found.gauge,
    distance: found.distance,
    share: if always_passes(reaches, found.gauge.address, point) { :all } else { :part },
  }
}

// Follows the four steps of README.md, round by round, and tries every route. The `proposed` gauges
// count as exposed.
pub fn inflow_model(
  reaches: [Reach],
  gauges: [Gauge],
  point: Address,
  within: Distance?,
  proposed: [Gauge] = [],
) -> List<Inflow> {
  upstream = upstream_model(reaches, gauges, point, within)
  var there = upstream.filter(
    f => not upstream.any(
      other => other.gauge.address == f.gauge.address and other.gauge.name < f.gauge.name
    )
  )
  loop {
    exposed = there.filter(f => {
      others = there.filter(other => other != f).map(other => other.gauge.address)
      proposed.has(f.gauge) or gets_past(reaches, f.gauge.address, point, others)
    })

    left = there.filter(
      f => not exposed.any(
        above => above != f and gets_past(reaches, above.gauge.address, f.gauge.address, [])
      )
    )
    if left == there { return exposed.map(f => with_share(reaches, f, point)) }

    there = left
  }
}

// ---- Stand-ins

// Returns a working gauge itself, or an offline one's stand-ins, as README.md words them.
fn stand_ins_model(
  reaches: [Reach],
  gauges: [Gauge],
  working: [Gauge],
  gauge: Gauge,
) -> List<Gauge> {
  if working.has(gauge) { return [gauge] }

  beside = working.filter(other => other.address == gauge.address)
  if beside.min_by(other => other.name[..]) is some(first) { return [first] }

  others = gauges.filter(other => other.address != gauge.address)
  inflow_model(reaches, others, gauge.address, none)
    .flat_map(item => stand_ins_model(reaches, gauges, working, item.gauge))
}

// Whether these rows count no water twice, and drop none of `upstream` without cause.
fn keeps_the_rules(reaches: [Reach], rows: [Found], upstream: [Found], point: Address) -> Bool {
  addresses = rows.map(row => row.gauge.address)
  addresses.all(low => addresses.count(high => gets_past(reaches, high, low, [])) == 1)
    and upstream.all(
      f => addresses.any(high => gets_past(reaches, high, f.gauge.address, []))
        or not gets_past(reaches, f.gauge.address, point, addresses)
    )
}

pub fn offline_model(
  reaches: [Reach],
  gauges: [Gauge],
  offline: [Name],
  point: Address,
  within: Distance?,
) -> List<Inflow> {
  working = gauges.filter(gauge => not offline.has(gauge.name))
  proposed = inflow_model(reaches, gauges, point, within)
    .flat_map(item => stand_ins_model(reaches, gauges, working, item.gauge))
  upstream = upstream_model(reaches, working, point, within)
  rows = upstream.filter(f => proposed.has(f.gauge))
  if not keeps_the_rules(reaches, rows, upstream, point) {
    return inflow_model(reaches, working, point, within, proposed)
  }

  rows.map(f => with_share(reaches, f, point))
}

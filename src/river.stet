// An index of the gauges along a river network. This is the module that the library's users import.
import sorted { SortedMap }
import ./network { Network }
import ./search { is_within }
import ./terms

pub type Name = terms.Name
pub type Distance = terms.Distance
pub type Length = terms.Length
pub type Reach = terms.Reach
pub type Address = terms.Address
pub type Gauge = terms.Gauge
pub type Found = terms.Found
pub type ReachRefusal = terms.ReachRefusal
pub type BadAddress = terms.BadAddress
pub type DuplicateGauge = terms.DuplicateGauge

// The offsets and numbers of one reach's gauges, from its downstream end up.
type Placements = SortedMap<(Distance, Size), ()>

pub type Index {
  network: Network = Network.new(),
  gauges: List<Gauge> = [],
  gauge_numbers: Map<Name, Size> = Map(),
  placements: List<Placements> = [],  // By link number.
}
  // Names and numbers match one to one.
  claim every name, n in @gauge_numbers { n < @gauges.size and @gauges[n].name == name }
  claim every n, gauge in @gauges { @gauge_numbers.get(gauge.name) == n }
  // Each gauge is placed at its address, and nothing else is placed.
  claim @placements.size == @network.links.size
  claim every placed in @placements { placed.is_valid() }
  claim every n, gauge in @gauges {
    @network.link_numbers.get(gauge.address.reach) is some(link)
      and gauge.address.offset <= @network.links[link].length
      and @placements[link].has((gauge.address.offset, n))
  }
  claim every link, placed in @placements {
    every entry in placed.entries() {
      entry.key.1 < @gauges.size
        and @gauges[entry.key.1].address.reach == @network.links[link].name
        and @gauges[entry.key.1].address.offset == entry.key.0
    }
  }

pub fn Index.new() -> Index {
  claim result.network.links.is_empty() and result.gauges.is_empty()

  Index {}
}

// Adds a reach, and any of its junctions that are new. Reaches can be added in any order, and a
// refusal changes nothing.
pub fn Index.add_reach(edit self, reach: Reach) {
  claim if fails { identical(self, old self) }
  claim if succeeds {
    @network.reaches() == (old @network).reaches() + [reach] and @gauges == old @gauges
  }

  claim if fails :circle(names) { (old @network).closes_circle(reach, names) }

  @network.add(reach)
  @placements.push(SortedMap.new())
}

// Adds a gauge on a reach that's already there. A refusal changes nothing.
pub fn Index.add_gauge(edit self, gauge: Gauge) {
  claim succeeds
    == (@network.has_address(gauge.address)
      and not (old @gauges).any(other => other.name == gauge.name))
  claim if fails { identical(self, old self) }
  claim if succeeds {
    @gauges == old @gauges + [gauge] and identical(@network, old @network)
  }

  if @gauge_numbers.has(gauge.name) { fail DuplicateGauge { name: gauge.name } }
  link = @network.link_at(gauge.address)

  number = @gauges.size
  @gauges.push(gauge)
  @gauge_numbers[gauge.name] = number
  _ = @placements[link].put((gauge.address.offset, number), ())
}

// Returns the address of the gauge that has this name.
pub fn Index.locate(self, name: Name) -> Address? {
  claim result == @gauges.first_where(gauge => gauge.name == name)?.address

  @gauges[try @gauge_numbers.get(name)].address
}

// Fails as `upstream` would if the address isn't on the network.
pub fn Index.check_address(self, address: Address) { _ = @network.link_at(address) }

// Returns the gauges whose water reaches a point, nearest first and then by name. Each is listed
// once, at its shortest distance. With `within`, it leaves out those that are further than that.
pub fn Index.upstream(self, point: Address, within: Distance? = none) -> List<Found> {
  start = @network.link_at(point)
  var found = List<Found>()
  @collect(edit found, start, point.offset, 0, within)

  // Each link ends at just one junction, so none is collected twice.
  link = @network.links[start]
  for junction, distance in search.distances(
    @network,
    link.from,
    link.length - point.offset,
    within,
  ) {
    for inflow in @network.junctions[junction].inflows {
      @collect(edit found, inflow, 0, distance, within)
    }
  }

  found.sort_by(item => (item.distance, item.gauge.name[..]))
  found
}

// Adds a link's gauges from the offset `low` up, given that `low` is `base` from the query's point.
fn Index.collect(
  self,
  edit found: List<Found>,
  link: Size,
  low: Distance,
  base: Distance,
  within: Distance?,
) {
  for entry in @placements[link].iter().at_least((low, 0)) {
    (offset, number) = entry.key
    distance = base + (offset - low)
    if not is_within(distance, within) { break }
    found.push(Found { gauge: @gauges[number], distance })
  }
}

// An index of the gauges along a river network. This is the module that the library's users import.
import sorted { SortedMap }
import ./network { Network }
import ./search { is_within }
import ./terms

pub type Name = terms.Name
pub type Distance = terms.Distance
pub type Length = terms.Length
pub type Reach = terms.Reach
pub type Address = terms.Address
pub type Gauge = terms.Gauge
pub type Found = terms.Found
pub type ReachRefusal = terms.ReachRefusal
pub type BadAddress = terms.BadAddress
pub type DuplicateGauge = terms.DuplicateGauge

// The offsets and numbers of one reach's gauges, from its downstream end up.
type Placements = SortedMap<(Distance, Size), ()>

pub type Index {
  network: Network = Network.new(),
  gauges: List<Gauge> = [],
  gauge_numbers: Map<Name, Size> = Map(),
  placements: List<Placements> = [],  // By link number.
}

pub fn Index.new() -> Index { Index {} }

// Adds a reach, and any of its junctions that are new. Reaches can be added in any order, and a
// refusal changes nothing.
pub fn Index.add_reach(edit self, reach: Reach) {
  @network.add(reach)
  @placements.push(SortedMap.new())
}

// Adds a gauge on a reach that's already there. A refusal changes nothing.
pub fn Index.add_gauge(edit self, gauge: Gauge) {
  if @gauge_numbers.has(gauge.name) { fail DuplicateGauge { name: gauge.name } }
  link = @network.link_at(gauge.address)

  number = @gauges.size
  @gauges.push(gauge)
  @gauge_numbers[gauge.name] = number
  _ = @placements[link].put((gauge.address.offset, number), ())
}

// Returns the address of the gauge that has this name.
pub fn Index.locate(self, name: Name) -> Address? { @gauges[try @gauge_numbers.get(name)].address }

// Fails as `upstream` would if the address isn't on the network.
pub fn Index.check_address(self, address: Address) { _ = @network.link_at(address) }

// Returns the gauges whose water reaches a point, nearest first and then by name. Each is listed
// once, at its shortest distance. With `within`, it leaves out those that are further than that.
pub fn Index.upstream(self, point: Address, within: Distance? = none) -> List<Found> {
  start = @network.link_at(point)
  var found = List<Found>()
  @collect(edit found, start, point.offset, 0, within)

  // Each link ends at just one junction, so none is collected twice.
  link = @network.links[start]
  for junction, distance in search.distances(
    @network,
    link.from,
    link.length - point.offset,
    within,
  ) {
    for inflow in @network.junctions[junction].inflows {
      @collect(edit found, inflow, 0, distance, within)
    }
  }

  found.sort_by(item => (item.distance, item.gauge.name[..]))
  found
}

// Adds a link's gauges from the offset `low` up, given that `low` is `base` from the query's point.
fn Index.collect(
  self,
  edit found: List<Found>,
  link: Size,
  low: Distance,
  base: Distance,
  within: Distance?,
) {
  for entry in @placements[link].iter().at_least((low, 0)) {
    (offset, number) = entry.key
    distance = base + (offset - low)
    if not is_within(distance, within) { break }
    found.push(Found { gauge: @gauges[number], distance })
  }
}

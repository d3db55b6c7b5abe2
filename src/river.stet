// An index of the gauges along a river network. This is the module that the library's users import.
import sorted { SortedMap }
import ./network { Network }
import ./terms

pub type Name = terms.Name
pub type Distance = terms.Distance
pub type Length = terms.Length
pub type Reach = terms.Reach
pub type Address = terms.Address
pub type Gauge = terms.Gauge
pub type ReachRefusal = terms.ReachRefusal
pub type BadAddress = terms.BadAddress
pub type DuplicateGauge = terms.DuplicateGauge

// The offsets and numbers of one reach's gauges, from its downstream end up.
type Placements = SortedMap<(Distance, Size), ()>

pub type Index {
  network: Network = Network.new(),
  gauges: List<Gauge> = [],
  gauge_numbers: Map<Name, Size> = Map(),
  placements: List<Placements> = [],  // By link number.
}

pub fn Index.new() -> Index { Index {} }

// Adds a reach, and any of its junctions that are new. Reaches can be added in any order, and a
// refusal changes nothing.
pub fn Index.add_reach(edit self, reach: Reach) {
  @network.add(reach)
  @placements.push(SortedMap.new())
}

// Adds a gauge on a reach that's already there. A refusal changes nothing.
pub fn Index.add_gauge(edit self, gauge: Gauge) {
  if @gauge_numbers.has(gauge.name) { fail DuplicateGauge { name: gauge.name } }
  link = @network.link_at(gauge.address)

  number = @gauges.size
  @gauges.push(gauge)
  @gauge_numbers[gauge.name] = number
  _ = @placements[link].put((gauge.address.offset, number), ())
}

// Returns the address of the gauge that has this name.
pub fn Index.locate(self, name: Name) -> Address? { @gauges[try @gauge_numbers.get(name)].address }

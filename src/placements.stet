// Where the gauges are along each reach.
import sorted { SortedMap }
import ./network { Network }
import ./terms { Distance, Gauge, Name }

// The numbers of one reach's gauges, from its downstream end up, and by name at each offset.
pub type Placements = SortedMap<(Distance, Text), Size>

pub data Spot { offset: Distance, gauge: Size }

// Whether each gauge that isn't left out is placed at its address, and nothing else is placed.
// `placements` goes by link number.
pub spec fn are_placed(
  placements: [Placements],
  network: Network,
  gauges: [Gauge],
  left_out: Set<Name>,
) -> Bool {
  placements.size == network.links.size
    and (every placed in placements { placed.is_valid() and placed.size <= gauges.size })
    and (every n, gauge in gauges {
      left_out.has(gauge.name)
        or (network.link_numbers.get(gauge.address.reach) is some(link)
          and gauge.address.offset <= network.links[link].length
          and placements[link].get((gauge.address.offset, gauge.name)) == n)
    })
    and every link, placed in placements {
      every entry in placed.entries() {
        entry.value < gauges.size
          and gauges[entry.value].address.reach == network.links[link].name
          and gauges[entry.value].address.offset == entry.key.0
          and gauges[entry.value].name == entry.key.1
          and not left_out.has(gauges[entry.value].name)
      }
    }
}

pub fn place(edit placed: Placements, gauge: Gauge, number: Size) {
  require placed.size < 1 << 48  // A SortedMap panics at this size.
  claim never panics

  _ = placed.put((gauge.address.offset, gauge.name), number)
}

pub fn unplace(edit placed: Placements, gauge: Gauge) {
  _ = placed.remove((gauge.address.offset, gauge.name))
}

// Returns the lowest gauge that's at this offset or above it. Of several, it's the first by name.
pub fn first_from(placed: Placements, low: Distance) -> Spot? {
  claim terminates
  claim never panics
  claim if placed.is_valid() {
    if result is some(spot) {
      spot.offset >= low and any entry in placed.entries() {
        entry.key.0 == spot.offset
          and entry.value == spot.gauge
          and every other in placed.entries() { other.key.0 < low or entry.key <= other.key }
      }
    } else {
      every entry in placed.entries() { entry.key.0 < low }
    }
  }

  var entries = placed.iter().at_least((low, ""))
  entry = try entries.next()
  Spot { offset: entry.key.0, gauge: entry.value }
}

// The same, but without the gauges at this very offset. Offsets are whole millionths.
pub fn first_above(placed: Placements, offset: Distance) -> Spot? {
  first_from(placed, try offset.checked_add(0.000001))
}

// Whether any link that ends at a junction has a gauge.
pub fn has_gauge_above(network: Network, placements: [Placements], at: Size) -> Bool {
  proved require placements.size == network.links.size, at < network.junctions.size

  network.junctions[at].inflows.any(n => first_from(placements[n], 0) is not none)
}

// Whether each link has its placements, whose gauges are all on it.
pub spec fn fit(network: Network, placements: [Placements]) -> Bool {
  placements.size == network.links.size and every n, placed in placements {
    if first_from(placed, 0) is some(spot) { spot.offset <= network.links[n].length }
  }
}

// Whether each link's lowest gauge in `all` is no higher than its lowest in `some_of`.
pub spec fn are_among(some_of: [Placements], all: [Placements]) -> Bool {
  some_of.size == all.size and every link, placed in some_of {
    if first_from(placed, 0) is some(spot) {
      first_from(all[link], 0) is some(lowest) and lowest.offset <= spot.offset
    }
  }
}

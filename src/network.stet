// A network of named reaches, in which water never flows in a circle.
import ./flow { Junction, Link, WayBack }
import ./terms { Address, BadAddress, Distance, Name, Reach, ReachRefusal }

pub type Network {
  pub readonly links: List<Link> = [],
  pub readonly junctions: List<Junction> = [],
  link_numbers: Map<Name, Size> = Map(),
  junction_numbers: Map<Name, Size> = Map(),
  // No route is longer than this, so a query's sums can't overflow.
  total_length: Distance = 0,
}

pub fn Network.new() -> Network { Network {} }

// Adds a reach, and any of its junctions that are new. A refusal changes nothing.
pub fn Network.add(edit self, reach: Reach) {
  if @link_numbers.has(reach.name) { fail ReachRefusal.duplicate_reach(reach.name) }
  if reach.from == reach.to { fail ReachRefusal.circle([reach.name]) }
  total_length =
    @total_length.checked_add(reach.length) else fail ReachRefusal.network_too_long(reach.name)

  // A new junction can't be on a circle, and gets whatever rank suits the reach.
  (from, to) = match (@junction_numbers.get(reach.from), @junction_numbers.get(reach.to)) {
    (some(from), some(to)) => {
      flow.make_room(edit @junctions, @links, from, to) catch way_back {
        fail ReachRefusal.circle([reach.name] + way_back.route.map(link => @links[link].name))
      }

      (from, to)
    }
    (some(from), none) => (from, @add_junction(reach.to, @junctions[from].rank + 1))
    (none, some(to)) => (@add_junction(reach.from, @junctions[to].rank - 1), to)
    (none, none) => (@add_junction(reach.from, 0), @add_junction(reach.to, 1))
  }

  number = @links.size
  @links.push(Link { name: reach.name, from, to, length: reach.length })
  @junctions[from].outflows.push(number)
  @junctions[to].inflows.push(number)
  @link_numbers[reach.name] = number
  @total_length = total_length
}

fn Network.add_junction(edit self, name: Name, rank: Int) -> Size {
  number = @junctions.size
  @junctions.push(Junction { name, rank })
  @junction_numbers[name] = number
  number
}

// Returns the number of the link that an address is on.
pub fn Network.link_at(self, address: Address) -> Size {
  number = @link_numbers.get(address.reach) else fail BadAddress.unknown_reach(address.reach)
  length = @links[number].length
  if address.offset > length { fail BadAddress.past_end(address, length) }
  number
}

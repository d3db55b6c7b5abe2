// A network of named reaches, in which water never flows in a circle.
import ./drainage { is_route }
import ./flow { Junction, Link, is_ranked, is_wired, shift_rank }
import ./ranking
import ./terms { Address, BadAddress, BadMouth, DeadEnd, Distance, Name, Reach, ReachRefusal }

pub type Network {
  pub readonly links: List<Link> = [],
  pub readonly junctions: List<Junction> = [],
  pub readonly link_numbers: Map<Name, Size> = Map(),
  junction_numbers: Map<Name, Size> = Map(),
  // No route is longer than this (drainage.flows_within_total), so a query's sums can't overflow.
  total_length: Distance = 0,
}
  claim is_wired(@junctions, @links), is_ranked(@junctions, @links)
  // A junction exists only because a reach starts or ends there.
  claim every junction in @junctions { junction.inflows.size + junction.outflows.size > 0 }
  // Names and numbers match one to one.
  claim every name, n in @junction_numbers { n < @junctions.size and @junctions[n].name == name }
  claim every n, junction in @junctions { @junction_numbers.get(junction.name) == n }
  claim every name, n in @link_numbers { n < @links.size and @links[n].name == name }
  claim every n, link in @links { @link_numbers.get(link.name) == n }
  claim @total_length == @links.sum(link => link.length)

// Water that leaves a junction never comes back to it.
pub proof fn has_no_circle(network: Network, route: [Link], at: Size) {
  claim if is_route(network.links, route, at, at) { route.is_empty() }

  if is_route(network.links, route, at, at) and not route.is_empty() {
    drainage.ranks_rise(network.junctions, network.links, route, at, at)
  }
}

// The reaches as they were given, in order.
pub spec fn Network.reaches(self) -> [Reach] {
  @links.map(link => Reach {
    name: link.name,
    from: @junctions[link.from].name,
    to: @junctions[link.to].name,
    length: link.length,
  })
}

// Whether `names` are this reach and then a route from its downstream end to its upstream end.
pub spec fn Network.closes_circle(self, reach: Reach, names: [Name]) -> Bool {
  if reach.from == reach.to { return names == [reach.name] }
  from = @junctions.find_where(junction => junction.name == reach.from) else return false
  to = @junctions.find_where(junction => junction.name == reach.to) else return false
  any route: List<Link> {
    is_route(@links, route, to, from) and names == [reach.name] + route.map(link => link.name)
  }
}

pub spec fn Network.has_reach(self, name: Name) -> Bool { @links.any(link => link.name == name) }

// Whether the lengths of all the reaches, with this one, still add up to a Distance.
pub spec fn Network.has_room_for(self, reach: Reach) -> Bool {
  (@links.sum(link => link.length) + reach.length).units <= Int.max_value()
}

// Whether a reach has a new name, isn't too long, and would close no circle.
pub spec fn Network.can_add(self, reach: Reach) -> Bool {
  not @has_reach(reach.name)
    and @has_room_for(reach)
    and every names: List<Name> { not @closes_circle(reach, names) }
}

// Whether a refusal says something that's true of this reach.
pub spec fn Network.has_grounds(self, reach: Reach, refusal: ReachRefusal) -> Bool {
  match refusal {
    :duplicate_reach(name) => name == reach.name and @has_reach(name)
    :circle(names) => @closes_circle(reach, names)
    :network_too_long(name) => name == reach.name and not @has_room_for(reach)
  }
}

pub fn Network.new() -> Network {
  claim result.links.is_empty()

  Network {}
}

// Adds a reach, and any of its junctions that are new. A refusal changes nothing.
pub fn Network.add(edit self, reach: Reach) {
  claim succeeds == (old self).can_add(reach)
  claim if fails refusal { (old self).has_grounds(reach, refusal) }
  claim if succeeds {
    @reaches() == (old self).reaches() + [reach]
  } else {
    identical(self, old self)
  }

  claim if succeeds {
    @links.size == old @links.size + 1 and @links[..@links.size - 1] == old @links
  }

  if @link_numbers.has(reach.name) { fail ReachRefusal.duplicate_reach(reach.name) }
  if reach.from == reach.to {
    prove @closes_circle(reach, [reach.name])
    fail ReachRefusal.circle([reach.name])
  }

  total_length =
    @total_length.checked_add(reach.length) else fail ReachRefusal.network_too_long(reach.name)

  // A new junction can't be on a circle, and gets whatever rank suits the reach.
  (from, to) = match (@junction_numbers.get(reach.from), @junction_numbers.get(reach.to)) {
    (some(from), some(to)) => {
      ranking.make_room(edit @junctions, @links, from, to) catch way_back {
        fail ReachRefusal.circle([reach.name] + way_back.route.map(link => link.name))
      }

      prove every route: List<Link> { not is_route(@links, route, to, from) } by {
        if is_route(@links, route, to, from) {
          drainage.ranks_rise(@junctions, @links, route, to, from)
        }
      }

      (from, to)
    }
    (some(from), none) => {
      rank = shift_rank(@junctions[from].rank, 1)
      (from, add_junction(edit @junctions, edit @junction_numbers, reach.to, rank))
    }
    (none, some(to)) => {
      rank = shift_rank(@junctions[to].rank, -1)
      (add_junction(edit @junctions, edit @junction_numbers, reach.from, rank), to)
    }
    (none, none) => (
      add_junction(edit @junctions, edit @junction_numbers, reach.from, 0),
      add_junction(edit @junctions, edit @junction_numbers, reach.to, 1),
    )
  }

  number = @links.size
  @links.push(Link { name: reach.name, from, to, length: reach.length })
  @junctions[from].outflows.push(number)
  @junctions[to].inflows.push(number)
  @link_numbers[reach.name] = number
  @total_length = total_length
}

// This takes the fields and not the Network, whose claims don't hold until the junction has a
// reach.
fn add_junction(
  edit junctions: List<Junction>,
  edit numbers: Map<Name, Size>,
  name: Name,
  rank: Int,
) -> Size {
  proved require not numbers.has(name)

  number = junctions.size
  junctions.push(Junction { name, rank })
  numbers[name] = number
  number
}

pub spec fn Network.has_address(self, address: Address) -> Bool {
  @link_numbers.get(address.reach) is some(n) and address.offset <= @links[n].length
}

// Whether a complaint says something that's true of this address.
pub spec fn Network.is_fault_of(self, address: Address, fault: BadAddress) -> Bool {
  match fault {
    :unknown_reach(name) => name == address.reach and not @has_reach(name)
    :past_end(named, length) => named == address
      and address.offset > length
      and @links.any(link => link.name == address.reach and link.length == length)
  }
}

// Returns the number of the link that an address is on.
pub fn Network.link_at(self, address: Address) -> Size {
  claim succeeds == @has_address(address)
  claim if fails fault { @is_fault_of(address, fault) }
  claim if succeeds {
    result < @links.size and @links[result].name == address.reach
  }

  number = @link_numbers.get(address.reach) else fail BadAddress.unknown_reach(address.reach)
  length = @links[number].length
  if address.offset > length { fail BadAddress.past_end(address, length) }
  number
}

pub spec fn Network.is_dead_end(self, name: Name) -> Bool {
  @reaches().any(reach => reach.to == name) and not @reaches().any(reach => reach.from == name)
}

// Whether this is a dead end, with the first reach that flows to it.
pub spec fn Network.has_dead_end(self, end: DeadEnd) -> Bool {
  @is_dead_end(end.junction)
    and @reaches().first_where(reach => reach.to == end.junction)?.name == end.reach
}

pub fn Network.dead_ends(self) -> List<DeadEnd> {
  claim every end in result { @has_dead_end(end) }
  claim every name: Name {
    if @is_dead_end(name) { result.any(end => end.junction == name) }
  }

  claim every j in 0..result.size {
    every i in 0..j { result[i].junction < result[j].junction }
  }

  var ends = List<DeadEnd>()
  for done, junction in @junctions {
    invariant every end in ends {
      @has_dead_end(end) and @junction_numbers.get(end.junction) is some(n) and n < done
    }

    invariant every earlier in @junctions[..done] {
      if @is_dead_end(earlier.name) { ends.any(end => end.junction == earlier.name) }
    }

    invariant every j in 0..ends.size {
      every i in 0..j { ends[i].junction != ends[j].junction }
    }

    if junction.outflows.is_empty() and junction.inflows.min() is some(first) {
      ends.push(DeadEnd { junction: junction.name, reach: @links[first].name })
    }
  }

  ends.sort_by(end => end.junction[..])
  ends
}

// Whether a complaint says something that's true of this name.
pub spec fn Network.rules_out_mouth(self, name: Name, fault: BadMouth) -> Bool {
  match fault {
    :unknown_junction(named) =>
      named == name and not @reaches().any(reach => reach.from == name or reach.to == name)
    :flows_on(named, outflow) =>
      named == name and @reaches().first_where(reach => reach.from == name)?.name == outflow
  }
}

pub fn Network.check_mouth(self, name: Name) {
  claim succeeds == @is_dead_end(name)
  claim if fails fault { @rules_out_mouth(name, fault) }

  number = @junction_numbers.get(name) else fail BadMouth.unknown_junction(name)
  if @junctions[number].outflows.min() is some(first) {
    fail BadMouth.flows_on(name, @links[first].name)
  }
}

// Finds how far each junction is above a point, by Dijkstra's algorithm. It expands a junction only
// once, however many braids lead to it, and looks at nothing past the limit.
part proofs/search

import ./flow { Junction, Link, is_ranked, is_route }
import ./network { Network }
import ./terms { Address, Distance, Span }

data Pending { junction: Size, distance: Distance }

fn is_nearer(a: Pending, b: Pending) -> Bool { a.distance < b.distance }

pub fn is_within(distance: Distance, within: Distance?) -> Bool {
  if within is some(limit) { distance <= limit } else { true }
}

pub spec fn is_beyond(distance: Span, within: Distance?) -> Bool {
  within is some(limit) and distance > limit
}

pub spec fn route_length(route: [Link]) -> Span { route.sum(link => link.length) }

// Unlike a List, this can be of any size, so a claim about every Route leaves none out.
pub spec data Route { links: List<Link> }

// Whether some route from one junction to another has just this length.
pub spec fn has_route(links: [Link], from: Int, to: Int, length: Span) -> Bool {
  opaque
  any route: Route {
    is_route(links, route.links, from, to) and route_length(route.links) == length
  }
}

// Whether water can travel just this far from one address to another, either down one reach, or
// off the end of its own, along a route and down the other's.
pub spec fn flows(network: Network, from: Address, to: Address, distance: Span) -> Bool {
  source = network.link_numbers.get(from.reach) else return false
  target = network.link_numbers.get(to.reach) else return false
  between = distance - from.offset - (network.links[target].length - to.offset)
  (from.reach == to.reach and from.offset >= to.offset and distance == from.offset - to.offset)
    or has_route(network.links, network.links[source].to, network.links[target].from, between)
}

// Water never travels further than all the reaches put together, so each distance fits a Distance.
pub proof fn flows_within_total(network: Network, from: Address, to: Address, distance: Span) {
  claim if network.has_address(from)
      and network.has_address(to)
      and flows(network, from, to, distance) {
    0 <= distance <= network.links.sum(link => link.length) and distance.units <= Int.max_value()
  }

  if network.link_numbers.get(from.reach) is some(m)
      and network.link_numbers.get(to.reach) is some(n) {
    source = network.links[m]
    target = network.links[n]

    // The two reaches, and the route between them, are separate parts of the total.
    link_is_counted(network.junctions, network.links, source)
    link_is_counted(network.junctions, network.links, target)
    route_is_counted(
      network,
      source.to,
      target.from,
      distance - from.offset - (target.length - to.offset),
    )
  }
}

// The part of a link from the offset `low` up, where `low` is `base` from the query's point.
pub data Stretch { link: Size, low: Distance, base: Distance }

pub spec fn Stretch.holds(self, network: Network, address: Address) -> Bool {
  network.link_numbers.get(address.reach) == @link and address.offset >= @low
}

pub spec fn Stretch.distance_to(self, address: Address) -> Span { @base + address.offset - @low }

// Returns the stretches of channel whose water reaches a point, each at its shortest distance.
pub fn stretches(network: Network, point: Address, within: Distance?) -> List<Stretch> {
  claim succeeds == network.has_address(point)
  claim if fails fault { network.is_fault_of(point, fault) }
  claim terminates
  claim never panics
  claim if succeeds { expand.calls.size <= network.junctions.size }
  claim if succeeds {
    every stretch in result { stretch.link < network.links.size }
  }

  claim if succeeds {
    every j in 0..result.size {
      every i in 0..j { result[i].link != result[j].link }
    }
  }

  claim if succeeds {
    every stretch in result {
      every address: Address {
        if stretch.holds(network, address) {
          flows(network, address, point, stretch.distance_to(address))
        }
      }
    }
  }

  claim if succeeds {
    every address: Address {
      every distance: Distance {
        if flows(network, address, point, distance) and not is_beyond(distance, within) {
          any stretch in result {
            stretch.holds(network, address) and stretch.distance_to(address) <= distance
          }
        }
      }
    }
  }

  start = network.link_at(point)
  link = network.links[start]
  proof routes_fit(network, link)
  best = distances(network, link.from, link.length - point.offset, within)
  proof pigeonhole_in_range(best.keys(), at => at, 0, network.junctions.size)
  proof has_no_way_back(network, link)
  inflows = inflows_of(network, best)
  [Stretch { link: start, low: point.offset, base: 0 }] + inflows
}

// Returns the whole of each link that ends at one of these junctions.
fn inflows_of(network: Network, best: Map<Size, Distance>) -> List<Stretch> {
  proved require every at, _ in best { at < network.junctions.size }
  claim every stretch in result {
    stretch.link < network.links.size
      and stretch.low == 0
      and best.get(network.links[stretch.link].to) == stretch.base
  }

  claim every n, link in network.links {
    if best.has(link.to) {
      any stretch in result { stretch.link == n }
    }
  }

  claim every j in 0..result.size {
    every i in 0..j { result[i].link != result[j].link }
  }

  var found = List<Stretch>()
  for at, base in best {
    invariant every stretch in found {
      stretch.link < network.links.size
        and stretch.low == 0
        and best.get(network.links[stretch.link].to) == stretch.base
        and not _rest.has(network.links[stretch.link].to)
    }

    invariant every n, link in network.links {
      if best.has(link.to) and not _rest.has(link.to) {
        any stretch in found { stretch.link == n }
      }
    }

    spec before = found
    inflows = network.junctions[at].inflows
    for done, link in inflows {
      invariant found == before + inflows[..done].map(n => Stretch { link: n, low: 0, base })

      found.push(Stretch { link, low: 0, base })
    }
  }

  found
}

// Returns the shortest distance to `start` and to each junction above it that's within the limit,
// given that `start` itself is at the distance `base`.
fn distances(
  network: Network,
  start: Size,
  base: Distance,
  within: Distance?,
) -> Map<Size, Distance> {
  proved require start < network.junctions.size
  proved require leaves_room(network.links, start, base)
  claim terminates
  claim never panics

  // However many routes there are, it makes no more expansions than there are junctions in range.
  claim expand.calls.size <= result.size
  claim are_real(network, result, start, base, within)
  claim are_shortest(network.links, result, start, base, within)

  var best = Map<Size, Distance>(), pending = Heap<Pending>()
  if not is_within(base, within) {
    proof settled_is_shortest(network.links, best, start, base, within)
    return best
  }

  best[start] = base
  pending.push(Pending { junction: start, distance: base }, is_nearer)
  proof has_this_route(network.links, Route { links: [] }, start, start)
  spec var expanded = List<Size>()
  while pending.pop(is_nearer) is some(next) {
    invariant are_real(network, best, start, base, within)
    invariant best.get(start) is some(known) and known <= base
    invariant every link in network.links {
      if best.get(link.to) is some(distance) {
        is_settled(link, distance, best, within)
          or pending.items().has(Pending { junction: link.to, distance })
      }
    }

    invariant is_heap(pending.items(), is_nearer)
    invariant is_queue(pending.items(), best)
    invariant are_final(expanded, pending.items(), best)
    invariant expanded.all_distinct(at => at)
    invariant expanded.size <= network.junctions.size
    invariant expand.calls.size == expanded.size
    decreases (network.junctions.size - expanded.size, pending.size)

    // A shorter way has replaced this one.
    if best.get(next.junction) != next.distance { continue }

    // The nearest comes first, so nothing can shorten the way to a junction that's been expanded.
    prove not expanded.has(next.junction)
    spec expanded = expanded + [next.junction]
    proof inflows_are_real(network, next, start, base)
    expand(network, next, within, edit best, edit pending)
    proof pigeonhole_in_range(expanded, at => at, 0, network.junctions.size)
  }

  proof pigeonhole(expanded, at => at, best.keys())
  proof settled_is_shortest(network.links, best, start, base, within)
  best
}

// Goes up each link that ends at `next`, and queues the junctions that it finds a shorter way to.
fn expand(
  network: Network,
  next: Pending,
  within: Distance?,
  edit best: Map<Size, Distance>,
  edit pending: Heap<Pending>,
) {
  proved require next.junction < network.junctions.size
  proved require is_heap(pending.items(), is_nearer), is_queue(pending.items(), best)
  proved require every link in network.links {
    if link.to == next.junction { (next.distance + link.length).units <= Int.max_value() }
  }

  claim terminates
  claim never panics
  claim is_heap(pending.items(), is_nearer), is_queue(pending.items(), best)
  claim every link in network.links {
    if link.to == next.junction { is_settled(link, next.distance, best, within) }
  }

  claim every at, distance in old best { best.get(at) is some(known) and known <= distance }
  claim every item in (old pending).items() { pending.items().has(item) }
  claim every item in pending.items() {
    (old pending).items().has(item)
      or (item.distance > next.distance
        and not ((old best).get(item.junction) is some(known) and known <= item.distance))
  }

  claim every at, distance in best {
    (old best).get(at) == distance
      or (pending.items().has(Pending { junction: at, distance })
        and not is_beyond(distance, within)
        and any link in network.links {
          link.from == at and link.to == next.junction and distance == next.distance + link.length
        })
  }

  for done, inflow in network.junctions[next.junction].inflows {
    invariant every n in network.junctions[next.junction].inflows[..done] {
      is_settled(network.links[n], next.distance, best, within)
    }

    link = network.links[inflow]
    distance = next.distance + link.length
    if not is_within(distance, within) { continue }
    if best.get(link.from) is some(known) and known <= distance { continue }
    best[link.from] = distance
    pending.push(Pending { junction: link.from, distance }, is_nearer)
  }
}

// Whether `base` and the length of any route to `start` add up to a Distance.
pub spec fn leaves_room(links: [Link], start: Size, base: Span) -> Bool {
  every at: Size {
    every length: Sum {
      if has_route(links, at, start, length.value) {
        (base + length.value).units <= Int.max_value()
      }
    }
  }
}

// Unlike a Span, this can be of any size.
pub spec data Sum { value: Span }

// Whether each distance is within the limit, and comes from a route to `start`.
spec fn are_real(
  network: Network,
  best: Map<Size, Distance>,
  start: Size,
  base: Distance,
  within: Distance?,
) -> Bool {
  every at, distance in best {
    at < network.junctions.size
      and not is_beyond(distance, within)
      and has_route(network.links, at, start, distance - base)
  }
}

// Whether every route to `start` that's within the limit has been matched or beaten.
spec fn are_shortest(
  links: [Link],
  best: Map<Size, Distance>,
  start: Size,
  base: Distance,
  within: Distance?,
) -> Bool {
  every at: Size {
    every length: Span {
      if has_route(links, at, start, length) and not is_beyond(base + length, within) {
        best.get(at) is some(known) and known <= base + length
      }
    }
  }
}

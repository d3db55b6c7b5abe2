// Finds how far each junction is above a point, by Dijkstra's algorithm. It expands a junction only
// once, however many braids lead to it, and looks at nothing past the limit.
part proofs/search

import ./drainage { Route, flows, has_route, is_route, leaves_room, route_length }
import ./flow { Link }
import ./network { Network }
import ./terms { Address, Distance, Span, is_beyond, is_within }

data Pending { junction: Size, distance: Distance }

fn is_nearer(a: Pending, b: Pending) -> Bool { a.distance < b.distance }

// The part of a link from the offset `low` up, where `low` is `base` from the query's point.
pub data Stretch { link: Size, low: Distance, base: Distance }

pub spec fn Stretch.holds(self, network: Network, address: Address) -> Bool {
  network.link_numbers.get(address.reach) == @link and address.offset >= @low
}

pub spec fn Stretch.distance_to(self, address: Address) -> Span { @base + address.offset - @low }

// Returns the stretches of channel whose water reaches a point, each at its shortest distance.
pub fn stretches(network: Network, point: Address, within: Distance?) -> List<Stretch> {
  claim succeeds == network.has_address(point)
  claim if fails fault { network.is_fault_of(point, fault) }
  claim terminates
  claim never panics
  claim if succeeds { expand.calls.size <= network.junctions.size }
  claim if succeeds {
    every stretch in result { stretch.link < network.links.size }
  }

  claim if succeeds {
    every j in 0..result.size {
      every i in 0..j { result[i].link != result[j].link }
    }
  }

  claim if succeeds {
    every stretch in result {
      every address: Address {
        if stretch.holds(network, address) {
          flows(network, address, point, stretch.distance_to(address))
        }
      }
    }
  }

  claim if succeeds {
    every address: Address {
      every distance: Distance {
        if flows(network, address, point, distance) and not is_beyond(distance, within) {
          any stretch in result {
            stretch.holds(network, address) and stretch.distance_to(address) <= distance
          }
        }
      }
    }
  }

  start = network.link_at(point)
  link = network.links[start]
  proof drainage.routes_fit(network, link)
  best = distances(network, link.from, link.length - point.offset, within)
  proof pigeonhole_in_range(best.keys(), at => at, 0, network.junctions.size)
  proof drainage.has_no_way_back(network, link)
  inflows = inflows_of(network, best)
  [Stretch { link: start, low: point.offset, base: 0 }] + inflows
}

// Returns the whole of each link that ends at one of these junctions.
fn inflows_of(network: Network, best: Map<Size, Distance>) -> List<Stretch> {
  proved require every at, _ in best { at < network.junctions.size }
  claim every stretch in result {
    stretch.link < network.links.size
      and stretch.low == 0
      and best.get(network.links[stretch.link].to) == stretch.base
  }

  claim every n, link in network.links {
    if best.has(link.to) {
      any stretch in result { stretch.link == n }
    }
  }

  claim every j in 0..result.size {
    every i in 0..j { result[i].link != result[j].link }
  }

  var found = List<Stretch>()
  for at, base in best {
    invariant every stretch in found {
      stretch.link < network.links.size
        and stretch.low == 0
        and best.get(network.links[stretch.link].to) == stretch.base
        and not _rest.has(network.links[stretch.link].to)
    }

    invariant every n, link in network.links {
      if best.has(link.to) and not _rest.has(link.to) {
        any stretch in found { stretch.link == n }
      }
    }

    spec before = found
    inflows = network.junctions[at].inflows
    for done, link in inflows {
      invariant found == before + inflows[..done].map(n => Stretch { link: n, low: 0, base })

      found.push(Stretch { link, low: 0, base })
    }
  }

  found
}

// Returns the shortest distance to `start` and to each junction above it that's within the limit,
// given that `start` itself is at the distance `base`.
fn distances(
  network: Network,
  start: Size,
  base: Distance,
  within: Distance?,
) -> Map<Size, Distance> {
  proved require start < network.junctions.size
  proved require leaves_room(network.links, start, base)
  claim terminates
  claim never panics

  // However many routes there are, it makes no more expansions than there are junctions in range.
  claim expand.calls.size <= result.size
  claim are_real(network, result, start, base, within)
  claim are_shortest(network.links, result, start, base, within)

  var best = Map<Size, Distance>(), pending = Heap<Pending>()
  if not is_within(base, within) {
    proof relaxed_is_shortest(network.links, best, start, base, within)
    return best
  }

  best[start] = base
  pending.push(Pending { junction: start, distance: base }, is_nearer)
  proof drainage.has_this_route(network.links, Route { links: [] }, start, start)
  spec var expanded = List<Size>()
  while pending.pop(is_nearer) is some(next) {
    invariant are_real(network, best, start, base, within)
    invariant best.get(start) is some(known) and known <= base
    invariant every link in network.links {
      if best.get(link.to) is some(distance) {
        is_relaxed(link, distance, best, within)
          or pending.items().has(Pending { junction: link.to, distance })
      }
    }

    invariant is_heap(pending.items(), is_nearer)
    invariant is_queue(pending.items(), best)
    invariant are_final(expanded, pending.items(), best)
    invariant expanded.all_distinct(at => at)
    invariant expanded.size <= network.junctions.size
    invariant expand.calls.size == expanded.size
    decreases (network.junctions.size - expanded.size, pending.size)

    // A shorter way has replaced this one.
    if best.get(next.junction) != next.distance { continue }

    // The nearest comes first, so nothing can shorten the way to a junction that's been expanded.
    prove not expanded.has(next.junction)
    spec expanded = expanded + [next.junction]
    proof inflows_are_real(network, next, start, base)
    expand(network, next, within, edit best, edit pending)
    proof pigeonhole_in_range(expanded, at => at, 0, network.junctions.size)
  }

  proof pigeonhole(expanded, at => at, best.keys())
  proof relaxed_is_shortest(network.links, best, start, base, within)
  best
}

// Goes up each link that ends at `next`, and queues the junctions that it finds a shorter way to.
fn expand(
  network: Network,
  next: Pending,
  within: Distance?,
  edit best: Map<Size, Distance>,
  edit pending: Heap<Pending>,
) {
  proved require next.junction < network.junctions.size
  proved require is_heap(pending.items(), is_nearer), is_queue(pending.items(), best)
  proved require every link in network.links {
    if link.to == next.junction { (next.distance + link.length).units <= Int.max_value() }
  }

  claim terminates
  claim never panics
  claim is_heap(pending.items(), is_nearer), is_queue(pending.items(), best)
  claim every link in network.links {
    if link.to == next.junction { is_relaxed(link, next.distance, best, within) }
  }

  claim every at, distance in old best { best.get(at) is some(known) and known <= distance }
  claim every item in (old pending).items() { pending.items().has(item) }
  claim every item in pending.items() {
    (old pending).items().has(item)
      or (item.distance > next.distance
        and not ((old best).get(item.junction) is some(known) and known <= item.distance))
  }

  claim every at, distance in best {
    (old best).get(at) == distance
      or (pending.items().has(Pending { junction: at, distance })
        and not is_beyond(distance, within)
        and any link in network.links {
          link.from == at and link.to == next.junction and distance == next.distance + link.length
        })
  }

  for done, inflow in network.junctions[next.junction].inflows {
    invariant every n in network.junctions[next.junction].inflows[..done] {
      is_relaxed(network.links[n], next.distance, best, within)
    }

    link = network.links[inflow]
    distance = next.distance + link.length
    if not is_within(distance, within) { continue }
    if best.get(link.from) is some(known) and known <= distance { continue }
    best[link.from] = distance
    pending.push(Pending { junction: link.from, distance }, is_nearer)
  }
}

// Whether each distance is within the limit, and comes from a route to `start`.
spec fn are_real(
  network: Network,
  best: Map<Size, Distance>,
  start: Size,
  base: Distance,
  within: Distance?,
) -> Bool {
  every at, distance in best {
    at < network.junctions.size
      and not is_beyond(distance, within)
      and has_route(network.links, at, start, distance - base)
  }
}

// Whether every route to `start` that's within the limit has been matched or beaten.
spec fn are_shortest(
  links: [Link],
  best: Map<Size, Distance>,
  start: Size,
  base: Distance,
  within: Distance?,
) -> Bool {
  every at: Size {
    every length: Span {
      if has_route(links, at, start, length) and not is_beyond(base + length, within) {
        best.get(at) is some(known) and known <= base + length
      }
    }
  }
}

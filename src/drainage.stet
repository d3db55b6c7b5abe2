// The terms that claims use for where water can go, and how far it travels. None of this runs.
part proofs/drainage

import ./flow { Junction, Link, is_ranked }
import ./network { Network }
import ./terms { Address, Span }

// Whether water can get from one junction to another by following these links in order.
pub spec fn is_route(links: [Link], route: [Link], from: Int, to: Int) -> Bool {
  if route.is_empty() { return from == to }
  route[0].from == from
    and route[route.size - 1].to == to
    and (every link in route { links.has(link) })
    and every i in 1..route.size { route[i - 1].to == route[i].from }
}

// Unlike a List, this can be of any size, so a claim about every Route leaves none out.
pub spec data Route { links: List<Link> }

pub spec fn route_length(route: [Link]) -> Span { route.sum(link => link.length) }

// Unlike a Span, this can be of any size.
pub spec data Sum { value: Span }

// Whether water can get from one junction to another.
pub spec fn leads(links: [Link], from: Int, to: Int) -> Bool {
  opaque
  any route: Route { is_route(links, route.links, from, to) }
}

// Whether some route from one junction to another has just this length.
pub spec fn has_route(links: [Link], from: Int, to: Int, length: Span) -> Bool {
  opaque
  any route: Route {
    is_route(links, route.links, from, to) and route_length(route.links) == length
  }
}

// Whether water can travel just this far from one address to another, either down one reach, or
// off the end of its own, along a route and down the other's.
pub spec fn flows(network: Network, from: Address, to: Address, distance: Span) -> Bool {
  source = network.link_numbers.get(from.reach) else return false
  target = network.link_numbers.get(to.reach) else return false
  between = distance - from.offset - (network.links[target].length - to.offset)
  (from.reach == to.reach and from.offset >= to.offset and distance == from.offset - to.offset)
    or has_route(network.links, network.links[source].to, network.links[target].from, between)
}

// Whether `base` and the length of any route to `start` add up to a Distance.
pub spec fn leaves_room(links: [Link], start: Size, base: Span) -> Bool {
  every at: Size {
    every length: Sum {
      if has_route(links, at, start, length.value) {
        (base + length.value).units <= Int.max_value()
      }
    }
  }
}

// Whether this route takes water from a junction to a dead end, without using the link `outlet`.
pub spec fn misses(links: [Link], route: [Link], from: Int, outlet: Link) -> Bool {
  end = route.last()?.to else from
  is_route(links, route, from, end)
    and not route.has(outlet)
    and every link in links { link.from != end }
}

pub spec fn can_miss(links: [Link], from: Int, outlet: Link) -> Bool {
  opaque
  any route: Route { misses(links, route.links, from, outlet) }
}

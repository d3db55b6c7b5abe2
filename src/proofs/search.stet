// The lemmas behind the search's claims.
part of search

// Whether going up a link, whose downstream end is at `distance`, can't improve on what's known.
spec fn is_relaxed(
  link: Link,
  distance: Span,
  best: Map<Size, Distance>,
  within: Distance?,
) -> Bool {
  is_beyond(distance + link.length, within)
    or (best.get(link.from) is some(known) and known <= distance + link.length)
}

spec fn all_relaxed(
  links: [Link],
  best: Map<Size, Distance>,
  start: Size,
  base: Distance,
  within: Distance?,
) -> Bool {
  (is_beyond(base, within) or (best.get(start) is some(known) and known <= base))
    and every link in links {
      if best.get(link.to) is some(distance) { is_relaxed(link, distance, best, within) }
    }
}

proof fn relaxed_is_shortest(
  links: [Link],
  best: Map<Size, Distance>,
  start: Size,
  base: Distance,
  within: Distance?,
) {
  require all_relaxed(links, best, start, base, within)
  claim are_shortest(links, best, start, base, within)

  prove every at: Size {
    every route: Route {
      if is_route(links, route.links, at, start)
          and not is_beyond(base + route_length(route.links), within) {
        best.get(at) is some(known) and known <= base + route_length(route.links)
      }
    }
  } by {
    route_is_matched(links, best, start, base, within, at, route.links)
  }
}

proof fn route_is_matched(
  links: [Link],
  best: Map<Size, Distance>,
  start: Size,
  base: Distance,
  within: Distance?,
  at: Size,
  route: [Link],
) {
  require all_relaxed(links, best, start, base, within)
  claim if is_route(links, route, at, start) and not is_beyond(base + route_length(route), within) {
    best.get(at) is some(known) and known <= base + route_length(route)
  }

  if not route.is_empty() {
    route_is_matched(links, best, start, base, within, route[0].to, route[1..])
  }
}

// Whether nothing is queued twice, or as nearer than the best that's known of it.
spec fn is_queue(items: [Pending], best: Map<Size, Distance>) -> Bool {
  every item in items {
    items.count_of(item) == 1 and best.get(item.junction) is some(known) and known <= item.distance
  }
}

// Whether these junctions are no further than anything queued, and are only queued by longer ways.
spec fn are_final(expanded: [Size], items: [Pending], best: Map<Size, Distance>) -> Bool {
  every at in expanded {
    best.get(at) is some(known) and every item in items {
      known <= item.distance and (item.junction != at or known < item.distance)
    }
  }
}

proof fn inflows_are_real(network: Network, next: Pending, start: Size, base: Distance) {
  require has_route(network.links, next.junction, start, next.distance - base)
  claim every link in network.links {
    if link.to == next.junction {
      has_route(network.links, link.from, start, next.distance + link.length - base)
    }
  } by {
    if link.to == next.junction {
      drainage.has_longer_route(network.links, link, start, next.distance - base)
    }
  }
}

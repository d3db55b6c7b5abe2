// The lemmas behind the search's claims.
part of search

// Whether going up a link, whose downstream end is at `distance`, can't improve on what's known.
spec fn is_settled(
  link: Link,
  distance: Span,
  best: Map<Size, Distance>,
  within: Distance?,
) -> Bool {
  is_beyond(distance + link.length, within)
    or (best.get(link.from) is some(known) and known <= distance + link.length)
}

spec fn all_settled(
  links: [Link],
  best: Map<Size, Distance>,
  start: Size,
  base: Distance,
  within: Distance?,
) -> Bool {
  (is_beyond(base, within) or (best.get(start) is some(known) and known <= base))
    and every link in links {
      if best.get(link.to) is some(distance) { is_settled(link, distance, best, within) }
    }
}

proof fn settled_is_shortest(
  links: [Link],
  best: Map<Size, Distance>,
  start: Size,
  base: Distance,
  within: Distance?,
) {
  require all_settled(links, best, start, base, within)
  claim are_shortest(links, best, start, base, within)

  prove every at: Size {
    every route: Route {
      if is_route(links, route.links, at, start)
          and not is_beyond(base + route_length(route.links), within) {
        best.get(at) is some(known) and known <= base + route_length(route.links)
      }
    }
  } by {
    route_is_matched(links, best, start, base, within, at, route.links)
  }
}

proof fn route_is_matched(
  links: [Link],
  best: Map<Size, Distance>,
  start: Size,
  base: Distance,
  within: Distance?,
  at: Size,
  route: [Link],
) {
  require all_settled(links, best, start, base, within)
  claim if is_route(links, route, at, start) and not is_beyond(base + route_length(route), within) {
    best.get(at) is some(known) and known <= base + route_length(route)
  }

  if not route.is_empty() {
    route_is_matched(links, best, start, base, within, route[0].to, route[1..])
  }
}

pub proof fn has_this_route(links: [Link], route: Route, from: Int, to: Int) {
  require is_route(links, route.links, from, to)
  claim has_route(links, from, to, route_length(route.links))
}

pub proof fn has_longer_route(links: [Link], link: Link, to: Size, length: Span) {
  require links.has(link), has_route(links, link.to, to, length)
  claim has_route(links, link.from, to, link.length + length)

  prove every route: Route {
    if is_route(links, route.links, link.to, to) and route_length(route.links) == length {
      has_route(links, link.from, to, link.length + length)
    }
  } by {
    has_this_route(links, Route { links: [link] + route.links }, link.from, to)
  }
}

pub proof fn has_no_way_back(network: Network, link: Link) {
  require network.links.has(link)
  claim every length: Span { not has_route(network.links, link.to, link.from, length) }

  prove every route: Route { not is_route(network.links, route.links, link.to, link.from) } by {
    if is_route(network.links, route.links, link.to, link.from) and not route.links.is_empty() {
      flow.ranks_rise(network.junctions, network.links, route.links, link.to, link.from)
    }
  }
}

proof fn route_raises_rank(network: Network, from: Size, to: Size, length: Span) {
  require from < network.junctions.size, to < network.junctions.size
  claim if has_route(network.links, from, to, length) {
    network.junctions[from].rank <= network.junctions[to].rank
  }

  prove every route: Route {
    if is_route(network.links, route.links, from, to) {
      network.junctions[from].rank <= network.junctions[to].rank
    }
  } by {
    if not route.links.is_empty() {
      flow.ranks_rise(network.junctions, network.links, route.links, from, to)
    }
  }
}

// If water flows from one address to another, then it can't flow any distance back.
pub proof fn flows_one_way(network: Network, from: Address, to: Address, there: Span, back: Span) {
  claim if flows(network, from, to, there) {
    (from.reach != to.reach or from.offset >= to.offset)
      and (back <= 0 or not flows(network, to, from, back))
  }

  if network.link_numbers.get(from.reach) is some(m)
      and network.link_numbers.get(to.reach) is some(n) {
    source = network.links[m]
    target = network.links[n]
    route_raises_rank(
      network,
      source.to,
      target.from,
      there - from.offset - (target.length - to.offset),
    )
    route_raises_rank(
      network,
      target.to,
      source.from,
      back - to.offset - (source.length - from.offset),
    )
  }
}

// The total length of the links that start at this rank or further down.
spec fn length_below(junctions: [Junction], links: [Link], rank: Int) -> Span {
  claim 0 <= result <= links.sum(link => link.length)

  links.sum(link => if junctions.get(link.from) is some(top) and top.rank >= rank {
    link.length
  } else {
    0
  })
}

proof fn link_is_counted(junctions: [Junction], links: [Link], link: Link) {
  require is_ranked(junctions, links), links.has(link)
  claim link.length + length_below(junctions, links, junctions[link.to].rank)
    <= length_below(junctions, links, junctions[link.from].rank)
}

// Ranks rise along a route, so it uses no link twice.
proof fn route_is_counted(network: Network, from: Size, to: Size, length: Span) {
  require from < network.junctions.size, to < network.junctions.size
  claim if has_route(network.links, from, to, length) {
    0 <= length
      and length + length_below(network.junctions, network.links, network.junctions[to].rank)
        <= length_below(network.junctions, network.links, network.junctions[from].rank)
  }

  prove every route: Route {
    if is_route(network.links, route.links, from, to) {
      route_length(route.links)
          + length_below(network.junctions, network.links, network.junctions[to].rank)
        <= length_below(network.junctions, network.links, network.junctions[from].rank)
    }
  } by {
    links_are_counted(network.junctions, network.links, route.links, from, to)
  }
}

proof fn links_are_counted(
  junctions: [Junction],
  links: [Link],
  route: [Link],
  from: Size,
  to: Size,
) {
  require is_ranked(junctions, links),
    is_route(links, route, from, to),
    from < junctions.size,
    to < junctions.size
  claim route_length(route) + length_below(junctions, links, junctions[to].rank)
    <= length_below(junctions, links, junctions[from].rank)

  if not route.is_empty() {
    // The first link counts below `from`, and not below the rest of the route's start.
    link_is_counted(junctions, links, route[0])
    links_are_counted(junctions, links, route[1..], route[0].to, to)
  }
}

pub proof fn routes_fit(network: Network, link: Link) {
  require network.links.has(link)
  claim leaves_room(network.links, link.from, link.length)

  prove every at: Size {
    every length: Sum {
      if has_route(network.links, at, link.from, length.value) {
        (link.length + length.value).units <= Int.max_value()
      }
    }
  } by {
    route_is_counted(network, at, link.from, length.value)
  }
}

// Whether nothing is queued twice, or as nearer than the best that's known of it.
spec fn is_queue(items: [Pending], best: Map<Size, Distance>) -> Bool {
  every item in items {
    items.count_of(item) == 1 and best.get(item.junction) is some(known) and known <= item.distance
  }
}

// Whether these junctions are no further than anything queued, and are only queued by longer ways.
spec fn are_final(expanded: [Size], items: [Pending], best: Map<Size, Distance>) -> Bool {
  every at in expanded {
    best.get(at) is some(known) and every item in items {
      known <= item.distance and (item.junction != at or known < item.distance)
    }
  }
}

proof fn inflows_are_real(network: Network, next: Pending, start: Size, base: Distance) {
  require has_route(network.links, next.junction, start, next.distance - base)
  claim every link in network.links {
    if link.to == next.junction {
      has_route(network.links, link.from, start, next.distance + link.length - base)
    }
  } by {
    if link.to == next.junction {
      has_longer_route(network.links, link, start, next.distance - base)
    }
  }
}

// The lemmas behind the search's claims.
part of search

// Whether going up a link, whose downstream end is at `distance`, can't improve on what's known.
spec fn is_settled(
  link: Link,
  distance: Span,
  best: Map<Size, Distance>,
  within: Distance?,
) -> Bool {
  is_beyond(distance + link.length, within)
    or (best.get(link.from) is some(known) and known <= distance + link.length)
}

spec fn all_settled(
  links: [Link],
  best: Map<Size, Distance>,
  start: Size,
  base: Distance,
  within: Distance?,
) -> Bool {
  (is_beyond(base, within) or (best.get(start) is some(known) and known <= base))
    and every link in links {
      if best.get(link.to) is some(distance) { is_settled(link, distance, best, within) }
    }
}

proof fn settled_is_shortest(
  links: [Link],
  best: Map<Size, Distance>,
  start: Size,
  base: Distance,
  within: Distance?,
) {
  require all_settled(links, best, start, base, within)
  claim are_shortest(links, best, start, base, within)

  prove every at: Size {
    every route: Route {
      if is_route(links, route.links, at, start)
          and not is_beyond(base + route_length(route.links), within) {
        best.get(at) is some(known) and known <= base + route_length(route.links)
      }
    }
  } by {
    route_is_matched(links, best, start, base, within, at, route.links)
  }
}

proof fn route_is_matched(
  links: [Link],
  best: Map<Size, Distance>,
  start: Size,
  base: Distance,
  within: Distance?,
  at: Size,
  route: [Link],
) {
  require all_settled(links, best, start, base, within)
  claim if is_route(links, route, at, start) and not is_beyond(base + route_length(route), within) {
    best.get(at) is some(known) and known <= base + route_length(route)
  }

  if not route.is_empty() {
    route_is_matched(links, best, start, base, within, route[0].to, route[1..])
  }
}

proof fn has_this_route(links: [Link], route: Route, from: Int, to: Int) {
  require is_route(links, route.links, from, to)
  claim has_route(links, from, to, route_length(route.links))
}

proof fn has_longer_route(links: [Link], link: Link, to: Size, length: Span) {
  require links.has(link), has_route(links, link.to, to, length)
  claim has_route(links, link.from, to, link.length + length)

  prove every route: Route {
    if is_route(links, route.links, link.to, to) and route_length(route.links) == length {
      has_route(links, link.from, to, link.length + length)
    }
  } by {
    has_this_route(links, Route { links: [link] + route.links }, link.from, to)
  }
}

proof fn has_no_way_back(network: Network, link: Link) {
  require network.links.has(link)
  claim every length: Span { not has_route(network.links, link.to, link.from, length) }

  prove every route: Route { not is_route(network.links, route.links, link.to, link.from) } by {
    if is_route(network.links, route.links, link.to, link.from) and not route.links.is_empty() {
      flow.ranks_rise(network.junctions, network.links, route.links, link.to, link.from)
    }
  }
}

proof fn route_raises_rank(network: Network, from: Size, to: Size, length: Span) {
  require from < network.junctions.size, to < network.junctions.size
  claim if has_route(network.links, from, to, length) {
    network.junctions[from].rank <= network.junctions[to].rank
  }

  prove every route: Route {
    if is_route(network.links, route.links, from, to) {
      network.junctions[from].rank <= network.junctions[to].rank
    }
  } by {
    if not route.links.is_empty() {
      flow.ranks_rise(network.junctions, network.links, route.links, from, to)
    }
  }
}

// If water flows from one address to another, then it can't flow any distance back.
pub proof fn flows_one_way(network: Network, from: Address, to: Address, there: Span, back: Span) {
  claim if flows(network, from, to, there) {
    (from.reach != to.reach or from.offset >= to.offset)
      and (back <= 0 or not flows(network, to, from, back))
  }

  if network.link_numbers.get(from.reach) is some(m)
      and network.link_numbers.get(to.reach) is some(n) {
    source = network.links[m]
    target = network.links[n]
    route_raises_rank(
      network,
      source.to,
      target.from,
      there - from.offset - (target.length - to.offset),
    )
    route_raises_rank(
      network,
      target.to,
      source.from,
      back - to.offset - (source.length - from.offset),
    )
  }
}

// The lemmas about where water can go.
part of drainage

pub proof fn ranks_rise(junctions: [Junction], links: [Link], route: [Link], from: Int, to: Int) {
  require is_ranked(junctions, links), is_route(links, route, from, to), not route.is_empty()
  claim junctions[from].rank < junctions[to].rank

  if route.size > 1 { ranks_rise(junctions, links, route[1..], route[0].to, to) }
}

pub proof fn has_this_route(links: [Link], route: Route, from: Int, to: Int) {
  require is_route(links, route.links, from, to)
  claim has_route(links, from, to, route_length(route.links))
}

pub proof fn has_longer_route(links: [Link], link: Link, to: Size, length: Span) {
  require links.has(link), has_route(links, link.to, to, length)
  claim has_route(links, link.from, to, link.length + length)

  prove every route: Route {
    if is_route(links, route.links, link.to, to) and route_length(route.links) == length {
      has_route(links, link.from, to, link.length + length)
    }
  } by {
    has_this_route(links, Route { links: [link] + route.links }, link.from, to)
  }
}

pub proof fn has_no_way_back(network: Network, link: Link) {
  require network.links.has(link)
  claim every length: Span { not has_route(network.links, link.to, link.from, length) }

  prove every route: Route { not is_route(network.links, route.links, link.to, link.from) } by {
    if is_route(network.links, route.links, link.to, link.from) and not route.links.is_empty() {
      ranks_rise(network.junctions, network.links, route.links, link.to, link.from)
    }
  }
}

proof fn route_raises_rank(network: Network, from: Size, to: Size, length: Span) {
  require from < network.junctions.size, to < network.junctions.size
  claim if has_route(network.links, from, to, length) {
    network.junctions[from].rank <= network.junctions[to].rank
  }

  prove every route: Route {
    if is_route(network.links, route.links, from, to) {
      network.junctions[from].rank <= network.junctions[to].rank
    }
  } by {
    if not route.links.is_empty() {
      ranks_rise(network.junctions, network.links, route.links, from, to)
    }
  }
}

// If water flows from one address to another, then it can't flow any distance back.
pub proof fn flows_one_way(network: Network, from: Address, to: Address, there: Span, back: Span) {
  claim if flows(network, from, to, there) {
    (from.reach != to.reach or from.offset >= to.offset)
      and (back <= 0 or not flows(network, to, from, back))
  }

  if network.link_numbers.get(from.reach) is some(m)
      and network.link_numbers.get(to.reach) is some(n) {
    source = network.links[m]
    target = network.links[n]
    route_raises_rank(
      network,
      source.to,
      target.from,
      there - from.offset - (target.length - to.offset),
    )
    route_raises_rank(
      network,
      target.to,
      source.from,
      back - to.offset - (source.length - from.offset),
    )
  }
}

// Water never travels further than all the reaches put together, so each distance fits a Distance.
pub proof fn flows_within_total(network: Network, from: Address, to: Address, distance: Span) {
  claim if network.has_address(from)
      and network.has_address(to)
      and flows(network, from, to, distance) {
    0 <= distance <= network.links.sum(link => link.length) and distance.units <= Int.max_value()
  }

  if network.link_numbers.get(from.reach) is some(m)
      and network.link_numbers.get(to.reach) is some(n) {
    source = network.links[m]
    target = network.links[n]

    // The two reaches, and the route between them, are separate parts of the total.
    link_is_counted(network.junctions, network.links, source)
    link_is_counted(network.junctions, network.links, target)
    route_is_counted(
      network,
      source.to,
      target.from,
      distance - from.offset - (target.length - to.offset),
    )
  }
}

pub proof fn routes_fit(network: Network, link: Link) {
  require network.links.has(link)
  claim leaves_room(network.links, link.from, link.length)

  prove every at: Size {
    every length: Sum {
      if has_route(network.links, at, link.from, length.value) {
        (link.length + length.value).units <= Int.max_value()
      }
    }
  } by {
    route_is_counted(network, at, link.from, length.value)
  }
}

// The total length of the links that start at this rank or a higher one.
spec fn length_from_rank(junctions: [Junction], links: [Link], rank: Int) -> Span {
  claim 0 <= result <= links.sum(link => link.length)

  links.sum(link => if junctions.get(link.from) is some(top) and top.rank >= rank {
    link.length
  } else {
    0
  })
}

proof fn link_is_counted(junctions: [Junction], links: [Link], link: Link) {
  require is_ranked(junctions, links), links.has(link)
  claim link.length + length_from_rank(junctions, links, junctions[link.to].rank)
    <= length_from_rank(junctions, links, junctions[link.from].rank)
}

// Ranks rise along a route, so it uses no link twice.
proof fn route_is_counted(network: Network, from: Size, to: Size, length: Span) {
  require from < network.junctions.size, to < network.junctions.size
  claim if has_route(network.links, from, to, length) {
    0 <= length
      and length + length_from_rank(network.junctions, network.links, network.junctions[to].rank)
        <= length_from_rank(network.junctions, network.links, network.junctions[from].rank)
  }

  prove every route: Route {
    if is_route(network.links, route.links, from, to) {
      route_length(route.links)
          + length_from_rank(network.junctions, network.links, network.junctions[to].rank)
        <= length_from_rank(network.junctions, network.links, network.junctions[from].rank)
    }
  } by {
    links_are_counted(network.junctions, network.links, route.links, from, to)
  }
}

proof fn links_are_counted(
  junctions: [Junction],
  links: [Link],
  route: [Link],
  from: Size,
  to: Size,
) {
  require is_ranked(junctions, links),
    is_route(links, route, from, to),
    from < junctions.size,
    to < junctions.size
  claim route_length(route) + length_from_rank(junctions, links, junctions[to].rank)
    <= length_from_rank(junctions, links, junctions[from].rank)

  if not route.is_empty() {
    // The first link counts from the rank of `from`, and not from that of the rest of the route.
    link_is_counted(junctions, links, route[0])
    links_are_counted(junctions, links, route[1..], route[0].to, to)
  }
}

pub proof fn route_leads(links: [Link], route: Route, from: Int, to: Int) {
  require is_route(links, route.links, from, to)
  claim leads(links, from, to)
}

pub proof fn measured_route_leads(links: [Link], from: Int, to: Int, length: Span) {
  claim if has_route(links, from, to, length) { leads(links, from, to) }
}

pub proof fn leads_to_itself(links: [Link], at: Int) {
  claim leads(links, at, at)

  route_leads(links, Route { links: [] }, at, at)
}

pub proof fn leads_on(links: [Link], from: Int, link: Link) {
  require links.has(link)
  claim if leads(links, from, link.from) { leads(links, from, link.to) }

  prove every route: Route {
    if is_route(links, route.links, from, link.from) { leads(links, from, link.to) }
  } by {
    route_leads(links, Route { links: route.links + [link] }, from, link.to)
  }
}

pub proof fn leads_through(links: [Link], from: Int, middle: Int, to: Int) {
  claim if leads(links, from, middle) and leads(links, middle, to) { leads(links, from, to) }

  prove every first: Route {
    every second: Route {
      if is_route(links, first.links, from, middle) and is_route(links, second.links, middle, to) {
        leads(links, from, to)
      }
    }
  } by {
    route_leads(links, Route { links: first.links + second.links }, from, to)
  }
}

pub proof fn leads_back(links: [Link], link: Link, to: Int) {
  require links.has(link)
  claim if leads(links, link.to, to) { leads(links, link.from, to) }

  leads_to_itself(links, link.from)
  leads_on(links, link.from, link)
  leads_through(links, link.from, link.to, to)
}

pub proof fn leading_raises_rank(network: Network, from: Size, to: Size) {
  require from < network.junctions.size, to < network.junctions.size
  claim if leads(network.links, from, to) {
    network.junctions[from].rank <= network.junctions[to].rank
  }

  prove every route: Route {
    if is_route(network.links, route.links, from, to) and not route.links.is_empty() {
      network.junctions[from].rank <= network.junctions[to].rank
    }
  } by {
    ranks_rise(network.junctions, network.links, route.links, from, to)
  }
}

proof fn route_misses(links: [Link], route: Route, from: Int, outlet: Link) {
  require misses(links, route.links, from, outlet)
  claim can_miss(links, from, outlet)
}

pub proof fn misses_from_above(links: [Link], link: Link, outlet: Link) {
  require links.has(link)
  claim if link != outlet and can_miss(links, link.to, outlet) {
    can_miss(links, link.from, outlet)
  }

  prove every route: Route {
    if link != outlet and misses(links, route.links, link.to, outlet) {
      can_miss(links, link.from, outlet)
    }
  } by {
    route_misses(links, Route { links: [link] + route.links }, link.from, outlet)
  }
}

// Water that misses the outlet does so by one of the junction's links, if it has any.
pub proof fn misses_by_a_link(links: [Link], at: Int, outlet: Link) {
  require any link in links { link.from == at }
  claim if can_miss(links, at, outlet) {
    any link in links {
      link.from == at and link != outlet and can_miss(links, link.to, outlet)
    }
  }

  prove every route: Route {
    if misses(links, route.links, at, outlet) {
      any link in links {
        link.from == at and link != outlet and can_miss(links, link.to, outlet)
      }
    }
  } by {
    route_misses(links, Route { links: route.links[1..] }, route.links[0].to, outlet)
  }
}

// Water that can't get to the outlet ends somewhere else, since there's no circle.
pub proof fn strays(network: Network, at: Size, outlet: Link) {
  require at < network.junctions.size
  claim leads(network.links, at, outlet.from) or can_miss(network.links, at, outlet)
  decreases Int.max_value() - network.junctions[at].rank

  leads_to_itself(network.links, at)
  if network.links.first_where(link => link.from == at) is some(link) {
    strays(network, link.to, outlet)
    leads_back(network.links, link, outlet.from)
    misses_from_above(network.links, link, outlet)
  } else {
    route_misses(network.links, Route { links: [] }, at, outlet)
  }
}

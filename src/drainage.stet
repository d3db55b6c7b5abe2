// Terms for claims about where water can go, however far that is, and the lemmas about them.
import ./flow { Link, is_route }
import ./network { Network }
import ./search { Route, has_route }
import ./terms { Span }

// Whether water can get from one junction to another.
pub spec fn leads(links: [Link], from: Int, to: Int) -> Bool {
  opaque
  any route: Route { is_route(links, route.links, from, to) }
}

// Whether this route takes water from a junction to a dead end, without using the link `outlet`.
pub spec fn misses(links: [Link], route: [Link], from: Int, outlet: Link) -> Bool {
  end = route.last()?.to else from
  is_route(links, route, from, end)
    and not route.has(outlet)
    and every link in links { link.from != end }
}

pub spec fn can_miss(links: [Link], from: Int, outlet: Link) -> Bool {
  opaque
  any route: Route { misses(links, route.links, from, outlet) }
}

pub proof fn route_leads(links: [Link], route: Route, from: Int, to: Int) {
  require is_route(links, route.links, from, to)
  claim leads(links, from, to)
}

pub proof fn measured_route_leads(links: [Link], from: Int, to: Int, length: Span) {
  claim if has_route(links, from, to, length) { leads(links, from, to) }
}

pub proof fn leads_to_itself(links: [Link], at: Int) {
  claim leads(links, at, at)

  route_leads(links, Route { links: [] }, at, at)
}

pub proof fn leads_on(links: [Link], from: Int, link: Link) {
  require links.has(link)
  claim if leads(links, from, link.from) { leads(links, from, link.to) }

  prove every route: Route {
    if is_route(links, route.links, from, link.from) { leads(links, from, link.to) }
  } by {
    route_leads(links, Route { links: route.links + [link] }, from, link.to)
  }
}

pub proof fn leads_through(links: [Link], from: Int, middle: Int, to: Int) {
  claim if leads(links, from, middle) and leads(links, middle, to) { leads(links, from, to) }

  prove every first: Route {
    every second: Route {
      if is_route(links, first.links, from, middle) and is_route(links, second.links, middle, to) {
        leads(links, from, to)
      }
    }
  } by {
    route_leads(links, Route { links: first.links + second.links }, from, to)
  }
}

pub proof fn leads_back(links: [Link], link: Link, to: Int) {
  require links.has(link)
  claim if leads(links, link.to, to) { leads(links, link.from, to) }

  leads_to_itself(links, link.from)
  leads_on(links, link.from, link)
  leads_through(links, link.from, link.to, to)
}

pub proof fn leading_raises_rank(network: Network, from: Size, to: Size) {
  require from < network.junctions.size, to < network.junctions.size
  claim if leads(network.links, from, to) {
    network.junctions[from].rank <= network.junctions[to].rank
  }

  prove every route: Route {
    if is_route(network.links, route.links, from, to) and not route.links.is_empty() {
      network.junctions[from].rank <= network.junctions[to].rank
    }
  } by {
    flow.ranks_rise(network.junctions, network.links, route.links, from, to)
  }
}

proof fn route_misses(links: [Link], route: Route, from: Int, outlet: Link) {
  require misses(links, route.links, from, outlet)
  claim can_miss(links, from, outlet)
}

pub proof fn misses_from_above(links: [Link], link: Link, outlet: Link) {
  require links.has(link)
  claim if link != outlet and can_miss(links, link.to, outlet) {
    can_miss(links, link.from, outlet)
  }

  prove every route: Route {
    if link != outlet and misses(links, route.links, link.to, outlet) {
      can_miss(links, link.from, outlet)
    }
  } by {
    route_misses(links, Route { links: [link] + route.links }, link.from, outlet)
  }
}

// Water that misses the outlet does so by one of the junction's links, if it has any.
pub proof fn misses_by_a_link(links: [Link], at: Int, outlet: Link) {
  require any link in links { link.from == at }
  claim if can_miss(links, at, outlet) {
    any link in links {
      link.from == at and link != outlet and can_miss(links, link.to, outlet)
    }
  }

  prove every route: Route {
    if misses(links, route.links, at, outlet) {
      any link in links {
        link.from == at and link != outlet and can_miss(links, link.to, outlet)
      }
    }
  } by {
    route_misses(links, Route { links: route.links[1..] }, route.links[0].to, outlet)
  }
}

// Water that can't get to the outlet ends somewhere else, since there's no circle.
pub proof fn strays(network: Network, at: Size, outlet: Link) {
  require at < network.junctions.size
  claim leads(network.links, at, outlet.from) or can_miss(network.links, at, outlet)
  decreases Int.max_value() - network.junctions[at].rank

  leads_to_itself(network.links, at)
  if network.links.first_where(link => link.from == at) is some(link) {
    strays(network, link.to, outlet)
    leads_back(network.links, link, outlet.from)
    misses_from_above(network.links, link, outlet)
  } else {
    route_misses(network.links, Route { links: [] }, at, outlet)
  }
}

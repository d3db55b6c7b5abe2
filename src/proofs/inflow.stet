// What holds between the steps of a choice, and the lemmas behind its claims.
part of inflow

spec fn Choice.will_open(self, at: Size) -> Bool { @open.has(at) or @to_open.has(at) }
spec fn Choice.will_shade(self, at: Size) -> Bool { @shaded.has(at) or @to_shade.has(at) }

spec fn Choice.is_further_on(self, earlier: Choice) -> Bool {
  @open.size + @shaded.size > earlier.open.size + earlier.shaded.size
    or (@open.size + @shaded.size == earlier.open.size + earlier.shaded.size
      and @to_open.size + @to_shade.size < earlier.to_open.size + earlier.to_shade.size)
}

pub spec fn Choice.is_sound(
  self,
  network: Network,
  placements: [Placements],
  survey: Survey,
) -> Bool {
  @is_sound_mid_step(network, placements, survey)
    and every n in 0..network.links.size { @has_followed(network, placements, survey, n) }
}

// What still holds while `open_next` goes up a junction's links, and has some left to follow.
spec fn Choice.is_sound_mid_step(
  self,
  network: Network,
  placements: [Placements],
  survey: Survey,
) -> Bool {
  placements.size == network.links.size
    and network.links.get(survey.scope.outlet) is some(outlet)
    and @will_open(outlet.from)
    and (every at in @open { at < network.junctions.size })
    and (every at in @to_open { at < network.junctions.size })
    and (every at in @to_shade { survey.done.has(at) })
    and (every at in @shaded {
      survey.done.get(at) is some(place) and @will_open(at) and every way in place.ways {
        way < network.links.size and @will_shade(network.links[way].to)
      }
    })
    and @exposed.all_distinct(item => item.link)
    and every item in @exposed {
      item.link < network.links.size
        and @open.has(network.links[item.link].to)
        and @will_shade(network.links[item.link].to)
        and survey.done.get(network.links[item.link].to) is some(place)
        and first_from(placements[item.link], 0) == item.spot
        and item.distance == place.distance + item.spot.offset
        and not is_beyond(item.distance, survey.scope.within)
        and item.share == place.share
    }
}

// Whether all the shade comes from exposed gauges, as it does until a caller adds some.
spec fn Choice.is_shade_real(self, network: Network) -> Bool {
  (every at in @to_shade { @is_below_exposed(network, at) })
    and every at in @shaded { @is_below_exposed(network, at) }
}

pub spec fn Choice.keeps_shade_real(self, network: Network, earlier: Choice) -> Bool {
  @is_shade_real(network) or not earlier.is_shade_real(network)
}

spec fn Choice.is_below_exposed(self, network: Network, at: Size) -> Bool {
  any item in @exposed {
    item.link < network.links.size and leads(network.links, network.links[item.link].to, at)
  }
}

// Whether a link to an open junction has had its gauge exposed, or has none and is open at its top.
spec fn Choice.has_followed(
  self,
  network: Network,
  placements: [Placements],
  survey: Survey,
  n: Int,
) -> Bool {
  link = network.links.get(n) else return true
  if not @open.has(link.to) or survey.leaves_out(link.to) or n >= placements.size { return true }
  spot = first_from(placements[n], 0) else return @will_open(link.from)
  place = survey.done.get(link.to) else return false
  if is_beyond(place.distance + spot.offset, survey.scope.within) {
    @will_open(link.from)
  } else {
    any item in @exposed { item.link == n }
  }
}

pub proof fn survives_extension(
  network: Network,
  placements: [Placements],
  choice: Choice,
  earlier: Survey,
  later: Survey,
) {
  require choice.is_sound(network, placements, earlier),
    later.extends(earlier),
    later.is_sound(network)
  require if earlier.is_complete() { identical(later, earlier) }
  claim choice.is_sound(network, placements, later)
}

// Whether the choice is over, and `chosen` has the exposed gauges that weren't set aside.
spec fn Choice.ends_with(
  self,
  network: Network,
  placements: [Placements],
  survey: Survey,
  chosen: [Exposed],
) -> Bool {
  survey.has_right_places(network)
    and @is_sound(network, placements, survey)
    and @is_shade_real(network)
    and @to_open.is_empty()
    and @to_shade.is_empty()
    and chosen.all_distinct(item => item.link)
    and (every item in chosen {
      @exposed.has(item) and not @shaded.has(network.links[item.link].from)
    })
    and every item in @exposed {
      chosen.has(item) or @shaded.has(network.links[item.link].from)
    }
}

proof fn listed_are_right(
  network: Network,
  placements: [Placements],
  survey: Survey,
  choice: Choice,
  chosen: [Exposed],
) {
  require survey.is_sound(network), choice.ends_with(network, placements, survey, chosen)
  claim every item in chosen { is_right(network, placements, survey.scope, item) }

  prove every item in chosen {
    every distance: Span {
      if survey.scope.has_way(network, network.links[item.link].to, distance) {
        item.distance <= distance + item.spot.offset
      }
    }
  } by {
    misses_no_way(network, survey, network.links[item.link].to, distance)
  }
}

// Shade goes all the way down a route, if that's on the way to the point.
proof fn shades_route(
  network: Network,
  placements: [Placements],
  survey: Survey,
  choice: Choice,
  route: [Link],
  from: Size,
  to: Size,
) {
  require survey.has_right_places(network),
    choice.is_sound(network, placements, survey),
    choice.to_shade.is_empty()
  require is_route(network.links, route, from, to), choice.shaded.has(from)
  require leads(network.links, to, survey.scope.top(network))
  claim choice.shaded.has(to)

  if route.last() is some(link) {
    drainage.leads_back(network.links, link, survey.scope.top(network))
    shades_route(network, placements, survey, choice, route[..route.size - 1], from, link.from)
  }
}

proof fn listed_are_apart(
  network: Network,
  placements: [Placements],
  survey: Survey,
  choice: Choice,
  chosen: [Exposed],
) {
  require choice.ends_with(network, placements, survey, chosen)
  claim are_apart(network, chosen)

  top = survey.scope.top(network)
  prove every item in chosen { leads(network.links, network.links[item.link].from, top) } by {
    link = network.links[item.link]
    drainage.leads_back(network.links, link, top)
  }

  prove every upper in chosen {
    every lower in chosen {
      every route: Route {
        not is_route(
          network.links,
          route.links,
          network.links[upper.link].to,
          network.links[lower.link].from,
        )
      }
    }
  } by {
    from = network.links[upper.link].to
    to = network.links[lower.link].from
    if is_route(network.links, route.links, from, to) {
      shades_route(network, placements, survey, choice, route.links, from, to)
    }
  }
}

// An exposed gauge is only set aside for one that's further up, so the last of them is listed.
proof fn shade_is_listed(
  network: Network,
  placements: [Placements],
  survey: Survey,
  choice: Choice,
  chosen: [Exposed],
  at: Size,
) {
  require choice.ends_with(network, placements, survey, chosen), choice.shaded.has(at)
  claim any item in chosen { leads(network.links, network.links[item.link].to, at) }
  decreases network.junctions[at].rank - Int.min_value()

  if choice.exposed.first_where(item => leads(network.links, network.links[item.link].to, at))
        is some(item)
      and not chosen.has(item) {
    link = network.links[item.link]
    drainage.leading_raises_rank(network, link.to, at)
    shade_is_listed(network, placements, survey, choice, chosen, link.from)
    drainage.leads_back(network.links, link, at)
    if chosen.first_where(other => leads(network.links, network.links[other.link].to, link.from))
        is some(listed) {
      drainage.leads_through(network.links, network.links[listed.link].to, link.from, at)
    }
  }
}

// A junction is open if it has a route to the point that crosses no listed gauge.
proof fn opens_route(
  network: Network,
  placements: [Placements],
  survey: Survey,
  choice: Choice,
  chosen: [Exposed],
  route: [Link],
  at: Size,
) {
  require choice.ends_with(network, placements, survey, chosen)
  require is_route(network.links, route, at, survey.scope.top(network))
  require survey.done.has(at) or not survey.is_complete()
  claim choice.open.has(at) or crosses(network, route, chosen)

  if route.first() is some(link) {
    drainage.route_leads(
      network.links,
      Route { links: route[1..] },
      link.to,
      survey.scope.top(network),
    )
    opens_route(network, placements, survey, choice, chosen, route[1..], link.to)
    if network.links.find(link) is some(n) {
      prove choice.has_followed(network, placements, survey, n)
    }
  }
}

proof fn link_is_accounted_for(
  network: Network,
  placements: [Placements],
  survey: Survey,
  choice: Choice,
  chosen: [Exposed],
  n: Size,
  spot: Spot,
  distance: Span,
) {
  require survey.is_sound(network), choice.ends_with(network, placements, survey, chosen)
  require n < network.links.size, first_from(placements[n], 0) == spot
  require survey.scope.has_way(network, network.links[n].to, distance),
    not is_beyond(distance + spot.offset, survey.scope.within)
  claim accounts_for(network, survey.scope, chosen, n)

  link = network.links[n]
  misses_no_way(network, survey, link.to, distance)

  // If the link is open at its foot, its gauge was exposed, and so is listed or set aside.
  prove choice.has_followed(network, placements, survey, n)
  if choice.shaded.has(link.from) {
    shade_is_listed(network, placements, survey, choice, chosen, link.from)
  } else if not choice.open.has(link.to) {
    prove every route: Route {
      if is_route(network.links, route.links, link.to, survey.scope.top(network)) {
        crosses(network, route.links, chosen)
      }
    } by {
      opens_route(network, placements, survey, choice, chosen, route.links, link.to)
    }
  }
}

proof fn listed_drop_none(
  network: Network,
  placements: [Placements],
  survey: Survey,
  choice: Choice,
  chosen: [Exposed],
) {
  require survey.is_sound(network), choice.ends_with(network, placements, survey, chosen)
  claim drops_none(network, placements, survey.scope, chosen)

  prove every n, link in network.links {
    every distance: Span {
      if first_from(placements[n], 0) is some(spot)
          and survey.scope.has_way(network, link.to, distance)
          and not is_beyond(distance + spot.offset, survey.scope.within) {
        accounts_for(network, survey.scope, chosen, n)
      }
    }
  } by {
    if first_from(placements[n], 0) is some(lowest) {
      link_is_accounted_for(network, placements, survey, choice, chosen, n, lowest, distance)
    }
  }
}

// What holds between the steps of a survey, and the lemmas behind its claims.
part of survey

// Whether all that the survey has recorded is right, though it may have links left to follow.
spec fn Survey.is_sound_mid_step(self, network: Network) -> Bool {
  @scope.is_in(network)
    and (every at, place in @done {
      at < network.junctions.size
        and not @waiting.has(at)
        and @scope.has_way(network, at, place.distance)
        and @scope.is_share_of(network, at, place.share)
        and @are_ways(network, at, place.ways)
    })
    and (every link in network.links {
      if @done.has(link.from) and leads(network.links, link.to, @scope.top(network)) {
        @done.has(link.to)
      }
    })
    and (every at, known in @waiting {
      at < network.junctions.size
        and @scope.has_way(network, at, known.distance)
        and @are_ways(network, at, known.ways)
        and known.ways.all_distinct(n => n)
        and (is_beyond(known.distance, @scope.within) or @near.has(at))
        and @by_rank.items().has(Ranked { junction: at, rank: network.junctions[at].rank })
    })
    and (every at in @near { @waiting.has(at) })
    and (every at in @from_near { at < network.junctions.size })
    and (every at, spent in @descended {
      at < network.junctions.size and every i, n in network.junctions[at].outflows {
        if i < spent.outflows and leads(network.links, network.links[n].to, @scope.top(network)) {
          @done.has(network.links[n].to)
        }
      }
    })
    and is_heap(@by_rank.items(), has_higher_rank)
    and every item in @by_rank.items() {
      item.junction < network.junctions.size and item.rank == network.junctions[item.junction].rank
    }
}

spec fn Survey.has_climbed_from(self, earlier: Survey) -> Bool {
  @done.size > earlier.done.size
    or (@done.size == earlier.done.size
      and (@by_rank.size < earlier.by_rank.size
        or (@by_rank.size == earlier.by_rank.size and @climbed > earlier.climbed)))
}

// Whether these links all go from a junction to others that are done.
spec fn Survey.are_ways(self, network: Network, at: Size, ways: [Size]) -> Bool {
  every n in ways {
    n < network.links.size and network.links[n].from == at and @done.has(network.links[n].to)
  }
}

spec fn Survey.has_started(self, network: Network) -> Bool {
  network.links.get(@scope.outlet) is some(outlet)
    and ((@done.get(outlet.from) is some(place) and place.distance <= @scope.base)
      or (@waiting.get(outlet.from) is some(known) and known.distance <= @scope.base))
}

// Whether the top of link number `n` has been told of it, if its downstream end is done.
spec fn Survey.has_followed(self, n: Int, link: Link) -> Bool {
  below = @done.get(link.to) else return true
  if @done.get(link.from) is some(place) {
    return place.distance <= below.distance + link.length and place.ways.any(way => way == n)
  }

  @waiting.get(link.from) is some(known)
    and known.distance <= below.distance + link.length
    and known.ways.any(way => way == n)
}

spec fn Survey.lists_way(self, n: Int) -> Bool {
  any _, known in @waiting { known.ways.any(way => way == n) }
}

// Whether all the junctions between this one and the point are done.
spec fn Survey.is_clear_below(self, network: Network, at: Size) -> Bool {
  every link in network.links {
    if link.from == at and leads(network.links, link.to, @scope.top(network)) { @done.has(link.to) }
  }
}

// Whether the survey has got to a junction within this distance, or is waiting on the way there.
spec fn Survey.has_met(self, network: Network, at: Size, distance: Span) -> Bool {
  if @done.get(at) is some(place) { return place.distance <= distance }
  any other, known in @waiting {
    known.distance <= distance
      and at < network.junctions.size
      and other < network.junctions.size
      and network.junctions[other].rank >= network.junctions[at].rank
  }
}

proof fn route_is_met(network: Network, survey: Survey, at: Size, route: [Link]) {
  require survey.is_sound(network), is_route(network.links, route, at, survey.scope.top(network))
  claim survey.has_met(network, at, survey.scope.base + route_length(route))

  if not route.is_empty() {
    route_is_met(network, survey, route[0].to, route[1..])
    drainage.route_leads(
      network.links,
      Route { links: route[1..] },
      route[0].to,
      survey.scope.top(network),
    )
  }
}

// A junction that leads to the point is done, or has no higher a rank than one that's waiting.
proof fn is_ranked_among_waiting(network: Network, survey: Survey, at: Size) {
  require survey.is_sound(network), at < network.junctions.size, not survey.done.has(at)
  claim if leads(network.links, at, survey.scope.top(network)) {
    any other, _ in survey.waiting { network.junctions[other].rank >= network.junctions[at].rank }
  }

  prove every route: Route {
    if is_route(network.links, route.links, at, survey.scope.top(network)) {
      any other, _ in survey.waiting { network.junctions[other].rank >= network.junctions[at].rank }
    }
  } by {
    route_is_met(network, survey, at, route.links)
  }
}

// If all is done below a junction that leads to the point, then the survey has come to it.
proof fn is_waiting_if_clear(network: Network, survey: Survey, at: Size) {
  require survey.is_sound(network), not survey.done.has(at), not survey.waiting.has(at)
  claim if survey.is_clear_below(network, at) {
    not leads(network.links, at, survey.scope.top(network))
  }

  prove every route: Route {
    if is_route(network.links, route.links, at, survey.scope.top(network)) {
      not survey.is_clear_below(network, at)
    }
  } by {
    if route.links.first() is some(link) {
      drainage.route_leads(
        network.links,
        Route { links: route.links[1..] },
        link.to,
        survey.scope.top(network),
      )
    }
  }
}

// Ranks rise downstream, so nothing is left below the waiting junction of the highest rank.
proof fn highest_ranked_is_clear(network: Network, survey: Survey, at: Size) {
  require survey.is_sound(network), survey.waiting.has(at)
  require every other, _ in survey.waiting {
    network.junctions[other].rank <= network.junctions[at].rank
  }

  claim survey.is_clear_below(network, at)

  prove every link in network.links {
    every route: Route {
      if link.from == at
          and is_route(network.links, route.links, link.to, survey.scope.top(network)) {
        survey.done.has(link.to)
      }
    }
  } by {
    route_is_met(network, survey, link.to, route.links)
  }
}

proof fn share_follows_outflows(network: Network, survey: Survey, at: Size) {
  require survey.is_sound(network), survey.waiting.has(at), survey.is_clear_below(network, at)
  claim can_miss(network.links, at, network.links[survey.scope.outlet])
    == any n in network.junctions[at].outflows {
      n != survey.scope.outlet and survey.done.get(network.links[n].to)?.share is not some(:all)
    }

  outlet = network.links[survey.scope.outlet]
  drainage.misses_by_a_link(network.links, at, outlet)
  prove every n in network.junctions[at].outflows {
    if n != survey.scope.outlet and survey.done.get(network.links[n].to)?.share is not some(:all) {
      can_miss(network.links, at, outlet)
    }
  } by {
    drainage.strays(network, network.links[n].to, outlet)
    drainage.misses_from_above(network.links, network.links[n], outlet)
  }
}

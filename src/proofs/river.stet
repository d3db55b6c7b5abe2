// The lemmas that turn what's proved of links into the rules for inflow gauges.
part of river

spec fn Index.is_on(self, query: Query, link: Size) -> Bool {
  @network.link_numbers.get(query.point.reach) == link
    and query.point.offset <= @network.links[link].length
}

spec fn lowest_offset(query: Query) -> Span {
  if query.skips_point { query.point.offset + 0.000001 } else { query.point.offset }
}

spec fn has_no_inflow_twice(found: [Inflow]) -> Bool {
  every j in 0..found.size {
    every i in 0..j { found[i].gauge.name != found[j].gauge.name }
  }
}

// Whether this is the lowest working gauge on a link from the offset `low` up, and the first by
// name there.
spec fn Index.is_lowest(self, link: Size, low: Span, lowest: Spot?) -> Bool {
  reach = @network.links.get(link)?.name else return false
  spot = lowest else return every gauge in @gauges {
    gauge.address.reach != reach or gauge.address.offset < low or @offline.has(gauge.name)
  }

  @gauges.get(spot.gauge) is some(first)
    and not @offline.has(first.name)
    and first.address.reach == reach
    and first.address.offset == spot.offset
    and low <= spot.offset <= @network.links[link].length
    and every gauge in @gauges {
      if gauge.address.reach == reach
          and gauge.address.offset >= low
          and not @offline.has(gauge.name) {
        spot.offset < gauge.address.offset
          or (spot.offset == gauge.address.offset and first.name <= gauge.name)
      }
    }
}

proof fn placements_fit(index: Index) {
  claim fit(index.network, index.placements), fit(index.network, index.working())
  claim every link, placed in index.working() { index.is_lowest(link, 0, first_from(placed, 0)) }
}

proof fn working_are_among_all(index: Index) { claim are_among(index.working(), index.placements) }

// Water can't leave a reach and come back to it, and no route has a negative length.
proof fn flows_directly_or_from_above(
  network: Network,
  from: Address,
  to: Address,
  distance: Span,
) {
  claim if flows(network, from, to, distance) {
    if from.reach == to.reach {
      from.offset >= to.offset and distance == from.offset - to.offset
    } else {
      network.link_numbers.get(to.reach) is some(n)
        and distance >= from.offset + network.links[n].length - to.offset
    }
  }

  if network.link_numbers.get(to.reach) is some(n) {
    drainage.has_no_way_back(network, network.links[n])
  }
}

proof fn nearest_is_too_far(index: Index, query: Query, link: Size, spot: Spot) {
  require index.is_on(query, link), index.is_lowest(link, lowest_offset(query), spot)
  require is_beyond(spot.offset - query.point.offset, query.within)
  claim index.answers([], query)
}

proof fn nearest_answers(index: Index, query: Query, link: Size, spot: Spot, alone: Inflow) {
  require index.is_on(query, link), index.is_lowest(link, lowest_offset(query), spot)
  require alone.gauge == index.gauges[spot.gauge], alone.share is :all
  require alone.distance == spot.offset - query.point.offset,
    not is_beyond(alone.distance, query.within)
  claim index.answers([alone], query)
}

// Whether a query's own link has no gauge that counts, and the rest of it is this scope.
spec fn Index.goes_above(self, query: Query, scope: Scope) -> Bool {
  @is_on(query, scope.outlet)
    and @is_lowest(scope.outlet, lowest_offset(query), none)
    and scope.base == @network.links[scope.outlet].length - query.point.offset
    and scope.within == query.within
}

spec fn Index.stands_for(self, item: Inflow, exposed: Exposed) -> Bool {
  @gauges.get(exposed.spot.gauge) == item.gauge
    and item.distance == exposed.distance
    and item.share == exposed.share
}

// Whether an inflow gauge is the lowest working one on link number `link`.
spec fn Index.is_foot_of(self, item: Inflow, link: Size) -> Bool {
  @network.link_numbers.get(item.gauge.address.reach) == link and every gauge in @gauges {
    if gauge.address.reach == item.gauge.address.reach and not @offline.has(gauge.name) {
      item.gauge.address.offset <= gauge.address.offset
    }
  }
}

proof fn chosen_is_kept(index: Index, query: Query, scope: Scope, exposed: Exposed, item: Inflow) {
  require index.goes_above(query, scope), index.stands_for(item, exposed)
  require inflow.is_right(index.network, index.working(), scope, exposed)
  claim index.is_kept(item, query),
    index.has_its_share(item, query.point),
    index.is_foot_of(item, exposed.link)

  prove index.is_lowest(exposed.link, 0, exposed.spot)

  // It's on another link than the point, so its water has to come by a route.
  drainage.has_no_way_back(index.network, index.network.links[scope.outlet])
}

// Water flows between the addresses on two links exactly if one link feeds the other.
proof fn drains_if_it_feeds(index: Index, from: Address, to: Address, upper: Size, lower: Size) {
  require index.network.link_numbers.get(from.reach) == upper,
    index.network.link_numbers.get(to.reach) == lower
  claim if inflow.feeds(index.network, upper, lower) { index.drains_to(from, to) }
  claim if upper != lower and index.drains_to(from, to) {
    inflow.feeds(index.network, upper, lower)
  }

  links = index.network.links
  ends = from.offset + (links[lower].length - to.offset)
  prove every route: Route {
    if is_route(links, route.links, links[upper].to, links[lower].from) {
      index.drains_to(from, to)
    }
  } by {
    drainage.has_this_route(links, route, links[upper].to, links[lower].from)
    distance = Sum { value: drainage.route_length(route.links) + ends }
    prove flows(index.network, from, to, distance.value)
  }

  prove every distance: Sum {
    if upper != lower and flows(index.network, from, to, distance.value) {
      inflow.feeds(index.network, upper, lower)
    }
  } by {
    drainage.measured_route_leads(links, links[upper].to, links[lower].from, distance.value - ends)
  }
}

proof fn gauge_is_accounted_for(
  index: Index,
  query: Query,
  scope: Scope,
  chosen: [Exposed],
  found: [Inflow],
  gauge: Gauge,
  distance: Distance,
) {
  require index.goes_above(query, scope),
    inflow.drops_none(index.network, index.working(), scope, chosen)
  require every exposed in chosen {
    any item in found { index.is_foot_of(item, exposed.link) }
  }

  require index.gauges.has(gauge), index.counts(gauge, query, distance)
  claim index.is_accounted_for(gauge.address, query.point, found)

  flows_directly_or_from_above(index.network, gauge.address, query.point, distance)
  prove gauge.address.reach != query.point.reach
  link = index.network.link_numbers[gauge.address.reach]
  placements_fit(index)
  prove first_from(index.working()[link], 0) is some(spot) and spot.offset <= gauge.address.offset
  prove scope.has_way(index.network, index.network.links[link].to, distance - gauge.address.offset)
  prove inflow.accounts_for(index.network, scope, chosen, link)
  prove every item in found {
    every exposed in chosen {
      if index.is_foot_of(item, exposed.link) and inflow.feeds(index.network, exposed.link, link) {
        index.drains_to(item.gauge.address, gauge.address)
      }
    }
  } by {
    drains_if_it_feeds(index, item.gauge.address, gauge.address, exposed.link, link)
  }
}

proof fn chosen_answer(
  index: Index,
  query: Query,
  scope: Scope,
  chosen: [Exposed],
  found: [Inflow],
) {
  require index.goes_above(query, scope), inflow.are_apart(index.network, chosen)
  require every exposed in chosen {
    inflow.is_right(index.network, index.working(), scope, exposed)
  }

  require inflow.drops_none(index.network, index.working(), scope, chosen)
  require every exposed in chosen {
    any item in found { index.stands_for(item, exposed) }
  }

  require every item in found {
    any exposed in chosen { index.stands_for(item, exposed) }
  }

  claim index.answers(found, query)

  prove every item in found {
    every exposed in chosen {
      if index.stands_for(item, exposed) {
        index.is_kept(item, query)
          and index.has_its_share(item, query.point)
          and index.is_foot_of(item, exposed.link)
      }
    }
  } by {
    chosen_is_kept(index, query, scope, exposed, item)
  }

  prove every upper in found {
    every lower in found {
      upper == lower or not index.drains_to(upper.gauge.address, lower.gauge.address)
    }
  } by {
    if chosen.first_where(exposed => index.stands_for(upper, exposed)) is some(above)
        and chosen.first_where(exposed => index.stands_for(lower, exposed)) is some(below) {
      drains_if_it_feeds(index, upper.gauge.address, lower.gauge.address, above.link, below.link)
    }
  }

  prove every gauge in index.gauges {
    every distance: Distance {
      if index.counts(gauge, query, distance) {
        index.is_accounted_for(gauge.address, query.point, found)
      }
    }
  } by {
    gauge_is_accounted_for(index, query, scope, chosen, found, gauge, distance)
  }
}

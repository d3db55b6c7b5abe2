// The terms that the claims in river.stet use, and the rules that follow from those claims. None of
// this runs.
part of river

// A list of exactly the dead ends passes both checks.
pub proof fn accepts_the_dead_ends(index: Index, mouths: Set<Name>) {
  require every name: Name { mouths.has(name) == index.network.is_dead_end(name) }
  claim every name in mouths { index.check_mouth(name) returns _ }
  claim index.unlisted_dead_ends(mouths).is_empty()
}

// Once the mouths are accepted, no water is stranded. Each reach flows to a listed mouth or on into
// another reach, and since there's no circle (network.has_no_circle), it can't go on forever.
pub proof fn water_ends_at_a_mouth(index: Index, mouths: Set<Name>, reach: Reach) {
  claim if index.unlisted_dead_ends(mouths).is_empty() and index.network.reaches().has(reach) {
    mouths.has(reach.to) or index.network.reaches().any(next => next.from == reach.to)
  }
}

// No listed gauge is below the point: not on its reach, and not anywhere that its water goes.
pub proof fn lists_nothing_below(
  index: Index,
  point: Address,
  within: Distance?,
  item: Found,
  distance: Length,
) {
  claim if index.upstream(point, within) returns found and found.has(item) {
    not (item.gauge.address.reach == point.reach and item.gauge.address.offset < point.offset)
      and not flows(index.network, point, item.gauge.address, distance)
  }

  drainage.flows_one_way(index.network, item.gauge.address, point, item.distance, distance)
}

spec fn has_no_repeats(found: [Found]) -> Bool {
  every j in 0..found.size {
    every i in 0..j { found[i].gauge.name != found[j].gauge.name }
  }
}

spec fn Index.has_points(self, queries: [(Address, Distance?)]) -> Bool {
  every (point, _) in queries { @network.has_address(point) }
}

spec fn Index.working_names(self) -> [Name] {
  @gauge_names().filter(name => not @offline.has(name))
}

// Whether these can be the inflow gauges of a point.
spec fn Index.is_inflow(self, found: [Inflow], point: Address, within: Distance?) -> Bool {
  @answers(found, Query { point, within }) and is_in_order(found) and @are_working(found)
}

// Whether these can be the balance of a working gauge.
spec fn Index.is_balance(self, found: [Inflow], name: Str, within: Distance?) -> Bool {
  @locate(name) is some(point)
    and @answers(found, Query { point, within, skips_point: true })
    and is_in_order(found)
    and @are_working(found)
}

spec fn Index.are_working(self, found: [Inflow]) -> Bool {
  not found.any(item => @offline.has(item.gauge.name))
}

// The rules for a list of inflow gauges.
spec fn Index.answers(self, found: [Inflow], query: Query) -> Bool {
  (every item in found { @is_kept(item, query) and @has_its_share(item, query.point) })
    and @counts_no_water_twice(found)
    and every gauge in @gauges {
      every distance: Distance {
        if @counts(gauge, query, distance) { @is_accounted_for(gauge.address, query.point, found) }
      }
    }
}

// Whether a working gauge's water travels this far to the point, within the limit, and it isn't
// left out.
spec fn Index.counts(self, gauge: Gauge, query: Query, distance: Distance) -> Bool {
  flows(@network, gauge.address, query.point, distance)
    and not is_beyond(distance, query.within)
    and not @offline.has(gauge.name)
    and not (query.skips_point and gauge.address == query.point)
}

// Whether this is a gauge that counts, at its shortest distance, and the first working one by name
// at its address.
spec fn Index.is_kept(self, item: Inflow, query: Query) -> Bool {
  @gauges.has(item.gauge)
    and @counts(item.gauge, query, item.distance)
    and (every distance: Distance {
      if flows(@network, item.gauge.address, query.point, distance) { item.distance <= distance }
    })
    and every other in @gauges {
      if other.address == item.gauge.address and not @offline.has(other.name) {
        item.gauge.name <= other.name
      }
    }
}

// A share is `part` exactly if some route from the gauge gets to a dead end without the point's
// reach.
spec fn Index.has_its_share(self, item: Inflow, point: Address) -> Bool {
  source = @network.link_numbers.get(item.gauge.address.reach) else return false
  target = @network.link_numbers.get(point.reach) else return false
  (item.share is :part)
    == (source != target
      and can_miss(@network.links, @network.links[source].to, @network.links[target]))
}

// Whether water flows any distance from one address to another, as it does 0 to the same address.
spec fn Index.drains_to(self, from: Address, to: Address) -> Bool {
  any distance: Sum { flows(@network, from, to, distance.value) }
}

spec fn Index.counts_no_water_twice(self, found: [Inflow]) -> Bool {
  every upper in found {
    every lower in found {
      upper == lower or not @drains_to(upper.gauge.address, lower.gauge.address)
    }
  }
}

// Whether a listed gauge is at an address or upstream of it, or further down its reach, or on each
// of its ways from there to the point.
spec fn Index.is_accounted_for(self, address: Address, point: Address, found: [Inflow]) -> Bool {
  source = @network.link_numbers.get(address.reach) else return false
  target = @network.link_numbers.get(point.reach) else return false
  (any item in found { @drains_to(item.gauge.address, address) })
    or (any item in found {
      item.gauge.address.reach == address.reach and item.gauge.address.offset <= address.offset
    })
    or (source != target and every route: Route {
      if is_route(
        @network.links,
        route.links,
        @network.links[source].to,
        @network.links[target].from,
      ) {
        any item in found {
          item.gauge.address.reach == point.reach
            or route.links.any(link => link.name == item.gauge.address.reach)
        }
      }
    })
}

// Nearest first and then by name, so none is listed twice.
spec fn is_in_order(found: [Inflow]) -> Bool {
  every j in 0..found.size {
    every i in 0..j {
      (found[i].distance, found[i].gauge.name) < (found[j].distance, found[j].gauge.name)
    }
  }
}

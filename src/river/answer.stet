// Answers one query for inflow gauges. This deals with the point's own link, and inflow.stet and
// stand_ins.stet with the river above it.
part of river

// `link` is the number of the point's link.
fn Index.answer(self, query: Query, link: Size, edit chart: Chart) -> List<Inflow> {
  proved require @is_on(query, link), chart.is_of(@network)
  claim terminates
  claim never panics
  claim chart.is_of(@network), @answers(result, query), is_in_order(result)

  // All the water from further up passes this gauge, and if it's beyond the limit then so is the
  // rest.
  if @nearest(query, link) is some(spot) {
    distance = spot.offset - query.point.offset
    if not is_within(distance, query.within) {
      proof nearest_is_too_far(self, query, link, spot)
      return []
    }

    alone = Inflow { gauge: @gauges[spot.gauge], distance, share: :all }
    proof nearest_answers(self, query, link, spot, alone)
    return [alone]
  }

  base = @network.links[link].length - query.point.offset
  scope = Scope { outlet: link, base, within: query.within }
  proof placements_fit(self)
  chosen = @choose(query, scope, edit chart)
  prove every item in chosen { @is_lowest(item.link, 0, item.spot) }
  var found = chosen.map(item => Inflow {
    gauge: @gauges[item.spot.gauge],
    distance: item.distance,
    share: item.share,
  })

  prove has_no_inflow_twice(found)
  found.sort_by(item => (item.distance, item.gauge.name[..]))
  proof chosen_answer(self, query, scope, chosen, found)
  found
}

// Chooses a query's rows, given that the point's own link has no working gauge that counts.
fn Index.choose(self, query: Query, scope: Scope, edit chart: Chart) -> List<Exposed> {
  proved require scope.is_in(@network), chart.is_of(@network)
  claim terminates
  claim never panics
  claim chart.is_of(@network), inflow.are_apart(@network, result)
  claim every item in result { inflow.is_right(@network, @working(), scope, item) }
  claim inflow.drops_none(@network, @working(), scope, result)

  proof placements_fit(self)
  if @without_offline is none {
    return inflow.choose(@network, @placements, edit chart, scope)
  }

  is_outlet_gauged = first_for(query, @placements[scope.outlet]) is not none
  proof working_are_among_all(self)
  stand_ins.choose(@network, @placements, @working(), edit chart, scope, is_outlet_gauged)
}

// Returns the first gauge that counts on the point's own link.
fn Index.nearest(self, query: Query, link: Size) -> Spot? {
  proved require @is_on(query, link)
  claim terminates
  claim never panics
  claim @is_lowest(link, lowest_offset(query), result)

  first_for(query, @working()[link])
}

// Returns the first of these gauges that a query meets, going up the point's own link.
fn first_for(query: Query, placed: Placements) -> Spot? {
  offset = query.point.offset
  if query.skips_point { first_above(placed, offset) } else { first_from(placed, offset) }
}

// The placements of the gauges that aren't offline.
fn Index.working(self) -> [Placements] {
  if @without_offline is some(working) { working } else { @placements }
}

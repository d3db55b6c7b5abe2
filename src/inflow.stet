// Chooses the inflow gauges of a point, which are those whose flows can be added up.
//
// Only a link's lowest gauge can be chosen, since whatever sets that one aside comes from above the
// link, and sets the others aside too. So the work is on junctions. One is *open* if it has a way
// to the point that passes no gauge, other than those set aside. The lowest gauge on a link to an
// open junction is exposed, and *shades* the junctions that its water goes through. The gauges
// below a shaded junction are set aside, so it's open too.
//
// No junction ever stops being open or shaded. So each is opened and shaded at most once, in any
// order, however many rounds it would take to set gauges aside by hand.
part proofs/inflow

import ./chart { Chart }
import ./drainage { Route, is_route, leads }
import ./flow { Link }
import ./network { Network }
import ./placements { Placements, Spot, first_from, fit, has_gauge_above }
import ./survey { Place, Scope, Survey, goes_further, misses_no_way }
import ./terms { Distance, Share, Span, is_beyond, is_within }

// The lowest gauge on a link.
pub data Exposed { link: Size, spot: Spot, distance: Distance, share: Share }

// A choice that's under way.
pub type Choice {
  pub readonly open: Set<Size> = Set(),
  shaded: Set<Size> = Set(),
  to_open: List<Size>,
  to_shade: List<Size> = [],
  pub readonly exposed: List<Exposed> = [],
}

// Returns the inflow gauges of a point, given that none is on its own link. The junctions in
// `opened` count as open from the start.
pub fn choose(
  network: Network,
  placements: [Placements],
  edit chart: Chart,
  scope: Scope,
  take opened: List<Size> = [],
) -> List<Exposed> {
  proved require scope.is_in(network), fit(network, placements), chart.is_of(network)
  proved require every at in opened { at < network.junctions.size }
  claim terminates
  claim never panics
  claim chart.is_of(network)
  claim every item in result { is_right(network, placements, scope, item) }
  claim are_apart(network, result)
  claim drops_none(network, placements, scope, result)

  var survey = Survey.new(network, scope)
  var choice = Choice.new(network, scope)
  choice.to_open.append(opened)
  choice.settle(network, placements, edit chart, edit survey)

  chosen = choice.exposed.filter(item => not choice.shaded.has(network.links[item.link].from))
  proof listed_are_right(network, placements, survey, choice, chosen)
  proof listed_are_apart(network, placements, survey, choice, chosen)
  proof listed_drop_none(network, placements, survey, choice, chosen)
  chosen
}

pub fn Choice.new(network: Network, scope: Scope) -> Choice {
  proved require scope.is_in(network)

  Choice { to_open: [network.links[scope.outlet].from] }
}

// Has the next `settle` shade a junction, as if a gauge just above it were exposed.
pub fn Choice.shade(edit self, at: Size) { @to_shade.push(at) }

// Opens and shades junctions until there are no more.
pub fn Choice.settle(
  edit self,
  network: Network,
  placements: [Placements],
  edit chart: Chart,
  edit survey: Survey,
) {
  proved require survey.is_sound(network),
    chart.is_of(network),
    fit(network, placements),
    @is_sound(network, placements, survey)
  claim terminates
  claim never panics
  claim survey.is_sound(network), survey.scope == old survey.scope, chart.is_of(network)
  claim @is_sound(network, placements, survey), @is_settled()
  claim @keeps_shade_real(network, old self)

  proof pigeonhole_in_range(@open.keys(), at => at, 0, network.junctions.size)
  proof pigeonhole_in_range(@shaded.keys(), at => at, 0, network.junctions.size)
  while not @is_settled() {
    invariant survey.is_sound(network) and survey.scope == old survey.scope and chart.is_of(network)
    invariant @is_sound(network, placements, survey) and @keeps_shade_real(network, old self)
    invariant @open.size + @shaded.size <= 2 * network.junctions.size
    decreases (
      2 * network.junctions.size - @open.size - @shaded.size,
      @to_open.size + @to_shade.size,
    )

    if @to_shade.is_empty() {
      spec earlier = survey
      at = @to_open[@to_open.size - 1]
      if not @open.has(at) {
        // A junction's distance and ways only matter to a gauge just above it, and can cost far
        // more than opening it does.
        survey.keep_up_with(network, edit chart, at)
        if not survey.is_through_with(at) and has_gauge_above(network, placements, at) {
          survey.extend_to(network, edit chart, at)
        }
      }

      proof survives_extension(network, placements, self, earlier, survey)
      @open_next(network, placements, survey)
    } else {
      @shade_next(network, proof_only(placements), survey)
    }

    proof pigeonhole_in_range(@open.keys(), at => at, 0, network.junctions.size)
    proof pigeonhole_in_range(@shaded.keys(), at => at, 0, network.junctions.size)
  }
}

pub fn Choice.is_settled(self) -> Bool { @to_open.is_empty() and @to_shade.is_empty() }

// Goes up each link that ends at the next junction, to its lowest gauge within the limit or to its
// top.
fn Choice.open_next(edit self, network: Network, placements: [Placements], survey: Survey) {
  proved require fit(network, placements),
    survey.has_right_places(network),
    @is_sound(network, placements, survey)
  proved require @to_open.last() is some(at)
    and (@open.has(at)
      or survey.is_through_with(at)
      or not has_gauge_above(network, placements, at))
  claim terminates
  claim never panics
  claim @is_sound(network, placements, survey), @is_further_on(old self)
  claim @keeps_shade_real(network, old self)

  at = @to_open.pop() else panic("there's a junction to open")
  if not @open.add(at) or survey.leaves_out(at) { return }

  foot = survey.done.get(at)
  inflows = network.junctions[at].inflows
  for count, link in inflows {
    invariant @open.has(at) and @open.size > old @open.size and @shaded.size == old @shaded.size
    invariant @is_sound_mid_step(network, placements, survey)
      and @keeps_shade_real(network, old self)
    invariant every n, other in network.links {
      other.to == at or @has_followed(network, placements, survey, n)
    }

    invariant every n in inflows[..count] { @has_followed(network, placements, survey, n) }
    invariant every item in @exposed { not inflows[count..].has(item.link) }

    @expose_or_open(network, placements, survey, link, foot)
  }
}

// Exposes a link's lowest gauge, or opens its top. `foot` is its downstream end, which needn't be
// done if it has no gauge.
fn Choice.expose_or_open(
  edit self,
  network: Network,
  placements: [Placements],
  survey: Survey,
  link: Size,
  foot: read Place?,
) {
  proved require fit(network, placements),
    survey.has_right_places(network),
    @is_sound_mid_step(network, placements, survey)
  proved require link < network.links.size, @open.has(network.links[link].to)
  proved require foot is not none or first_from(placements[link], 0) is none
  proved require survey.done.get(network.links[link].to) == foot,
    every item in @exposed { item.link != link }
  claim terminates
  claim never panics
  claim @is_sound_mid_step(network, placements, survey),
    identical(@open, old @open),
    identical(@shaded, old @shaded)
  claim every n in 0..network.links.size {
    if n == link or (old self).has_followed(network, placements, survey, n) {
      @has_followed(network, placements, survey, n)
    }
  }

  claim every item in @exposed { item.link == link or (old @exposed).has(item) }
  claim @keeps_shade_real(network, old self)

  proof if foot is some(place) {
    goes_further(network, survey.scope, network.links[link], place.distance)
  }

  if first_from(placements[link], 0) is some(spot)
      and foot is some(place)
      and is_within(place.distance + spot.offset, survey.scope.within) {
    @exposed.push(Exposed {
      link,
      spot,
      distance: place.distance + spot.offset,
      share: place.share,
    })

    proof drainage.leads_to_itself(network.links, network.links[link].to)
    @to_shade.push(network.links[link].to)
  } else {
    @to_open.push(network.links[link].from)
  }
}

// Goes down each of the next junction's ways to the point.
fn Choice.shade_next(
  edit self,
  network: Network,
  placements: ProofOnly<[Placements]>,
  survey: Survey,
) {
  proved require survey.has_right_places(network),
    @is_sound(network, placements, survey),
    not @to_shade.is_empty()
  claim terminates
  claim never panics
  claim @is_sound(network, placements, survey), @is_further_on(old self)
  claim @keeps_shade_real(network, old self)

  at = @to_shade.pop() else panic("there's a junction to shade")
  if not @shaded.add(at) { return }

  ways = survey.done[at].ways
  prove every way in ways {
    every item in @exposed {
      if leads(network.links, network.links[item.link].to, at) {
        leads(network.links, network.links[item.link].to, network.links[way].to)
      }
    }
  } by {
    drainage.leads_on(network.links, network.links[item.link].to, network.links[way])
  }

  @to_open.push(at)
  spec earlier = @to_shade
  for count, way in ways {
    invariant @to_shade == earlier + ways[..count].map(n => network.links[n].to)

    @to_shade.push(network.links[way].to)
  }
}

// Whether this is a link's lowest gauge, within the limit, with its shortest distance and its
// share.
pub spec fn is_right(
  network: Network,
  placements: [Placements],
  scope: Scope,
  item: Exposed,
) -> Bool {
  link = network.links.get(item.link) else return false
  item.link < placements.size
    and first_from(placements[item.link], 0) == item.spot
    and not is_beyond(item.distance, scope.within)
    and scope.has_way(network, link.to, item.distance - item.spot.offset)
    and scope.is_share_of(network, link.to, item.share)
    and every distance: Span {
      if scope.has_way(network, link.to, distance) { item.distance <= distance + item.spot.offset }
    }
}

// Whether water from the end of link number `upper` can get to the top of `lower`.
pub spec fn feeds(network: Network, upper: Int, lower: Int) -> Bool {
  network.links.get(upper) is some(above)
    and network.links.get(lower) is some(below)
    and leads(network.links, above.to, below.from)
}

pub spec fn are_apart(network: Network, chosen: [Exposed]) -> Bool {
  chosen.all_distinct(item => item.link) and every upper in chosen {
    every lower in chosen { not feeds(network, upper.link, lower.link) }
  }
}

pub spec fn crosses(network: Network, route: [Link], chosen: [Exposed]) -> Bool {
  any item in chosen {
    item.link < network.links.size and route.has(network.links[item.link])
  }
}

// Whether a link is chosen, or is below a chosen one, or has one on its every way to the point.
pub spec fn accounts_for(network: Network, scope: Scope, chosen: [Exposed], n: Int) -> Bool {
  link = network.links.get(n) else return false
  (any item in chosen { item.link == n or feeds(network, item.link, n) }) or every route: Route {
    if is_route(network.links, route.links, link.to, scope.top(network)) {
      crosses(network, route.links, chosen)
    }
  }
}

// Whether that's so of each link that has a gauge within the limit.
pub spec fn drops_none(
  network: Network,
  placements: [Placements],
  scope: Scope,
  chosen: [Exposed],
) -> Bool {
  every n, link in network.links {
    every distance: Span {
      if n < placements.size
          and first_from(placements[n], 0) is some(spot)
          and scope.has_way(network, link.to, distance)
          and not is_beyond(distance + spot.offset, scope.within) {
        accounts_for(network, scope, chosen, n)
      }
    }
  }
}

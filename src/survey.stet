// Works up the river from a point, only as far as it's asked to, and finds each junction's shortest
// distance, its ways down to the point, and whether all its water takes them.
//
// Those are known once every junction between it and the point is done. The hard part is to learn
// that a channel *strays*, and never gets to the point. Three searches take turns at that, since
// each is slow where another is quick:
// - One descends from the junction that's wanted. But a channel may run a long way, or a lake have
//   many outlets.
// - One climbs from the point in order of rank. But ranks come from the order that reaches were
//   added in, so it may climb a whole river to get to the next junction on a tributary.
// - With a limit, one descends from the junctions within it, since no others matter once those are
//   done.
// A turn pays for one link, so a query costs a few times what the quickest of them would.
// Where all three are slow, the chart cuts the descents short.
part proofs/survey

import ./chart { Chart }
import ./drainage { Route, can_miss, has_route, is_route, leads, route_length }
import ./flow { Link }
import ./network { Network }
import ./terms { Distance, Share, Span, is_beyond, is_within }

// `ways` has the links from a junction that lead to the survey's first one.
pub data Place { distance: Distance, ways: List<Size>, share: Share }

// What's known so far of a junction that's just above some that are done.
data Waiting { distance: Distance, ways: List<Size> = [] }

// The turns that the descents have spent on a junction. They first pass each of its outflows, once
// that's known to stray or to end at a junction that's done. Then they pay for each of its inflows,
// which finishing it will go up.
data Descent { outflows: Size = 0, inflows: Size = 0 }

data Ranked { junction: Size, rank: Int }

fn has_higher_rank(a: Ranked, b: Ranked) -> Bool { a.rank > b.rank }

// What a survey is of. The point is on the link `outlet`, whose top is `base` from it.
pub data Scope { outlet: Size, base: Distance, within: Distance? }

pub spec fn Scope.is_in(self, network: Network) -> Bool {
  @outlet < network.links.size and @base <= network.links[@outlet].length
}

// The junction at the top of the outlet.
pub spec fn Scope.top(self, network: Network) -> Int { network.links.get(@outlet)?.from else 0 }

// Whether water from a junction can travel just this far to the point.
pub spec fn Scope.has_way(self, network: Network, at: Int, distance: Span) -> Bool {
  has_route(network.links, at, @top(network), distance - @base)
}

pub spec fn Scope.is_share_of(self, network: Network, at: Int, share: Share) -> Bool {
  network.links.get(@outlet) is some(outlet)
    and (share is :part) == can_miss(network.links, at, outlet)
}

pub type Survey {
  pub readonly scope: Scope,
  pub readonly done: Map<Size, Place> = Map(),
  waiting: Map<Size, Waiting> = Map(),
  near: Set<Size> = Set(),         // The waiting junctions that are within the limit.
  by_rank: Heap<Ranked> = Heap(),  // This may still hold junctions that are done.
  climbed: Size = 0,               // The inflows of its next junction that the climb has paid for.
  descended: Map<Size, Descent> = Map(),
  from_near: List<Size> = [],  // The trail of the descent from within the limit.
}

// Whether every junction within the limit is done.
pub fn Survey.is_complete(self) -> Bool { @near.is_empty() }

// Returns the links from junctions that aren't done to those that are.
pub fn Survey.ways_in(self, network: ProofOnly<Network>) -> List<Size> {
  proved require @is_sound(network)
  claim every n in result { n < network.links.size and @done.has(network.links[n].to) }

  var ways = List<Size>()
  for _, known in @waiting { ways.extend(known.ways) }
  ways
}

pub fn Survey.new(network: Network, scope: Scope) -> Survey {
  proved require scope.is_in(network)
  claim terminates
  claim never panics
  claim result.scope == scope, result.is_sound(network)

  var survey = Survey { scope }
  top = network.links[scope.outlet].from
  proof drainage.has_this_route(network.links, Route { links: [] }, top, top)
  survey.arrive(network, top, scope.base)
  survey
}

// Goes on until this junction is done, or all those within the limit are.
pub fn Survey.extend_to(edit self, network: Network, edit chart: Chart, at: Size) {
  proved require @is_sound(network), chart.is_of(network), at < network.junctions.size
  claim terminates
  claim never panics
  claim @is_sound(network), chart.is_of(network), @extends(old self)
  claim @done.has(at) or @is_complete()
  claim if (old self).is_complete() { identical(self, old self) }

  @finish_if_ready(network, at)
  if @is_through_with(at) { return }

  var trail: List<Size> = [at]
  proof pigeonhole_in_range(@done.keys(), junction => junction, 0, network.junctions.size)
  while not @is_through_with(at) {
    invariant @is_sound(network) and @extends(old self) and @done.size <= network.junctions.size
    invariant chart.is_of(network) and every junction in trail { junction < network.junctions.size }
    decreases (network.junctions.size - @done.size, @by_rank.size, Size.largest() - @climbed)

    chart.count_turn(network)
    @widen(network, chart)
    @descend(network, chart, edit trail)
    proof pigeonhole_in_range(@done.keys(), junction => junction, 0, network.junctions.size)
  }
}

// Goes on for only as long as it takes to go up the links that end at this junction. That's enough
// to keep a caller who goes up the river from getting far beyond the limit.
pub fn Survey.keep_up_with(edit self, network: Network, edit chart: Chart, at: Size) {
  proved require @is_sound(network), chart.is_of(network), at < network.junctions.size
  claim terminates
  claim never panics
  claim @is_sound(network), chart.is_of(network), @extends(old self)
  claim if (old self).is_complete() { identical(self, old self) }

  @finish_if_ready(network, at)
  for _ in 0..=network.junctions[at].inflows.size {
    if @is_through_with(at) { return }
    chart.count_turn(network)
    @widen(network, chart)
  }
}

pub fn Survey.is_through_with(self, at: Size) -> Bool { @done.has(at) or @is_complete() }

// Whether the survey has stopped short of a junction, so that it and all that's above it are beyond
// the limit.
pub fn Survey.leaves_out(self, at: Size) -> Bool { @is_complete() and not @done.has(at) }

// Whether this has kept all that an earlier state of the survey had done.
pub spec fn Survey.extends(self, earlier: Survey) -> Bool {
  @scope == earlier.scope and every at, place in earlier.done { @done.get(at) == place }
}

// Gives a turn to each search that doesn't depend on which junction is wanted.
fn Survey.widen(edit self, network: Network, chart: Chart) {
  proved require @is_sound(network), chart.is_of(network), not @is_complete()
  claim terminates
  claim never panics
  claim @is_sound(network), @extends(old self), @has_climbed_from(old self)

  @climb(network)
  if @scope.within is none or @is_complete() { return }

  var trail = replace(edit @from_near, [])
  if trail.is_empty() { trail.push(@near.key_at(0)) }
  @descend(network, chart, edit trail)
  @from_near = trail
}

// Takes a turn towards finishing the waiting junction that has the highest rank.
fn Survey.climb(edit self, network: Network) {
  proved require @is_sound(network), not @is_complete()
  claim terminates
  claim never panics
  claim @is_sound(network), @extends(old self), @has_climbed_from(old self)

  next = @by_rank.peek() else panic("each waiting junction is queued by rank")
  if not @waiting.has(next.junction) {
    @by_rank.pop(has_higher_rank)
  } else if @climbed < network.junctions[next.junction].inflows.size {
    @climbed += 1
  } else {
    @climbed = 0
    proof highest_ranked_is_clear(network, self, next.junction)
    @finish(network, next.junction)
  }
}

// Takes a turn of a depth-first search downstream, which finishes junctions on its way back up.
fn Survey.descend(edit self, network: Network, chart: Chart, edit trail: List<Size>) {
  proved require @is_sound(network), chart.is_of(network)
  proved require every at in trail { at < network.junctions.size }
  claim terminates
  claim never panics
  claim @is_sound(network), @extends(old self), every at in trail { at < network.junctions.size }
  claim @done.size > old @done.size
    or (@done.size == old @done.size
      and @by_rank.size == old @by_rank.size
      and @climbed == old @climbed)

  at = trail.last() else return
  if @is_done_or_strays(network, chart, at) {
    _ = trail.pop()
    return
  }

  junction = network.junctions[at]
  spent = @spent_on(at)
  if junction.outflows.get(spent.outflows) is some(n)
      and not @is_done_or_strays(network, chart, network.links[n].to) {
    trail.push(network.links[n].to)
  } else if spent.outflows < junction.outflows.size {
    @descended[at] = Descent { ..spent, outflows: spent.outflows + 1 }
  } else if spent.inflows < junction.inflows.size {
    @descended[at] = Descent { ..spent, inflows: spent.inflows + 1 }
  } else {
    @finish(network, at)
  }
}

fn Survey.spent_on(self, at: Size) -> Descent { @descended.get(at) else Descent {} }

// Whether a junction is done, or is known to stray. One that led to the point would be waiting once
// all below it was done, and until then would be above one that's waiting.
fn Survey.is_done_or_strays(self, network: Network, chart: Chart, at: Size) -> Bool {
  proved require @is_sound(network), chart.is_of(network), at < network.junctions.size
  claim terminates
  claim never panics
  claim if result {
    @done.has(at) or not leads(network.links, at, @scope.top(network))
  }

  claim if not result and @spent_on(at).outflows >= network.junctions[at].outflows.size {
    @waiting.has(at)
  }

  if @done.has(at) { return true }
  if @waiting.has(at) { return false }

  proof is_ranked_among_waiting(network, self, at)
  proof is_waiting_if_clear(network, self, at)
  highest = @by_rank.peek() else return true
  network.junctions[at].rank > highest.rank
    or chart.rules_out(proof_only(network), at, network.links[@scope.outlet].from)
    or @spent_on(at).outflows >= network.junctions[at].outflows.size
}

fn Survey.finish_if_ready(edit self, network: Network, at: Size) {
  proved require @is_sound(network)
  claim terminates
  claim never panics
  claim @is_sound(network), @extends(old self)
  claim @done.size > old @done.size or identical(self, old self)
  claim if (old self).is_complete() { identical(self, old self) }

  if @is_ready(network, at) {
    proof pigeonhole(@waiting[at].ways, n => n, network.junctions[at].outflows)
    @finish(network, at)
  }
}

// Whether a junction is waiting within the limit, and all its outflows end at ones that are done.
fn Survey.is_ready(self, network: Network, at: Size) -> Bool {
  @near.has(at) and @waiting.get(at)?.ways.size == network.junctions[at].outflows.size
}

// Marks a waiting junction as done, and goes up each link that ends there.
fn Survey.finish(edit self, network: Network, at: Size) {
  proved require @is_sound(network), @waiting.has(at), @is_clear_below(network, at)
  claim terminates
  claim never panics
  claim @is_sound(network), @extends(old self), @done.size > old @done.size

  distance = @mark_done(network, at)
  inflows = network.junctions[at].inflows
  for count, inflow in inflows {
    invariant @is_sound_mid_step(network) and @extends(old self) and @done.size > old @done.size
    invariant @done.get(at)?.distance == distance and @has_started(network)
    invariant every n, link in network.links { link.to == at or @has_followed(n, link) }
    invariant every n in inflows[..count] { @has_followed(n, network.links[n]) }
    invariant every n in inflows[count..] { not @lists_way(n) }

    @follow(network, inflow, distance)
  }
}

fn Survey.mark_done(edit self, network: Network, at: Size) -> Distance {
  proved require @is_sound(network), @waiting.has(at), @is_clear_below(network, at)
  claim terminates
  claim never panics
  claim @is_sound_mid_step(network),
    @has_started(network),
    @extends(old self),
    @done.size > old @done.size
  claim @done.get(at)?.distance == result
  claim every n, link in network.links {
    if link.to == at {
      not @lists_way(n) and not @done.has(link.from)
    } else {
      @has_followed(n, link)
    }
  }

  proof drainage.measured_route_leads(
    network.links,
    at,
    @scope.top(network),
    @waiting[at].distance - @scope.base,
  )
  share = @share_at(network, at)
  Waiting { distance, ways } = @waiting.swap_remove(at) else panic("the junction is waiting")
  _ = @near.swap_remove(at)
  @done[at] = Place { distance, ways, share }
  distance
}

// This stops at the first outflow that strays, so it doesn't pay for a lake's other outlets.
fn Survey.share_at(self, network: Network, at: Size) -> Share {
  proved require @is_sound(network), @waiting.has(at), @is_clear_below(network, at)
  claim terminates
  claim never panics
  claim @scope.is_share_of(network, at, result)

  proof share_follows_outflows(network, self, at)
  is_whole = network.junctions[at].outflows.all(
    n => n == @scope.outlet or @done.get(network.links[n].to)?.share is some(:all)
  )
  if is_whole { :all } else { :part }
}

// Goes up a link, whose downstream end is done and is at `distance`.
fn Survey.follow(edit self, network: Network, inflow: Size, distance: Distance) {
  proved require @is_sound_mid_step(network), @has_started(network), not @lists_way(inflow)
  proved require inflow < network.links.size, not @done.has(network.links[inflow].from)
  proved require @done.get(network.links[inflow].to)?.distance == distance
  claim terminates
  claim never panics
  claim @is_sound_mid_step(network),
    @has_started(network),
    @scope == old @scope,
    identical(@done, old @done)
  claim every n, link in network.links {
    if n == inflow or (old self).has_followed(n, link) { @has_followed(n, link) }
  }

  claim every n: Size {
    if n != inflow and @lists_way(n) { (old self).lists_way(n) }
  }

  link = network.links[inflow]
  proof goes_further(network, @scope, link, distance)
  @arrive(network, link.from, distance + link.length)
  @waiting[link.from].ways.push(inflow)
}

fn Survey.arrive(edit self, network: Network, at: Size, distance: Distance) {
  proved require @is_sound_mid_step(network), at < network.junctions.size, not @done.has(at)
  proved require @scope.has_way(network, at, distance)
  claim terminates
  claim never panics
  claim @is_sound_mid_step(network), @scope == old @scope, identical(@done, old @done)
  claim @waiting.get(at) is some(known)
    and known.distance <= distance
    and if (old @waiting).get(at) is some(before) {
      known.distance <= before.distance and known.ways == before.ways
    } else {
      known.ways.is_empty()
    }

  claim every other: Size {
    other == at or @waiting.get(other) == (old @waiting).get(other)
  }

  if edit @waiting.get(at) is some(known) {
    known.distance = min(known.distance, distance)
  } else {
    @waiting[at] = Waiting { distance }
    @by_rank.push(Ranked { junction: at, rank: network.junctions[at].rank }, has_higher_rank)
  }

  if is_within(distance, @scope.within) { _ = @near.add(at) }
}

// What holds between calls. While `finish` goes up a junction's links, some of them haven't been
// followed yet, and only `is_sound_mid_step` holds.
pub spec fn Survey.is_sound(self, network: Network) -> Bool {
  @is_sound_mid_step(network)
    and @has_started(network)
    and every n, link in network.links { @has_followed(n, link) }
}

// Whether each junction that's done has a real distance, its share and all its ways. This follows
// from `is_sound`, and is all that code needs if it only reads `done`.
pub spec fn Survey.has_right_places(self, network: Network) -> Bool {
  @scope.is_in(network)
    and (every at, place in @done {
      at < network.junctions.size
        and @scope.has_way(network, at, place.distance)
        and @scope.is_share_of(network, at, place.share)
        and @are_ways(network, at, place.ways)
    })
    and every n, link in network.links {
      if @done.get(link.from) is some(place)
          and leads(network.links, link.to, @scope.top(network)) {
        place.ways.has(n)
      }
    }
}

// A junction that's done has its shortest distance, and a complete survey has left out only those
// that are beyond the limit.
pub proof fn misses_no_way(network: Network, survey: Survey, at: Size, distance: Span) {
  require survey.is_sound(network), at < network.junctions.size
  claim if survey.scope.has_way(network, at, distance) {
    if survey.done.get(at) is some(place) {
      place.distance <= distance
    } else {
      not survey.is_complete() or is_beyond(distance, survey.scope.within)
    }
  }

  prove every route: Route {
    if is_route(network.links, route.links, at, survey.scope.top(network)) {
      survey.has_met(network, at, survey.scope.base + route_length(route.links))
    }
  } by {
    route_is_met(network, survey, at, route.links)
  }
}

// Going up a link gives a way from its top, whose length fits a Distance.
pub proof fn goes_further(network: Network, scope: Scope, link: Link, distance: Distance) {
  require scope.is_in(network), network.links.has(link), scope.has_way(network, link.to, distance)
  claim scope.has_way(network, link.from, distance + link.length)
  claim (distance + link.length).units <= Int.max_value()

  outlet = network.links[scope.outlet]
  drainage.has_longer_route(network.links, link, outlet.from, distance - scope.base)
  drainage.routes_fit(network, outlet)
}

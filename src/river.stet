// An index of the gauges along a river network. This is the module that the library's users import.
part proofs/river

import sorted { SortedMap }
import ./chart { Chart }
import ./drainage { Route, Sum, can_miss, flows, is_route }
import ./inflow { Exposed }
import ./network { Network }
import ./placements { Placements, Spot, are_placed, first_above, first_from, place, unplace }
import ./search { Stretch }
import ./stand_ins
import ./survey { Scope }
import ./terms { Query, is_beyond, is_within }

pub type Name = terms.Name
pub type Span = terms.Span
pub type Distance = terms.Distance
pub type Length = terms.Length
pub type Reach = terms.Reach
pub type Address = terms.Address
pub type Gauge = terms.Gauge
pub type Found = terms.Found
pub type Share = terms.Share
pub type Inflow = terms.Inflow
pub type DeadEnd = terms.DeadEnd
pub type ReachRefusal = terms.ReachRefusal
pub type BadAddress = terms.BadAddress
pub type BadMouth = terms.BadMouth
pub type DuplicateGauge = terms.DuplicateGauge
pub type UnknownGauge = terms.UnknownGauge

pub type Index {
  network: Network = Network.new(),
  gauges: List<Gauge> = [],
  gauge_numbers: Map<Name, Size> = Map(),
  placements: List<Placements> = [],  // By link number.
  offline: Set<Name> = Set(),
  // The placements of just the working gauges, so that a query needn't step over the others. This
  // is only made once a gauge is offline.
  without_offline: List<Placements>? = none,
}
  // Names and numbers match one to one.
  claim @gauge_numbers.size == @gauges.size
  claim every name, n in @gauge_numbers { n < @gauges.size and @gauges[n].name == name }
  claim every n, gauge in @gauges { @gauge_numbers.get(gauge.name) == n }
  // Every gauge is placed. Only gauges are offline, and just the others are placed a second time.
  claim are_placed(@placements, @network, @gauges, Set<Name>())
  claim every name in @offline { @gauge_numbers.has(name) and @without_offline is not none }
  claim if @without_offline is some(working) { are_placed(working, @network, @gauges, @offline) }

pub fn Index.new() -> Index {
  claim result.network.links.is_empty() and result.gauges.is_empty() and result.offline.is_empty()

  Index {}
}

// Adds a reach, and any of its junctions that are new. Reaches can be added in any order, and a
// refusal changes nothing.
pub fn Index.add_reach(edit self, reach: Reach) {
  claim terminates
  claim never panics except [flow.rank_above]
  claim succeeds == (old @network).can_add(reach)
  claim if fails refusal { (old @network).has_grounds(reach, refusal) }
  claim if fails { identical(self, old self) }
  claim if succeeds {
    @network.reaches() == (old @network).reaches() + [reach] and @gauges == old @gauges
  }

  claim identical(@offline, old @offline)

  @network.add(reach)
  @placements.push(SortedMap.new())
  if edit @without_offline is some(working) { working.push(SortedMap.new()) }
}

// Adds a gauge on a reach that's already there. A refusal changes nothing.
pub fn Index.add_gauge(edit self, gauge: Gauge) {
  claim terminates
  claim never panics
  claim succeeds
    == (@network.has_address(gauge.address)
      and not (old @gauges).any(other => other.name == gauge.name))
  claim if fails BadAddress(fault) { @network.is_fault_of(gauge.address, fault) }
  claim if fails DuplicateGauge { name } {
    name == gauge.name and @gauges.any(other => other.name == name)
  }

  claim if fails { identical(self, old self) }
  claim if succeeds {
    @gauges == old @gauges + [gauge] and identical(@network, old @network)
  }

  claim identical(@offline, old @offline)

  if @gauge_numbers.has(gauge.name) { fail DuplicateGauge { name: gauge.name } }
  link = @network.link_at(gauge.address)

  number = @gauges.size
  @gauges.push(gauge)
  @gauge_numbers[gauge.name] = number
  place(edit @placements[link], gauge, number)
  if edit @without_offline is some(working) { place(edit working[link], gauge, number) }
}

// Records that a gauge has no reading, so that `inflow` and `balance` list its stand-ins. A gauge
// can be marked twice, and a refusal changes nothing.
pub fn Index.mark_offline(edit self, name: Str) {
  claim terminates
  claim never panics
  claim succeeds == @gauges.any(gauge => gauge.name == name)
  claim if fails unknown { unknown.name == name and identical(self, old self) }
  claim if succeeds {
    every other: Name {
      @offline.has(other) == (other == name or (old @offline).has(other))
    }
  }

  // It's still on the river, so `upstream` gives the same answers.
  claim @gauges == old @gauges and identical(@network, old @network)

  number = @gauge_numbers.get(name) else fail UnknownGauge { name }
  gauge = @gauges[number]
  var working = @without_offline.take() else @placements
  prove are_placed(working, @network, @gauges, @offline)
  unplace(edit working[@network.link_numbers[gauge.address.reach]], gauge)
  prove every placed in working {
    every entry in placed.entries() { entry.value != number }
  }

  @without_offline = working
  _ = @offline.add(gauge.name)
}

// The placements of the gauges that aren't offline.
fn Index.working(self) -> [Placements] {
  if @without_offline is some(working) { working } else { @placements }
}

// Returns the address of the gauge that has this name.
pub fn Index.locate(self, name: Str) -> Address? {
  claim terminates
  claim never panics
  claim result == @gauges.first_where(gauge => gauge.name == name)?.address

  @gauges[try @gauge_numbers.get(name)].address
}

// Returns the names of all the gauges, in order.
pub fn Index.gauge_names(self) -> List<Name> {
  claim terminates
  claim never panics
  claim result.is_sorted(), is_permutation(result, @gauges.map(gauge => gauge.name))

  @gauges.map(gauge => gauge.name).sorted()
}

// Fails as `upstream` would if the address isn't on the network.
pub fn Index.check_address(self, address: Address) {
  claim terminates
  claim never panics
  claim succeeds == @network.has_address(address)
  claim if fails fault { @network.is_fault_of(address, fault) }

  _ = @network.link_at(address)
}

// Returns the junctions that some reach flows to and none flows from, in order of name. Any that
// isn't a real mouth is a place where the river is cut.
pub fn Index.dead_ends(self) -> List<DeadEnd> {
  claim terminates
  claim never panics
  claim every end in result { @network.has_dead_end(end) }
  claim every name: Name {
    if @network.is_dead_end(name) { result.any(end => end.junction == name) }
  }

  claim every j in 0..result.size {
    every i in 0..j { result[i].junction < result[j].junction }
  }

  @network.dead_ends()
}

// Fails unless the junction is a dead end, since water can leave the network nowhere else.
pub fn Index.check_mouth(self, junction: Name) {
  claim terminates
  claim never panics
  claim succeeds == @network.is_dead_end(junction)
  claim if fails fault { @network.rules_out_mouth(junction, fault) }

  @network.check_mouth(junction)
}

// Returns the dead ends that aren't among these mouths, in order of name.
pub fn Index.unlisted_dead_ends(self, mouths: Set<Name>) -> List<DeadEnd> {
  claim terminates
  claim never panics
  claim every end in result { @network.has_dead_end(end) and not mouths.has(end.junction) }
  claim every name: Name {
    if @network.is_dead_end(name) and not mouths.has(name) {
      result.any(end => end.junction == name)
    }
  }

  claim every j in 0..result.size {
    every i in 0..j { result[i].junction < result[j].junction }
  }

  @dead_ends().filter(end => not mouths.has(end.junction))
}

// A list of exactly the dead ends passes both checks.
pub proof fn accepts_the_dead_ends(index: Index, mouths: Set<Name>) {
  require every name: Name { mouths.has(name) == index.network.is_dead_end(name) }
  claim every name in mouths { index.check_mouth(name) returns _ }
  claim index.unlisted_dead_ends(mouths).is_empty()
}

// Once the mouths are accepted, no water is stranded. Each reach flows to a listed mouth or on into
// another reach, and since there's no circle (network.has_no_circle), it can't go on forever.
pub proof fn water_ends_at_a_mouth(index: Index, mouths: Set<Name>, reach: Reach) {
  claim if index.unlisted_dead_ends(mouths).is_empty() and index.network.reaches().has(reach) {
    mouths.has(reach.to) or index.network.reaches().any(next => next.from == reach.to)
  }
}

// Returns the gauges whose water reaches a point, nearest first and then by name. Each is listed
// once, at its shortest distance. With `within`, it leaves out those that are further than that.
pub fn Index.upstream(self, point: Address, within: Distance? = none) -> List<Found> {
  claim terminates
  claim never panics
  claim succeeds == @network.has_address(point)
  claim if fails fault { @network.is_fault_of(point, fault) }

  // Braids multiply the routes, but not the search's work.
  claim if succeeds { search.expand.calls.size <= @network.junctions.size }

  // Each gauge that's listed is really that far upstream, and within the limit.
  claim if succeeds {
    every item in result {
      @gauges.has(item.gauge)
        and flows(@network, item.gauge.address, point, item.distance)
        and not is_beyond(item.distance, within)
    }
  }

  // No gauge is missed, and none has a shorter way than the one that's listed.
  claim if succeeds {
    every gauge in @gauges {
      every distance: Distance {
        if flows(@network, gauge.address, point, distance) and not is_beyond(distance, within) {
          any item in result { item.gauge == gauge and item.distance <= distance }
        }
      }
    }
  }

  claim if succeeds { has_no_repeats(result) }
  claim if succeeds {
    every j in 0..result.size {
      every i in 0..j {
        (result[i].distance, result[i].gauge.name) < (result[j].distance, result[j].gauge.name)
      }
    }
  }

  stretches = search.stretches(@network, point, within)
  var found = List<Found>()
  for done, stretch in stretches {
    invariant has_no_repeats(found)
    invariant every item in found {
      any earlier in stretches[..done] { @is_found_on(item, earlier, within) }
    }

    invariant every earlier in stretches[..done] { @has_all_on(found, earlier, within) }

    prove every gauge in @gauges {
      if stretch.holds(@network, gauge.address) {
        stretch.distance_to(gauge.address).units <= Int.max_value()
      }
    } by {
      drainage.flows_within_total(
        @network,
        gauge.address,
        point,
        stretch.distance_to(gauge.address),
      )
    }

    found.append(@gauges_on(stretch, within))
  }

  found.sort_by(item => (item.distance, item.gauge.name[..]))
  found
}

// No listed gauge is below the point: not on its reach, and not anywhere that its water goes.
pub proof fn lists_nothing_below(
  index: Index,
  point: Address,
  within: Distance?,
  item: Found,
  distance: Length,
) {
  claim if index.upstream(point, within) returns found and found.has(item) {
    not (item.gauge.address.reach == point.reach and item.gauge.address.offset < point.offset)
      and not flows(index.network, point, item.gauge.address, distance)
  }

  drainage.flows_one_way(index.network, item.gauge.address, point, item.distance, distance)
}

fn Index.gauges_on(self, stretch: Stretch, within: Distance?) -> List<Found> {
  proved require stretch.link < @network.links.size
  proved require every gauge in @gauges {
    if stretch.holds(@network, gauge.address) {
      stretch.distance_to(gauge.address).units <= Int.max_value()
    }
  }

  claim never panics
  claim every item in result { @is_found_on(item, stretch, within) }
  claim @has_all_on(result, stretch, within), has_no_repeats(result)

  var found = List<Found>()
  entries = @placements[stretch.link].iter().at_least((stretch.low, ""))
  spec all = entries.entries()
  proof entries.is_ascending_when_valid()
  prove every i in 0..all.size {
    all[i].value < @gauges.size and @gauges[all[i].value].address.offset == all[i].key.0
  }

  // An entry's gauge decides its whole key, so no gauge has two.
  prove every entry in all { @gauges[entry.value].name == entry.key.1 }

  // Each gauge on the stretch has an entry.
  prove every n, gauge in @gauges {
    if stretch.holds(@network, gauge.address) { all.any(entry => entry.value == n) }
  }

  prove every j in 0..all.size {
    every i in 0..j { all[i].value != all[j].value }
  }

  for entry in entries {
    invariant _rest.is_valid() and not _rest.is_reversed()
    invariant found.size <= all.size and _rest.entries() == all[found.size..]
    invariant every i, item in found {
      all[i].value < @gauges.size
        and item.gauge == @gauges[all[i].value]
        and @is_found_on(item, stretch, within)
    }

    distance = stretch.base + (entry.key.0 - stretch.low)
    if not is_within(distance, within) { break }
    found.push(Found { gauge: @gauges[entry.value], distance })
  }

  found
}

spec fn has_no_repeats(found: [Found]) -> Bool {
  every j in 0..found.size {
    every i in 0..j { found[i].gauge.name != found[j].gauge.name }
  }
}

spec fn Index.is_found_on(self, item: Found, stretch: Stretch, within: Distance?) -> Bool {
  @gauges.has(item.gauge)
    and stretch.holds(@network, item.gauge.address)
    and item.distance == stretch.distance_to(item.gauge.address)
    and not is_beyond(item.distance, within)
}

spec fn Index.has_all_on(self, found: [Found], stretch: Stretch, within: Distance?) -> Bool {
  every gauge in @gauges {
    if stretch.holds(@network, gauge.address)
        and not is_beyond(stretch.distance_to(gauge.address), within) {
      any item in found {
        item.gauge == gauge and item.distance == stretch.distance_to(gauge.address)
      }
    }
  }
}

// Returns the gauges whose flows can be added up to estimate the flow at a point, in the order of
// `upstream` and with its distances. README.md says how they're chosen.
pub fn Index.inflow(self, point: Address, within: Distance? = none) -> List<Inflow> {
  claim terminates
  claim never panics
  claim succeeds == @network.has_address(point)
  claim if fails fault { @network.is_fault_of(point, fault) }
  claim if succeeds { @is_inflow(result, point, within) }

  @answer_alone(Query { point, within }, @network.link_at(point))
}

// Passes `each` the position of each query, which is a point and its limit, and what `inflow`
// returns for it. The queries share some work, so this is never much slower than a loop, and can be
// far quicker. If any point is off the network, it fails and answers none.
pub fn Index.inflows<E>(
  self,
  queries: [(Address, Distance?)],
  each: fn(Int, List<Inflow>) fails E,
) {
  // The queries are answered in turn, and only if all of them can be. Without the `except`, `each`
  // couldn't start a run of its own.
  claim before hand_over<Int>(n, found) {
    n == hand_over.calls.size
      and queries.get(n) is some((point, within))
      and @is_inflow(found, point, within)
      and @has_points(queries)
  } except [each]

  claim if succeeds {
    hand_over.calls.size == queries.size and @has_points(queries)
  } except [each]

  claim if fails { not @has_points(queries) or hand_over failed } except [each]

  @answer_each(@inflow_requests(queries), each)
}

// Returns the gauges whose flows are subtracted from this one's, to get what the river gains above
// it. They're the inflow gauges of its address, with all the gauges at that address left out. An
// offline gauge has none.
pub fn Index.balance(self, name: Str, within: Distance? = none) -> List<Inflow> {
  claim terminates
  claim never panics
  claim succeeds == @gauges.any(gauge => gauge.name == name)
  claim if fails unknown { unknown.name == name }
  claim if @offline.has(name) { succeeds and result.is_empty() }
  claim if succeeds and not @offline.has(name) { @is_balance(result, name, within) }

  number = @gauge_numbers.get(name) else fail UnknownGauge { name }
  request = @balance_request(@gauges[number], within) else return []
  @answer_alone(request.query, request.link)
}

// Passes `each` the name of each working gauge, in order, and what `balance` returns for it. They
// share work as in `inflows`.
pub fn Index.balances<E>(self, within: Distance?, each: fn(Name, List<Inflow>) fails E) {
  claim before hand_over<Name>(name, found) {
    @working_names().get(hand_over.calls.size) == name and @is_balance(found, name, within)
  } except [each]

  claim if succeeds { hand_over.calls.size == @working_names().size } except [each]
  claim if fails { hand_over failed } except [each]

  @answer_each(@balance_requests(within), each)
}

// Returns the request for a gauge's balance, or none if it's offline.
fn Index.balance_request(self, gauge: Gauge, within: Distance?) -> Request<Name>? {
  if @offline.has(gauge.name) { return none }

  query = Query { point: gauge.address, within, skips_point: true }
  Request { key: gauge.name, query, link: @network.link_numbers[gauge.address.reach] }
}

// One query of a run. `key` goes to the caller with its answer, and `link` is its point's.
data Request<Key> { key: Key, query: Query, link: Size }

// Returns a request for each working gauge's balance, in order of name.
fn Index.balance_requests(self, within: Distance?) -> List<Request<Name>> {
  claim terminates
  claim never panics
  claim result.map(request => request.key) == @working_names()
  claim every request in result {
    @locate(request.key) is some(point)
      and request.query == Query { point, within, skips_point: true }
      and @is_on(request.query, request.link)
  }

  @gauge_names().filter_map(name => @balance_request(@gauges[@gauge_numbers[name]], within))
}

// Returns a request for each point and its limit, whose key is its position.
fn Index.inflow_requests(self, queries: [(Address, Distance?)]) -> List<Request<Int>> {
  claim terminates
  claim never panics
  claim succeeds == @has_points(queries)
  claim if fails fault {
    any (point, _) in queries { @network.is_fault_of(point, fault) }
  }

  claim if succeeds {
    result.size == queries.size and every n, request in result {
      request.key == n
        and request.query == Query { point: queries[n].0, within: queries[n].1 }
        and @is_on(request.query, request.link)
    }
  }

  var requests = List<Request<Int>>()
  for n, (point, within) in queries {
    requests.push(Request { key: n, query: Query { point, within }, link: @network.link_at(point) })
  }

  requests
}

// Answers the requests in turn with one chart. This can't claim that it ends or never panics, since
// `each` might not, so every other step is in a function that does.
fn Index.answer_each<Key, E>(self, requests: [Request<Key>], each: fn(Key, List<Inflow>) fails E) {
  proved require every request in requests { @is_on(request.query, request.link) }

  var chart = @chart_for(requests.map(request => request.link))
  for n, request in requests {
    invariant chart.is_of(@network) and hand_over.calls.size == n

    chart.start_query(n)
    hand_over(request.key, @answer(request.query, request.link, edit chart), each)
  }
}

// Returns a chart for a run of queries, whose points are on these links.
fn Index.chart_for(self, links: [Size]) -> Chart {
  proved require every link in links { link < @network.links.size }
  claim terminates
  claim never panics
  claim result.is_of(@network)

  Chart.new(proof_only(@network), links.map(link => @network.links[link].from))
}

// A claim can't name the calls of a caller's function, so it names this instead.
fn hand_over<Key, E>(key: Key, found: List<Inflow>, each: fn(Key, List<Inflow>) fails E) {
  each(key, found)
}

// One query has no others to share a chart with, so its chart never makes a pass.
fn Index.answer_alone(self, query: Query, link: Size) -> List<Inflow> {
  proved require @is_on(query, link)

  var chart = Chart.new(proof_only(@network))
  @answer(query, link, edit chart)
}

// `link` is the number of the point's link.
fn Index.answer(self, query: Query, link: Size, edit chart: Chart) -> List<Inflow> {
  proved require @is_on(query, link), chart.is_of(@network)
  claim terminates
  claim never panics
  claim chart.is_of(@network), @answers(result, query), is_in_order(result)

  // All the water from further up passes this gauge, and if it's beyond the limit then so is the
  // rest.
  if @nearest(query, link) is some(spot) {
    distance = spot.offset - query.point.offset
    if not is_within(distance, query.within) {
      proof nearest_is_too_far(self, query, link, spot)
      return []
    }

    alone = Inflow { gauge: @gauges[spot.gauge], distance, share: :all }
    proof nearest_answers(self, query, link, spot, alone)
    return [alone]
  }

  base = @network.links[link].length - query.point.offset
  scope = Scope { outlet: link, base, within: query.within }
  proof placements_fit(self)
  chosen = @choose(query, scope, edit chart)
  prove every item in chosen { @is_lowest(item.link, 0, item.spot) }
  var found = chosen.map(item => Inflow {
    gauge: @gauges[item.spot.gauge],
    distance: item.distance,
    share: item.share,
  })

  prove has_no_inflow_twice(found)
  found.sort_by(item => (item.distance, item.gauge.name[..]))
  proof chosen_answer(self, query, scope, chosen, found)
  found
}

// Chooses a query's rows, with stand-ins in place of the offline ones. The point's own link has no
// working gauge that counts.
fn Index.choose(self, query: Query, scope: Scope, edit chart: Chart) -> List<Exposed> {
  proved require scope.is_in(@network), chart.is_of(@network)
  claim terminates
  claim never panics
  claim chart.is_of(@network), inflow.are_apart(@network, result)
  claim every item in result { inflow.is_right(@network, @working(), scope, item) }
  claim inflow.drops_none(@network, @working(), scope, result)

  proof placements_fit(self)
  var rows: List<Exposed>? = none
  if first_for(query, @placements[scope.outlet]) is none {
    found = inflow.choose(@network, @placements, edit chart, scope)
    if @without_offline is none
        or found.all(row => first_from(@working()[row.link], 0) == row.spot) {
      proof working_are_among_all(self)
      return found
    }

    rows = found
  }

  // Stand-ins cost a balance each, and only matter if one of the rows wouldn't be exposed anyway.
  if not inflow.could_expose_more(@network, @placements, @working(), edit chart, scope) {
    return inflow.choose(@network, @working(), edit chart, scope)
  }

  // An offline gauge on the point's own link is replaced by its balance, which has no limit.
  replaced =
    rows else inflow.choose(@network, @placements, edit chart, Scope { ..scope, within: none })
  feet = stand_ins.propose(@network, @placements, @working(), edit chart, scope, replaced)
  inflow.choose(@network, @working(), edit chart, scope, feet)
}

// Returns the first gauge that counts on the point's own link.
fn Index.nearest(self, query: Query, link: Size) -> Spot? {
  proved require @is_on(query, link)
  claim terminates
  claim never panics
  claim @is_lowest(link, lowest_offset(query), result)

  first_for(query, @working()[link])
}

// Returns the first of these gauges that a query meets, going up the point's own link.
fn first_for(query: Query, placed: Placements) -> Spot? {
  offset = query.point.offset
  if query.skips_point { first_above(placed, offset) } else { first_from(placed, offset) }
}

// Whether these can be the inflow gauges of a point.
spec fn Index.is_inflow(self, found: [Inflow], point: Address, within: Distance?) -> Bool {
  @answers(found, Query { point, within }) and is_in_order(found) and @are_working(found)
}

// Whether these can be the balance of a working gauge.
spec fn Index.is_balance(self, found: [Inflow], name: Str, within: Distance?) -> Bool {
  @locate(name) is some(point)
    and @answers(found, Query { point, within, skips_point: true })
    and is_in_order(found)
    and @are_working(found)
}

spec fn Index.are_working(self, found: [Inflow]) -> Bool {
  not found.any(item => @offline.has(item.gauge.name))
}

spec fn Index.working_names(self) -> [Name] {
  @gauge_names().filter(name => not @offline.has(name))
}

spec fn Index.has_points(self, queries: [(Address, Distance?)]) -> Bool {
  every (point, _) in queries { @network.has_address(point) }
}

// The rules for a list of inflow gauges.
spec fn Index.answers(self, found: [Inflow], query: Query) -> Bool {
  (every item in found { @is_kept(item, query) and @has_its_share(item, query.point) })
    and @counts_no_water_twice(found)
    and every gauge in @gauges {
      every distance: Distance {
        if @counts(gauge, query, distance) { @is_accounted_for(gauge.address, query.point, found) }
      }
    }
}

// Whether a working gauge's water travels this far to the point, within the limit, and it isn't
// left out.
spec fn Index.counts(self, gauge: Gauge, query: Query, distance: Distance) -> Bool {
  flows(@network, gauge.address, query.point, distance)
    and not is_beyond(distance, query.within)
    and not @offline.has(gauge.name)
    and not (query.skips_point and gauge.address == query.point)
}

// Whether this is a gauge that counts, at its shortest distance, and the first working one by name
// at its address.
spec fn Index.is_kept(self, item: Inflow, query: Query) -> Bool {
  @gauges.has(item.gauge)
    and @counts(item.gauge, query, item.distance)
    and (every distance: Distance {
      if flows(@network, item.gauge.address, query.point, distance) { item.distance <= distance }
    })
    and every other in @gauges {
      if other.address == item.gauge.address and not @offline.has(other.name) {
        item.gauge.name <= other.name
      }
    }
}

// A share is `part` exactly if some route from the gauge gets to a dead end without the point's
// reach.
spec fn Index.has_its_share(self, item: Inflow, point: Address) -> Bool {
  source = @network.link_numbers.get(item.gauge.address.reach) else return false
  target = @network.link_numbers.get(point.reach) else return false
  (item.share is :part)
    == (source != target
      and can_miss(@network.links, @network.links[source].to, @network.links[target]))
}

// Whether water flows any distance from one address to another, as it does 0 to the same address.
spec fn Index.drains_to(self, from: Address, to: Address) -> Bool {
  any distance: Sum { flows(@network, from, to, distance.value) }
}

spec fn Index.counts_no_water_twice(self, found: [Inflow]) -> Bool {
  every upper in found {
    every lower in found {
      upper == lower or not @drains_to(upper.gauge.address, lower.gauge.address)
    }
  }
}

// Whether a listed gauge is at an address or upstream of it, or further down its reach, or on each
// of its ways from there to the point.
spec fn Index.is_accounted_for(self, address: Address, point: Address, found: [Inflow]) -> Bool {
  source = @network.link_numbers.get(address.reach) else return false
  target = @network.link_numbers.get(point.reach) else return false
  (any item in found { @drains_to(item.gauge.address, address) })
    or (any item in found {
      item.gauge.address.reach == address.reach and item.gauge.address.offset <= address.offset
    })
    or (source != target and every route: Route {
      if is_route(
        @network.links,
        route.links,
        @network.links[source].to,
        @network.links[target].from,
      ) {
        any item in found {
          item.gauge.address.reach == point.reach
            or route.links.any(link => link.name == item.gauge.address.reach)
        }
      }
    })
}

// Nearest first and then by name, so none is listed twice.
spec fn is_in_order(found: [Inflow]) -> Bool {
  every j in 0..found.size {
    every i in 0..j {
      (found[i].distance, found[i].gauge.name) < (found[j].distance, found[j].gauge.name)
    }
  }
}

// An index of the gauges along a river network. This is the module that the library's users import.
//
// This file has the public calls and what they claim. The terms of those claims are in
// river/rules.stet, and the other parts have the workings of the queries.
part river/rules, river/upstream, river/requests, river/answer, proofs/river

import sorted { SortedMap }
import ./chart { Chart }
import ./drainage { Route, Sum, can_miss, flows, is_route }
import ./inflow { Exposed }
import ./network { Network }
import ./placements {
  Placements, Spot, are_among, are_placed, first_above, first_from, fit, place, unplace,
}
import ./search { Stretch }
import ./stand_ins
import ./survey { Scope }
import ./terms { Query, is_beyond, is_within }

pub type Name = terms.Name
pub type Span = terms.Span
pub type Distance = terms.Distance
pub type Length = terms.Length
pub type Reach = terms.Reach
pub type Address = terms.Address
pub type Gauge = terms.Gauge
pub type Found = terms.Found
pub type Share = terms.Share
pub type Inflow = terms.Inflow
pub type DeadEnd = terms.DeadEnd
pub type ReachRefusal = terms.ReachRefusal
pub type BadAddress = terms.BadAddress
pub type BadMouth = terms.BadMouth
pub type DuplicateGauge = terms.DuplicateGauge
pub type UnknownGauge = terms.UnknownGauge

pub type Index {
  network: Network = Network.new(),
  gauges: List<Gauge> = [],
  gauge_numbers: Map<Name, Size> = Map(),
  placements: List<Placements> = [],  // By link number.
  offline: Set<Name> = Set(),
  // The placements of just the working gauges, so that a query needn't step over the others. This
  // is only made once a gauge is offline.
  without_offline: List<Placements>? = none,
}
  // Names and numbers match one to one.
  claim @gauge_numbers.size == @gauges.size
  claim every name, n in @gauge_numbers { n < @gauges.size and @gauges[n].name == name }
  claim every n, gauge in @gauges { @gauge_numbers.get(gauge.name) == n }
  // Every gauge is placed. Only gauges are offline, and just the others are placed a second time.
  claim are_placed(@placements, @network, @gauges, Set<Name>())
  claim every name in @offline { @gauge_numbers.has(name) and @without_offline is not none }
  claim if @without_offline is some(working) { are_placed(working, @network, @gauges, @offline) }

pub fn Index.new() -> Index {
  claim result.network.links.is_empty() and result.gauges.is_empty() and result.offline.is_empty()

  Index {}
}

// Adds a reach, and any of its junctions that are new. Reaches can be added in any order, and a
// refusal changes nothing.
pub fn Index.add_reach(edit self, reach: Reach) {
  claim terminates
  claim never panics except [flow.shift_rank]
  claim succeeds == (old @network).can_add(reach)
  claim if fails refusal { (old @network).has_grounds(reach, refusal) }
  claim if fails { identical(self, old self) }
  claim if succeeds {
    @network.reaches() == (old @network).reaches() + [reach] and @gauges == old @gauges
  }

  claim identical(@offline, old @offline)

  @network.add(reach)
  @placements.push(SortedMap.new())
  if edit @without_offline is some(working) { working.push(SortedMap.new()) }
}

// Adds a gauge on a reach that's already there. A refusal changes nothing.
pub fn Index.add_gauge(edit self, gauge: Gauge) {
  claim terminates
  claim never panics
  claim succeeds
    == (@network.has_address(gauge.address)
      and not (old @gauges).any(other => other.name == gauge.name))
  claim if fails BadAddress(fault) { @network.is_fault_of(gauge.address, fault) }
  claim if fails DuplicateGauge { name } {
    name == gauge.name and @gauges.any(other => other.name == name)
  }

  claim if fails { identical(self, old self) }
  claim if succeeds {
    @gauges == old @gauges + [gauge] and identical(@network, old @network)
  }

  claim identical(@offline, old @offline)

  if @gauge_numbers.has(gauge.name) { fail DuplicateGauge { name: gauge.name } }
  link = @network.link_at(gauge.address)

  number = @gauges.size
  @gauges.push(gauge)
  @gauge_numbers[gauge.name] = number
  place(edit @placements[link], gauge, number)
  if edit @without_offline is some(working) { place(edit working[link], gauge, number) }
}

// Records that a gauge has no reading, so that `inflow` and `balance` list its stand-ins. A gauge
// can be marked twice, and a refusal changes nothing.
pub fn Index.mark_offline(edit self, name: Str) {
  claim terminates
  claim never panics
  claim succeeds == @gauges.any(gauge => gauge.name == name)
  claim if fails unknown { unknown.name == name and identical(self, old self) }
  claim if succeeds {
    every other: Name {
      @offline.has(other) == (other == name or (old @offline).has(other))
    }
  }

  // It's still on the river, so `upstream` gives the same answers.
  claim @gauges == old @gauges and identical(@network, old @network)

  number = @gauge_numbers.get(name) else fail UnknownGauge { name }
  gauge = @gauges[number]
  var working = @without_offline.take() else @placements
  prove are_placed(working, @network, @gauges, @offline)
  unplace(edit working[@network.link_numbers[gauge.address.reach]], gauge)
  prove every placed in working {
    every entry in placed.entries() { entry.value != number }
  }

  @without_offline = working
  _ = @offline.add(gauge.name)
}

// Returns the address of the gauge that has this name.
pub fn Index.locate(self, name: Str) -> Address? {
  claim terminates
  claim never panics
  claim result == @gauges.first_where(gauge => gauge.name == name)?.address

  @gauges[try @gauge_numbers.get(name)].address
}

// Returns the names of all the gauges, in order.
pub fn Index.gauge_names(self) -> List<Name> {
  claim terminates
  claim never panics
  claim result.is_sorted(), is_permutation(result, @gauges.map(gauge => gauge.name))

  @gauges.map(gauge => gauge.name).sorted()
}

// Fails as `upstream` would if the address isn't on the network.
pub fn Index.check_address(self, address: Address) {
  claim terminates
  claim never panics
  claim succeeds == @network.has_address(address)
  claim if fails fault { @network.is_fault_of(address, fault) }

  _ = @network.link_at(address)
}

// Returns the junctions that some reach flows to and none flows from, in order of name. Any that
// isn't a real mouth is a place where the river is cut.
pub fn Index.dead_ends(self) -> List<DeadEnd> {
  claim terminates
  claim never panics
  claim every end in result { @network.has_dead_end(end) }
  claim every name: Name {
    if @network.is_dead_end(name) { result.any(end => end.junction == name) }
  }

  claim every j in 0..result.size {
    every i in 0..j { result[i].junction < result[j].junction }
  }

  @network.dead_ends()
}

// Fails unless the junction is a dead end, since water can leave the network nowhere else.
pub fn Index.check_mouth(self, junction: Name) {
  claim terminates
  claim never panics
  claim succeeds == @network.is_dead_end(junction)
  claim if fails fault { @network.rules_out_mouth(junction, fault) }

  @network.check_mouth(junction)
}

// Returns the dead ends that aren't among these mouths, in order of name.
pub fn Index.unlisted_dead_ends(self, mouths: Set<Name>) -> List<DeadEnd> {
  claim terminates
  claim never panics
  claim every end in result { @network.has_dead_end(end) and not mouths.has(end.junction) }
  claim every name: Name {
    if @network.is_dead_end(name) and not mouths.has(name) {
      result.any(end => end.junction == name)
    }
  }

  claim every j in 0..result.size {
    every i in 0..j { result[i].junction < result[j].junction }
  }

  @dead_ends().filter(end => not mouths.has(end.junction))
}

// Returns the gauges whose water reaches a point, nearest first and then by name. Each is listed
// once, at its shortest distance. With `within`, it leaves out those that are further than that.
pub fn Index.upstream(self, point: Address, within: Distance? = none) -> List<Found> {
  claim terminates
  claim never panics
  claim succeeds == @network.has_address(point)
  claim if fails fault { @network.is_fault_of(point, fault) }

  // Braids multiply the routes, but not the search's work.
  claim if succeeds { search.expand.calls.size <= @network.junctions.size }

  // Each gauge that's listed is really that far upstream, and within the limit.
  claim if succeeds {
    every item in result {
      @gauges.has(item.gauge)
        and flows(@network, item.gauge.address, point, item.distance)
        and not is_beyond(item.distance, within)
    }
  }

  // No gauge is missed, and none has a shorter way than the one that's listed.
  claim if succeeds {
    every gauge in @gauges {
      every distance: Distance {
        if flows(@network, gauge.address, point, distance) and not is_beyond(distance, within) {
          any item in result { item.gauge == gauge and item.distance <= distance }
        }
      }
    }
  }

  claim if succeeds { has_no_repeats(result) }
  claim if succeeds {
    every j in 0..result.size {
      every i in 0..j {
        (result[i].distance, result[i].gauge.name) < (result[j].distance, result[j].gauge.name)
      }
    }
  }

  stretches = search.stretches(@network, point, within)
  var found = @gauges_along(stretches, proof_only(point), within)
  found.sort_by(item => (item.distance, item.gauge.name[..]))
  found
}

// Returns the gauges whose flows can be added up to estimate the flow at a point, in the order of
// `upstream` and with its distances. README.md says how they're chosen.
pub fn Index.inflow(self, point: Address, within: Distance? = none) -> List<Inflow> {
  claim terminates
  claim never panics
  claim succeeds == @network.has_address(point)
  claim if fails fault { @network.is_fault_of(point, fault) }
  claim if succeeds { @is_inflow(result, point, within) }

  @answer_alone(Query { point, within }, @network.link_at(point))
}

// Passes `each` the position of each query, which is a point and its limit, and what `inflow`
// returns for it. The queries share some work, so this is never much slower than a loop, and can be
// far quicker. If any point is off the network, it fails and answers none.
pub fn Index.inflows<E>(
  self,
  queries: [(Address, Distance?)],
  each: fn(Int, List<Inflow>) fails E,
) {
  // The queries are answered in turn, and only if all of them can be. Without the `except`, `each`
  // couldn't start a run of its own.
  claim before hand_over<Int>(n, found) {
    n == hand_over.calls.size
      and queries.get(n) is some((point, within))
      and @is_inflow(found, point, within)
      and @has_points(queries)
  } except [each]

  claim if succeeds {
    hand_over.calls.size == queries.size and @has_points(queries)
  } except [each]

  claim if fails { not @has_points(queries) or hand_over failed } except [each]

  @answer_each(@inflow_requests(queries), each)
}

// Returns the gauges whose flows are subtracted from this one's, to get what the river gains above
// it. They're the inflow gauges of its address, with all the gauges at that address left out. An
// offline gauge has none.
pub fn Index.balance(self, name: Str, within: Distance? = none) -> List<Inflow> {
  claim terminates
  claim never panics
  claim succeeds == @gauges.any(gauge => gauge.name == name)
  claim if fails unknown { unknown.name == name }
  claim if @offline.has(name) { succeeds and result.is_empty() }
  claim if succeeds and not @offline.has(name) { @is_balance(result, name, within) }

  number = @gauge_numbers.get(name) else fail UnknownGauge { name }
  request = @balance_request(@gauges[number], within) else return []
  @answer_alone(request.query, request.link)
}

// Passes `each` the name of each working gauge, in order, and what `balance` returns for it. They
// share work as in `inflows`.
pub fn Index.balances<E>(self, within: Distance?, each: fn(Name, List<Inflow>) fails E) {
  claim before hand_over<Name>(name, found) {
    @working_names().get(hand_over.calls.size) == name and @is_balance(found, name, within)
  } except [each]

  claim if succeeds { hand_over.calls.size == @working_names().size } except [each]
  claim if fails { hand_over failed } except [each]

  @answer_each(@balance_requests(within), each)
}

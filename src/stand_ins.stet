// Chooses the inflow gauges of a point when some gauges are offline. There are four steps:
// 1. Choose the rows from all the gauges. If none of the rows is offline, they're the answer.
// 2. See whether stand-ins could change the answer, since each costs a balance to find.
// 3. If they could, replace each offline row by its stand-ins, and those in turn.
// 4. Choose again from the working gauges, with the rows from step 3 counted as exposed.
//
// On a braid, a stand-in can be upstream of another row, and a row that goes can leave a working
// gauge unaccounted for. So step 3 only proposes the rows, and step 4 changes nothing unless one of
// those has happened. The claims rest on steps 1 and 4. Tests compare the others with a model.
//
// Throughout, `all` has the placements of every gauge, and `working` of those that aren't offline.
import ./chart { Chart }
import ./inflow { Choice, Exposed }
import ./network { Network }
import ./placements { Placements, are_among, first_from, fit, has_gauge_above }
import ./survey { Scope, Survey, goes_further }
import ./terms { is_within }

// Returns the inflow gauges of a point, given that no working one is on its own link. If
// `is_outlet_gauged`, an offline one is, and is the only row of step 1.
pub fn choose(
  network: Network,
  all: [Placements],
  working: [Placements],
  edit chart: Chart,
  scope: Scope,
  is_outlet_gauged: Bool,
) -> List<Exposed> {
  proved require scope.is_in(network), chart.is_of(network)
  proved require fit(network, all), fit(network, working), are_among(working, all)
  claim terminates
  claim never panics
  claim chart.is_of(network), inflow.are_apart(network, result)
  claim every item in result { inflow.is_right(network, working, scope, item) }
  claim inflow.drops_none(network, working, scope, result)

  row_links = if is_outlet_gauged {
    [scope.outlet]
  } else {
    rows = inflow.choose(network, all, edit chart, scope)
    if rows.all(row => first_from(working[row.link], 0) == row.spot) { return rows }
    rows.map(row => row.link)
  }

  feet = if could_expose_more(network, all, working, edit chart, scope) {
    propose(network, all, working, edit chart, scope, row_links)
  } else {
    []
  }

  inflow.choose(network, working, edit chart, scope, feet)
}

// Whether step 3 might propose a gauge that step 4 wouldn't expose anyway. If not, it's safe to
// skip, since all that step 4 does with a proposed gauge is to count it as exposed.
//
// Steps 1 and 3 get to a junction in just two ways. One is up a link that has no working gauge
// within the limit, as step 4 does too. The other is down from a gauge that's just above a junction
// that they've got to, even a gauge that's offline or beyond the limit. So this makes step 4's
// choice, and then shades each open junction that has any gauge just above it. That opens all that
// they can get to within the limit, and so exposes every gauge that they could propose.
fn could_expose_more(
  network: Network,
  all: [Placements],
  working: [Placements],
  edit chart: Chart,
  scope: Scope,
) -> Bool {
  proved require scope.is_in(network), chart.is_of(network)
  proved require fit(network, all), fit(network, working)
  claim terminates
  claim never panics
  claim chart.is_of(network)

  var survey = Survey.new(network, scope), choice = Choice.new(network, scope)
  choice.settle(network, working, edit chart, edit survey)
  exposed = choice.exposed.size

  var checked = 0, has_left_survey = false
  while checked < choice.open.size and choice.exposed.size == exposed {
    invariant survey.is_sound(network) and chart.is_of(network)
    invariant choice.is_sound(network, working, survey)
    decreases network.junctions.size - checked

    proof pigeonhole_in_range(choice.open.keys(), at => at, 0, network.junctions.size)
    at = choice.open.key_at(checked)
    checked += 1
    if not survey.leaves_out(at) and not has_gauge_above(network, all, at) { continue }

    spec earlier = survey
    survey.extend_to(network, edit chart, at)
    proof inflow.survives_extension(network, working, choice, earlier, survey)
    if survey.done.has(at) {
      choice.shade(at)
    } else if not has_left_survey {
      // If one junction beyond the survey is open, then shade could come in from any of them.
      has_left_survey = true
      for way in survey.ways_in(proof_only(network)) { choice.shade(network.links[way].to) }
    }

    choice.settle(network, working, edit chart, edit survey)
  }

  choice.exposed.size > exposed
}

// Replaces the rows on these links until they're all working gauges, and returns the junction at
// the foot of each that's within the limit.
fn propose(
  network: Network,
  all: [Placements],
  working: [Placements],
  edit chart: Chart,
  scope: Scope,
  take row_links: List<Size>,
) -> List<Size> {
  proved require scope.is_in(network), chart.is_of(network)
  proved require fit(network, all), fit(network, working)
  proved require every n in row_links { n < network.links.size }
  claim terminates
  claim never panics
  claim chart.is_of(network), every at in result { at < network.junctions.size }

  var survey = Survey.new(network, scope), feet = Set<Size>(), replaced = Set<Size>()
  while row_links.pop() is some(n) {
    invariant survey.is_sound(network) and survey.scope == scope and chart.is_of(network)
    invariant every other in row_links { other < network.links.size }
    invariant every at in feet { at < network.junctions.size }
    invariant every at in replaced { at < network.junctions.size }
    invariant replaced.size <= network.junctions.size
    decreases (network.junctions.size - replaced.size, row_links.size)

    // A row on the point's own link is always offline, and its foot is below the point.
    link = network.links[n]
    if n != scope.outlet {
      survey.extend_to(network, edit chart, link.to)

      // If the survey stopped short of it, then it and all that's above it are beyond the limit.
      foot = survey.done.get(link.to) else continue
      proof goes_further(network, scope, link, foot.distance)
      if first_from(working[n], 0) is some(spot) {
        if is_within(foot.distance + spot.offset, scope.within) { _ = feet.add(link.to) }
        continue
      }
    }

    // The stand-ins are the balance of the link's highest gauge, with no limit. That lists the same
    // gauges for every link from one junction.
    if replaced.add(link.from) {
      balance = inflow.choose(network, all, edit chart, Scope { outlet: n, base: 0, within: none })
      for row in balance { row_links.push(row.link) }
      proof pigeonhole_in_range(replaced.keys(), at => at, 0, network.junctions.size)
    }
  }

  feet.keys()
}

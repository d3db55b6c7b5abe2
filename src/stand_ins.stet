// Replaces the offline gauges in an answer by their stand-ins.
//
// On a braid, a stand-in can be upstream of another row, and a row that goes can leave a working
// gauge unaccounted for. So the rows are only proposed here. `inflow.choose` starts from them, and
// changes nothing unless one of those has happened.
import ./chart { Chart }
import ./inflow { Exposed, fit }
import ./network { Network }
import ./placements { Placements, first_from }
import ./survey { Scope, Survey, goes_further }
import ./terms { is_within }

// Returns the junction at the foot of each row's link, once the rows are all working gauges within
// the limit. `rows` were chosen from `all` the gauges.
pub fn propose(
  network: Network,
  all: [Placements],
  working: [Placements],
  edit chart: Chart,
  scope: Scope,
  take rows: List<Exposed>,
) -> List<Size> {
  proved require scope.is_in(network),
    fit(network, all),
    fit(network, working),
    chart.is_of(network)
  proved require every row in rows { row.link < network.links.size }
  claim terminates
  claim never panics
  claim chart.is_of(network), every at in result { at < network.junctions.size }

  var survey = Survey.new(network, scope), feet = Set<Size>(), replaced = Set<Size>()
  while rows.pop() is some(row) {
    invariant survey.is_sound(network) and survey.scope == scope and chart.is_of(network)
    invariant every other in rows { other.link < network.links.size }
    invariant every at in feet { at < network.junctions.size }
    invariant every at in replaced { at < network.junctions.size }
    invariant replaced.size <= network.junctions.size
    decreases (network.junctions.size - replaced.size, rows.size)

    link = network.links[row.link]
    survey.extend_to(network, edit chart, link.to)

    // If the survey stopped short of it, then it and all that's above it are beyond the limit.
    foot = survey.done.get(link.to) else continue
    proof goes_further(network, scope, link, foot.distance)
    if first_from(working[row.link], 0) is some(spot) {
      if is_within(foot.distance + spot.offset, scope.within) { _ = feet.add(link.to) }
    } else if replaced.add(link.from) {
      // This is the balance of the link's highest gauge, which lists the same gauges for every link
      // from that junction.
      rows.append(inflow.choose(network, all, edit chart, Scope {
        outlet: row.link,
        base: 0,
        within: none,
      }))

      proof pigeonhole_in_range(replaced.keys(), at => at, 0, network.junctions.size)
    }
  }

  feet.keys()
}

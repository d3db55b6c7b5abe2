// Chooses the inflow gauges of a point, which are those whose flows can be added up.
//
// Only a link's lowest gauge can be chosen, since whatever sets that one aside comes from above the
// link, and sets the others aside too. So the work is on junctions. One is *open* if it has a way
// to the point that passes no gauge, other than those set aside. The lowest gauge on a link to an
// open junction is exposed, and *shades* the junctions that its water goes through. The gauges
// below a shaded junction are set aside, so it's open too.
//
// No junction ever stops being open or shaded. So each is opened and shaded at most once, in any
// order, however many rounds it would take to set gauges aside by hand.
import ./network { Network }
import ./placements { Placements, first_from }
import ./search { is_within }
import ./survey { Scope, Survey }
import ./terms { Distance, Share }

// The lowest gauge on a link, by its number.
pub data Exposed { link: Size, gauge: Size, distance: Distance, share: Share }

type Choice {
  open: Set<Size> = Set(),
  shaded: Set<Size> = Set(),
  to_open: List<Size>,
  to_shade: List<Size> = [],
  exposed: List<Exposed> = [],
}

// Returns the inflow gauges of a point, given that none is on its own link.
pub fn choose(network: Network, placements: [Placements], scope: Scope) -> List<Exposed> {
  proved require scope.is_in(network)

  var survey = Survey.new(network, scope)
  var choice = Choice { to_open: [network.links[scope.outlet].from] }
  loop {
    invariant survey.is_sound(network)

    if choice.to_shade.pop() is some(at) {
      choice.shade(network, survey, at)
    } else if choice.to_open.pop() is some(at) {
      survey.extend_to(network, at)
      choice.open_up(network, placements, survey, at)
    } else {
      return choice.exposed.filter(item => not choice.shaded.has(network.links[item.link].from))
    }
  }
}

// Goes up each link that ends at a junction, to its lowest gauge within the limit or to its top.
fn Choice.open_up(edit self, network: Network, placements: [Placements], survey: Survey, at: Size) {
  if not @open.add(at) { return }

  // If the survey stopped short of it, then it and all that's above it are beyond the limit.
  place = survey.done.get(at) else return
  for link in network.junctions[at].inflows {
    if first_from(placements[link], 0) is some(spot)
        and is_within(place.distance + spot.offset, survey.scope.within) {
      distance = place.distance + spot.offset
      @exposed.push(Exposed { link, gauge: spot.gauge, distance, share: place.share })
      @to_shade.push(at)
    } else {
      @to_open.push(network.links[link].from)
    }
  }
}

// Goes down each of a junction's ways to the point.
fn Choice.shade(edit self, network: Network, survey: Survey, at: Size) {
  if not @shaded.add(at) { return }

  @to_open.push(at)
  for way in survey.done[at].ways { @to_shade.push(network.links[way].to) }
}

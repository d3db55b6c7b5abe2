// Tells a run of queries which junctions can't lead to their points, where that's slow to search
// for.
//
// Beside a long channel that may or may not rejoin the river, a survey has no quick way to know. So
// once the surveys have cost as much as a pass over all the links, the chart makes that pass. It
// marks every junction for the next 64 points at once, with a bit for each that it leads to. That's
// exact, whatever the ranks, and queries that are quick anyway seldom pay for it.
//
// The passes are quadratic in all, though by a small factor. So the first also finds each
// junction's height, which doesn't depend on the ranks either, and on most rivers leaves no need
// for the rest.
import ./drainage { Route, is_route, leads }
import ./flow { Link }
import ./network { Network }

// A pass goes over about this many links in the time that a survey takes for one turn.
const links_per_turn = 64

// A pass gives each point a bit of a u64.
const points_per_pass = 64

data Hop { from: Size, to: Size }

pub type Chart {
  tops: List<Size>,  // For each query in turn, the junction at the top of its point's link.
  query: Size = 0,
  marked_until: Size = 0,  // The first query that the last pass didn't cover.
  turns: Size = 0,  // The turns that surveys have taken since then, up to what a pass costs.
  // These are empty until the first pass.
  hops: List<Hop> = [],  // All the links, in falling order of the rank that they end at.
  heights: List<Size> = [],  // By junction, the most links on any way from it to a dead end.
  marks: List<u64> = [],  // By junction.
}

// With no `tops`, it never makes a pass.
pub fn Chart.new(network: ProofOnly<Network>, take tops: List<Size> = []) -> Chart {
  proved require every top in tops { top < network.junctions.size }
  claim result.is_of(network)

  Chart { tops }
}

pub fn Chart.start_query(edit self, query: Size) { @query = query }

// Whether the chart shows that water from a junction never gets to `top`. This is safe for any
// `top`, since a junction that leads to it is at least as high, and has all its marks.
pub fn Chart.rules_out(self, network: ProofOnly<Network>, at: Size, top: Size) -> Bool {
  proved require @is_of(network), at < network.junctions.size, top < network.junctions.size
  claim terminates
  claim never panics
  claim if result { not leads(network.links, at, top) }

  if @marks.is_empty() { return false }

  prove every route: Route {
    if is_route(network.links, route.links, at, top) { @could_lead(at, top) }
  } by {
    routes_agree(network, self, route.links, at, top)
  }

  not @could_lead(at, top)
}

fn Chart.could_lead(self, at: Size, top: Size) -> Bool {
  @heights[at] >= @heights[top] and covers(@marks[at], @marks[top])
}

// Counts a survey's turn, and makes a pass if one is now worth its cost.
pub fn Chart.count_turn(edit self, network: Network) {
  proved require @is_of(network)
  claim terminates
  claim never panics
  claim @is_of(network)

  if @turns < network.links.size / links_per_turn {
    @turns += 1
  } else if @marked_until <= @query < @tops.size {
    if @marks.is_empty() {
      @hops = hops_up(network)
      @heights = heights_of(network, @hops)
    }

    @marked_until = min(@query + points_per_pass, @tops.size)
    @marks = marks_for(network, @hops, @tops[@query..@marked_until])
    @turns = 0
  }
}

fn hops_up(network: Network) -> List<Hop> {
  claim terminates
  claim never panics
  claim are_sorted_links(network, result)

  var hops = network.links.map(link => Hop { from: link.from, to: link.to })
  hops.sort_by_int(hop => -1 - network.junctions[hop.to].rank)
  hops
}

fn heights_of(network: Network, hops: [Hop]) -> List<Size> {
  proved require are_sorted_links(network, hops)
  claim terminates
  claim never panics
  claim fall_downstream(network, result)

  var heights = List.filled(network.junctions.size, Size(0))
  for hop in hops {
    heights[hop.from] = max(heights[hop.from], heights[hop.to] + 1)
  }

  heights
}

fn marks_for(network: Network, hops: [Hop], tops: [Size]) -> List<u64> {
  proved require are_sorted_links(network, hops), tops.size <= points_per_pass
  proved require every top in tops { top < network.junctions.size }
  claim terminates
  claim never panics
  claim are_carried_up(network, result)

  var marks = List.filled(network.junctions.size, u64(0))
  for bit, top in tops { marks[top] |= u64(1) << bit }
  for done, hop in hops {
    invariant every earlier in hops[..done] { covers(marks[earlier.from], marks[earlier.to]) }

    marks[hop.from] |= marks[hop.to]
  }

  marks
}

fn covers(upper: u64, lower: u64) -> Bool { (upper & lower) == lower }

pub spec fn Chart.is_of(self, network: Network) -> Bool {
  (every top in @tops { top < network.junctions.size })
    and (@marks.is_empty()
      or (are_sorted_links(network, @hops)
        and fall_downstream(network, @heights)
        and are_carried_up(network, @marks)))
}

// Whether these are the links, in falling order of the rank at their downstream ends.
spec fn are_sorted_links(network: Network, hops: [Hop]) -> Bool {
  (every link in network.links { hops.has(Hop { from: link.from, to: link.to }) })
    and (every hop in hops {
      hop.from < network.junctions.size
        and hop.to < network.junctions.size
        and network.junctions[hop.from].rank < network.junctions[hop.to].rank
    })
    and every j in 0..hops.size {
      every i in 0..j {
        network.junctions[hops[i].to].rank >= network.junctions[hops[j].to].rank
      }
    }
}

spec fn fall_downstream(network: Network, heights: [Size]) -> Bool {
  heights.size == network.junctions.size
    and every link in network.links { heights[link.from] > heights[link.to] }
}

// Whether the top of each link has all the marks of its foot.
spec fn are_carried_up(network: Network, marks: [u64]) -> Bool {
  marks.size == network.junctions.size
    and every link in network.links { covers(marks[link.from], marks[link.to]) }
}

proof fn routes_agree(network: Network, chart: Chart, route: [Link], from: Size, to: Size) {
  require chart.is_of(network), from < chart.marks.size, to < chart.marks.size
  claim if is_route(network.links, route, from, to) { chart.could_lead(from, to) }

  if is_route(network.links, route, from, to) and route.first() is some(link) {
    routes_agree(network, chart, route[1..], link.to, to)
  }
}

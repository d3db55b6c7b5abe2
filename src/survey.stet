// Works up the river from a point, only as far as it's asked to, and finds each junction's shortest
// distance, its ways down to the point, and whether all its water takes them.
//
// Those are known once every junction between it and the point is done. The survey never goes
// downstream, so it pays only for reaches above the point.
import ./network { Network }
import ./search { is_within }
import ./terms { Distance, Share }

// `ways` has the links from a junction that lead to the survey's first one.
pub data Place { distance: Distance, ways: List<Size>, share: Share }

// What's known so far of a junction that's just above some that are done.
data Waiting { distance: Distance, ways: List<Size> = [] }

data Ranked { junction: Size, rank: Int }

fn is_further_down(a: Ranked, b: Ranked) -> Bool { a.rank > b.rank }

pub type Survey {
  pub readonly outlet: Size,  // The link that the point is on.
  pub readonly within: Distance?,
  pub readonly done: Map<Size, Place> = Map(),
  waiting: Map<Size, Waiting> = Map(),
  near: Set<Size> = Set(),  // The waiting junctions that are within the limit.
  // Both queues may still hold junctions that are done.
  by_rank: Heap<Ranked> = Heap(),
  ready: Deque<Size> = Deque(),
}

// Starts from the top of the link `outlet`, which is `base` from the point.
pub fn Survey.new(network: Network, outlet: Size, base: Distance, within: Distance?) -> Survey {
  var survey = Survey { outlet, within }
  survey.arrive(network, network.links[outlet].from, base)
  survey
}

// Goes on until this junction is done, or all those within the limit are.
//
// A junction can be finished when it's ready, or when no waiting one is further down in rank. Some
// are never ready, since water leaves them for another mouth. But going by rank alone could climb a
// whole river to get to the next junction on its tributary. So the two take turns.
pub fn Survey.extend_to(edit self, network: Network, at: Size) {
  if @is_ready(network, at) { @finish(network, at) }
  while not @done.has(at) and not @near.is_empty() {
    next = @by_rank.pop(is_further_down) else panic("each waiting junction is queued by rank")
    if @waiting.has(next.junction) { @finish(network, next.junction) }
    if @ready.pop_front() is some(ready) and @is_ready(network, ready) { @finish(network, ready) }
  }
}

// Whether a junction is waiting within the limit, and all its outflows end at ones that are done.
fn Survey.is_ready(self, network: Network, at: Size) -> Bool {
  @near.has(at) and @waiting.get(at)?.ways.size == network.junctions[at].outflows.size
}

// Marks a waiting junction as done, and goes up each link that ends there.
fn Survey.finish(edit self, network: Network, at: Size) {
  Waiting { distance, ways } = @waiting.swap_remove(at) else panic("the junction is waiting")
  _ = @near.swap_remove(at)
  @done[at] = Place { distance, ways, share: @share_at(network, at) }
  for inflow in network.junctions[at].inflows {
    link = network.links[inflow]
    @arrive(network, link.from, distance + link.length)
    @waiting[link.from].ways.push(inflow)
    if @is_ready(network, link.from) { @ready.push_back(link.from) }
  }
}

fn Survey.arrive(edit self, network: Network, at: Size, distance: Distance) {
  if edit @waiting.get(at) is some(known) {
    known.distance = min(known.distance, distance)
  } else {
    @waiting[at] = Waiting { distance }
    @by_rank.push(Ranked { junction: at, rank: network.junctions[at].rank }, is_further_down)
  }

  if is_within(distance, @within) { _ = @near.add(at) }
}

// This stops at the first outflow that strays, so it doesn't pay for a lake's other outlets.
fn Survey.share_at(self, network: Network, at: Size) -> Share {
  is_whole = network.junctions[at].outflows.all(
    n => n == @outlet or @done.get(network.links[n].to)?.share == Share.all
  )
  if is_whole { :all } else { :part }
}

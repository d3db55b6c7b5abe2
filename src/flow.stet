// The river as a graph whose junctions and reaches are numbered, and the ranks that keep circles
// out of it.
//
// Every reach flows from a junction of lower rank to one of higher rank, so water can't come back
// to where it was. A new reach that already fits the ranks needs no search at all.
import ./terms { Length, Name }

// A reach, with its junctions given by number.
pub data Link { name: Name, from: Size, to: Size, length: Length }

// `inflows` has the numbers of the links that end here, and `outflows` of those that start here.
pub data Junction { name: Name, rank: Int, inflows: List<Size> = [], outflows: List<Size> = [] }

// The links that already carry water from a new reach's downstream end back to its upstream end.
pub data WayBack { route: List<Link> }

// Whether water can get from one junction to another by following these links in order.
pub spec fn is_route(links: [Link], route: [Link], from: Int, to: Int) -> Bool {
  if route.is_empty() { return from == to }
  route[0].from == from
    and route[route.size - 1].to == to
    and (every link in route { links.has(link) })
    and every i in 1..route.size { route[i - 1].to == route[i].from }
}

// Whether each junction lists exactly the links that start and end there.
pub spec fn is_wired(junctions: [Junction], links: [Link]) -> Bool {
  (every n, link in links {
    link.from < junctions.size
      and junctions[link.from].outflows.has(n)
      and link.to < junctions.size
      and junctions[link.to].inflows.has(n)
  }) and every at, junction in junctions { lists_own_links(junction, at, links) }
}

spec fn lists_own_links(junction: Junction, at: Int, links: [Link]) -> Bool {
  (every n in junction.outflows { n < links.size and links[n].from == at })
    and (every n in junction.inflows { n < links.size and links[n].to == at })
    and every j in 0..junction.inflows.size {
      every i in 0..j { junction.inflows[i] != junction.inflows[j] }
    }
}

pub spec fn is_ranked(junctions: [Junction], links: [Link]) -> Bool {
  every link in links {
    link.from < junctions.size
      and link.to < junctions.size
      and junctions[link.from].rank < junctions[link.to].rank
  }
}

pub proof fn ranks_rise(junctions: [Junction], links: [Link], route: [Link], from: Int, to: Int) {
  require is_ranked(junctions, links), is_route(links, route, from, to), not route.is_empty()
  claim junctions[from].rank < junctions[to].rank

  if route.size > 1 { ranks_rise(junctions, links, route[1..], route[0].to, to) }
}

pub spec fn only_ranks_differ(before: [Junction], after: [Junction]) -> Bool {
  after.size == before.size and every at, junction in after {
    junction.name == before[at].name
      and junction.inflows == before[at].inflows
      and junction.outflows == before[at].outflows
  }
}

// Returns the rank that's some steps of `gap` above another. All arithmetic on ranks is here, since
// its overflow is the one panic that the library's proofs don't rule out.
pub fn rank_above(rank: Int, steps: Int, gap: Int = 1) -> Int { rank + steps * gap }

data Pending { junction: Size, rank: Int }

fn is_lower(a: Pending, b: Pending) -> Bool { a.rank < b.rank }

// Raises `to` above `from` in rank, along with as much of what's below it as has to make way. If
// water from `to` reaches `from`, it fails and changes nothing.
pub fn make_room(edit junctions: List<Junction>, links: [Link], from: Size, to: Size) {
  proved require from < junctions.size, to < junctions.size
  proved require is_wired(junctions, links), is_ranked(junctions, links)
  claim only_ranks_differ(old junctions, junctions)
  claim if succeeds {
    is_ranked(junctions, links) and junctions[from].rank < junctions[to].rank
  }

  claim if fails { junctions == old junctions }
  claim if fails WayBack { route } { is_route(links, route, to, from) }

  base = junctions[from].rank
  if junctions[to].rank > base { return }

  crowded = crowded_junctions(junctions, links, from, to)
  spread(edit junctions, crowded, base)
}

// Gives the n crowded junctions ranks that are n + 1 apart, above `base`.
fn spread(edit junctions: List<Junction>, crowded: [Size], base: Int) {
  proved require every at in crowded { at < junctions.size }
  claim only_ranks_differ(old junctions, junctions)
  claim every at, junction in junctions {
    if crowded.has(at) {
      any place, other in crowded {
        other == at and junction.rank == spread_rank(base, place, crowded.size)
      }
    } else {
      junction.rank == (old junctions)[at].rank
    }
  }

  gap = crowded.size + 1
  for place, junction in crowded { junctions[junction].rank = rank_above(base, place + 1, gap) }
}

spec fn spread_rank(base: Int, place: Int, count: Int) -> Int { base + (place + 1) * (count + 1) }

// Walks downstream from `to` in order of rank, and returns the junctions that have to move.
//
// Moving only those that are in the way would leave them packed tight, and each later braid would
// then move the whole river below it. So, as in Dietz and Sleator's order maintenance, the walk
// goes on until its n junctions have room to stand n + 1 ranks apart.
fn crowded_junctions(junctions: [Junction], links: [Link], from: Size, to: Size) -> List<Size> {
  proved require from < junctions.size,
    to < junctions.size,
    junctions[to].rank <= junctions[from].rank
  proved require is_wired(junctions, links), is_ranked(junctions, links)
  claim if fails WayBack { route } { is_route(links, route, to, from) }
  claim terminates
  claim if succeeds { result.has(to) and is_crowd(junctions, result, from) }
  claim if succeeds {
    every link in links {
      if result.has(link.from) and not result.has(link.to) {
        junctions[link.to].rank > junctions[from].rank + result.size * (result.size + 1)
      }
    }
  }

  base = junctions[from].rank
  var crowded = List<Size>(), pending = Heap<Pending>(), arrived_by = Map<Size, Size>()
  pending.push(Pending { junction: to, rank: junctions[to].rank }, is_lower)
  while pending.pop(is_lower) is some(next) {
    invariant is_crowd(junctions, crowded, from)
    invariant is_heap(pending.items(), is_lower)
    invariant is_trail(junctions, links, arrived_by, to)
    invariant every item in pending.items() {
      item.junction < junctions.size
        and item.rank == junctions[item.junction].rank
        and (item.junction == to or arrived_by.has(item.junction))
        and every at in crowded { junctions[at].rank <= item.rank }
    }

    invariant crowded.has(to) or any item in pending.items() { item.junction == to }
    invariant every at, _ in arrived_by {
      crowded.has(at) or any item in pending.items() { item.junction == at }
    }

    invariant every link in links {
      if crowded.has(link.from) { arrived_by.has(link.to) }
    }

    // Each junction is queued at most once.
    invariant crowded.size + pending.size == arrived_by.size + 1
    invariant arrived_by.size <= junctions.size
    decreases junctions.size + 1 - crowded.size

    if next.junction == from {
      fail WayBack { route: trace_back(proof_only(junctions), links, arrived_by, to, from) }
    }

    if next.rank > rank_above(base, crowded.size, gap: crowded.size + 1) { break }

    crowded.push(next.junction)
    queue_outflows(junctions, links, next.junction, edit pending, edit arrived_by)
    proof pigeonhole_in_range(arrived_by.keys(), at => at, 0, junctions.size)
  }

  crowded
}

// Queues the junctions just below `at` that the walk hasn't arrived at yet.
fn queue_outflows(
  junctions: [Junction],
  links: [Link],
  at: Size,
  edit pending: Heap<Pending>,
  edit arrived_by: Map<Size, Size>,
) {
  proved require at < junctions.size, is_wired(junctions, links), is_ranked(junctions, links)
  proved require is_heap(pending.items(), is_lower)
  claim is_heap(pending.items(), is_lower)
  claim pending.size - old pending.size == arrived_by.size - old arrived_by.size
  claim every link in links {
    if link.from == at { arrived_by.has(link.to) }
  }

  claim every item in (old pending).items() { pending.items().has(item) }
  claim every below, _ in old arrived_by { arrived_by.has(below) }
  claim every item in pending.items() {
    (old pending).items().has(item)
      or (item.junction < junctions.size
        and item.rank == junctions[item.junction].rank
        and item.rank > junctions[at].rank
        and arrived_by.has(item.junction))
  }

  claim every below, n in arrived_by {
    (old arrived_by).get(below) == n
      or (n < links.size
        and links[n].from == at
        and links[n].to == below
        and any item in pending.items() { item.junction == below })
  }

  for link in junctions[at].outflows {
    below = links[link].to
    if arrived_by.has(below) { continue }
    arrived_by[below] = link
    pending.push(Pending { junction: below, rank: junctions[below].rank }, is_lower)
  }
}

// Whether these junctions are in order of rank, leave out `from`, and each stand too close above
// it.
spec fn is_crowd(junctions: [Junction], crowded: [Size], from: Size) -> Bool {
  from < junctions.size
    and (every place, at in crowded {
      at < junctions.size
        and at != from
        and junctions[at].rank <= junctions[from].rank + place * (place + 1)
    })
    and every j in 0..crowded.size {
      every i in 0..j { junctions[crowded[i]].rank <= junctions[crowded[j]].rank }
    }
}

// Whether each junction was reached by a link from `start`, or from another that was reached. Ranks
// rise along the way, so the trail can't loop.
spec fn is_trail(
  junctions: [Junction],
  links: [Link],
  arrived_by: Map<Size, Size>,
  start: Size,
) -> Bool {
  start < junctions.size and every at, n in arrived_by {
    n < links.size
      and links[n].to == at
      and (links[n].from == start or arrived_by.has(links[n].from))
      and at < junctions.size
      and links[n].from < junctions.size
      and junctions[start].rank <= junctions[links[n].from].rank < junctions[at].rank
  }
}

// Returns the links by which a walk got from `start` to `end`.
fn trace_back(
  junctions: ProofOnly<[Junction]>,
  links: [Link],
  arrived_by: Map<Size, Size>,
  start: Size,
  end: Size,
) -> List<Link> {
  proved require is_trail(junctions, links, arrived_by, start), end == start or arrived_by.has(end)
  claim terminates
  claim never panics
  claim is_route(links, result, start, end)

  spec ranks = junctions.map(junction => junction.rank)
  var route = List<Link>(), at = end
  while at != start {
    invariant is_route(links, route.reversed(), at, end)
    invariant at == start or arrived_by.has(at)
    decreases ranks[at] - ranks[start]

    link = arrived_by.get(at) else panic("the walk came to each junction but its start by a link")
    route.push(links[link])
    at = links[link].from
  }

  route.reversed()
}

// A walk from one junction, downstream or upstream, that passes junctions in order of rank.
import ./drainage { is_route }
import ./flow { Junction, Link, is_ranked, is_wired, only_ranks_differ, shift_rank }

pub type Way = down | up

// Turns a rank into a key that rises along the way, and such a key back into its rank.
fn Way.key(self, rank: Int) -> Int {
  if self is :down { rank } else { -1 - rank }
}

// The ends of a link, in the order that a walk comes to them.
fn Way.near(self, link: Link) -> Size {
  if self is :down { link.from } else { link.to }
}

fn Way.far(self, link: Link) -> Size {
  if self is :down { link.to } else { link.from }
}

pub data Pending { junction: Size, key: Int }

fn is_sooner(a: Pending, b: Pending) -> Bool { a.key < b.key }

pub type Walk {
  pub readonly way: Way,
  pub readonly start: Size,
  pub readonly passed: List<Size> = [],
  pending: Heap<Pending>,               // The junctions that it has reached, but not passed.
  arrived_by: Map<Size, Size> = Map(),  // The link to each that it has reached, other than `start`.
}

pub fn Walk.new(junctions: [Junction], way: Way, start: Size) -> Walk {
  proved require start < junctions.size

  var pending = Heap<Pending>()
  pending.push(Pending { junction: start, key: way.key(junctions[start].rank) }, is_sooner)
  Walk { way, start, pending }
}

pub fn Walk.has_reached(self, at: Size) -> Bool { at == @start or @arrived_by.has(at) }

// Returns the junction that `step` would pass.
pub fn Walk.next(self) -> Pending? { try @pending.peek() }

// Passes the next junction, and reaches those just beyond it.
pub fn Walk.step(edit self, junctions: [Junction], links: [Link]) {
  proved require is_wired(junctions, links), is_ranked(junctions, links)
  proved require @is_sound(junctions, links), @next() is not none
  claim terminates
  claim never panics
  claim @is_sound(junctions, links), @way == old @way, @start == old @start
  claim (old self).next() is some(next) and @passed == old @passed + [next.junction]
  claim every at: Size {
    if @has_reached(at) and not (old self).has_reached(at) {
      any link in links {
        @way.near(link) == @passed[@passed.size - 1] and @way.far(link) == at
      }
    }
  }

  next = @pending.pop(is_sooner) else panic("the walk has a next junction")
  @passed.push(next.junction)
  prove @is_passed_or_pending(@start)
  prove every at, _ in @arrived_by { @is_passed_or_pending(at) }

  queue_beyond(junctions, links, @way, next.junction, edit @pending, edit @arrived_by)
  prove every at, _ in @arrived_by { @is_passed_or_pending(at) }
  proof pigeonhole_in_range(@arrived_by.keys(), at => at, 0, junctions.size)
}

// Queues the junctions just beyond `at` that the walk hasn't arrived at yet.
fn queue_beyond(
  junctions: [Junction],
  links: [Link],
  way: Way,
  at: Size,
  edit pending: Heap<Pending>,
  edit arrived_by: Map<Size, Size>,
) {
  proved require at < junctions.size, is_wired(junctions, links), is_ranked(junctions, links)
  proved require is_heap(pending.items(), is_sooner)
  claim terminates
  claim never panics
  claim is_heap(pending.items(), is_sooner)
  claim pending.size - old pending.size == arrived_by.size - old arrived_by.size
  claim every link in links {
    if way.near(link) == at { arrived_by.has(way.far(link)) }
  }

  claim every item in (old pending).items() { pending.items().has(item) }
  claim every beyond, _ in old arrived_by { arrived_by.has(beyond) }
  claim every item in pending.items() {
    (old pending).items().has(item)
      or (item.junction < junctions.size
        and item.key == way.key(junctions[item.junction].rank)
        and item.key > way.key(junctions[at].rank)
        and arrived_by.has(item.junction))
  }

  claim every beyond, n in arrived_by {
    (old arrived_by).get(beyond) == n
      or (n < links.size
        and way.near(links[n]) == at
        and way.far(links[n]) == beyond
        and any item in pending.items() { item.junction == beyond })
  }

  onward = if way is :down { junctions[at].outflows[..] } else { junctions[at].inflows[..] }
  for link in onward {
    beyond = way.far(links[link])
    if arrived_by.has(beyond) { continue }
    arrived_by[beyond] = link
    pending.push(Pending { junction: beyond, key: way.key(junctions[beyond].rank) }, is_sooner)
  }
}

// Returns the furthest rank that the passed junctions could move past, and stay short of `next`.
//
// Moving them only just far enough would leave them packed tight, and each later braid would then
// move them all again. So, as in Dietz and Sleator's order maintenance, n junctions need room to
// stand n + 1 ranks apart.
pub fn Walk.furthest_pivot(self, next: Pending) -> Int {
  @way.key(shift_rank(shift_rank(next.key, -1), -@passed.size, gap: @passed.size + 1))
}

pub spec fn Walk.has_room_past(self, pivot: Int) -> Bool {
  every item in @pending.items() {
    (if @way is :down { pivot } else { -1 - pivot }) + @passed.size * (@passed.size + 1) < item.key
  }
}

// Spreads the passed junctions out beyond a rank. One that's already further along stays put.
pub fn Walk.move_past(self, edit junctions: List<Junction>, links: ProofOnly<[Link]>, pivot: Int) {
  proved require is_ranked(junctions, links), @is_sound(junctions, links), @has_room_past(pivot)
  claim only_ranks_differ(old junctions, junctions), is_ranked(junctions, links)
  claim @way.key(junctions[@start].rank) > @way.key(pivot)
  claim every at, junction in junctions {
    @passed.has(at) or junction.rank == (old junctions)[at].rank
  }

  spread(edit junctions, @way, @passed, @way.key(pivot))
}

// Gives n junctions places that are n + 1 apart, beyond the key `base`, and moves none backward.
fn spread(edit junctions: List<Junction>, way: Way, passed: [Size], base: Int) {
  proved require every at in passed { at < junctions.size }
  claim only_ranks_differ(old junctions, junctions)
  claim every at, junction in junctions {
    if passed.has(at) {
      any place, other in passed {
        other == at
          and way.key(junction.rank)
            == max(way.key((old junctions)[at].rank), spread_key(base, place, passed.size))
      }
    } else {
      junction.rank == (old junctions)[at].rank
    }
  }

  gap = passed.size + 1
  for place, at in passed {
    key = max(way.key(junctions[at].rank), shift_rank(base, place + 1, gap))
    junctions[at].rank = way.key(key)
  }
}

spec fn spread_key(base: Int, place: Int, count: Int) -> Int { base + (place + 1) * (count + 1) }

// Returns the links between the start and a junction that's been reached, in the order of flow.
pub fn Walk.route(self, junctions: ProofOnly<[Junction]>, links: [Link], end: Size) -> List<Link> {
  proved require @has_trail(junctions, links), @has_reached(end)
  claim terminates
  claim never panics
  claim if @way is :down {
    is_route(links, result, @start, end)
  } else {
    is_route(links, result, end, @start)
  }

  spec keys = junctions.map(junction => @way.key(junction.rank))
  var route = List<Link>(), at = end
  while at != @start {
    invariant if @way is :down {
      is_route(links, route.reversed(), at, end)
    } else {
      is_route(links, route, end, at)
    }

    decreases keys[at] - keys[@start]

    link = @arrived_by.get(at) else panic("the walk came to each junction but its start by a link")
    route.push(links[link])
    at = @way.near(links[link])
  }

  if @way is :down { route.reversed() } else { route }
}

// Whether this walk has passed nothing that the other has reached.
pub spec fn Walk.avoids(self, other: Walk) -> Bool {
  every at in @passed { not other.has_reached(at) }
}

// Whether the walk has passed junctions in order, and reached all those just beyond them.
pub spec fn Walk.is_sound(self, junctions: [Junction], links: [Link]) -> Bool {
  @has_trail(junctions, links)
    and (every at in @passed { at < junctions.size and @has_reached(at) })
    and (every j in 0..@passed.size {
      every i in 0..j {
        @way.key(junctions[@passed[i]].rank) <= @way.key(junctions[@passed[j]].rank)
      }
    })
    and is_heap(@pending.items(), is_sooner)
    and (every item in @pending.items() {
      item.junction < junctions.size
        and item.key == @way.key(junctions[item.junction].rank)
        and @has_reached(item.junction)
        and every at in @passed { @way.key(junctions[at].rank) <= item.key }
    })
    and @is_passed_or_pending(@start)
    and (every at, _ in @arrived_by { @is_passed_or_pending(at) })
    and (every link in links {
      if @passed.has(@way.near(link)) { @arrived_by.has(@way.far(link)) }
    })
    // Each junction is queued at most once.
    and @passed.size + @pending.size == @arrived_by.size + 1
    and @arrived_by.size <= junctions.size
}

spec fn Walk.is_passed_or_pending(self, at: Size) -> Bool {
  @passed.has(at) or any item in @pending.items() { item.junction == at }
}

// Whether each junction was reached by a link from the start, or from another that was reached.
// Keys rise along the way, so the trail can't loop.
spec fn Walk.has_trail(self, junctions: [Junction], links: [Link]) -> Bool {
  @start < junctions.size and every at, n in @arrived_by {
    n < links.size
      and @way.far(links[n]) == at
      and @has_reached(@way.near(links[n]))
      and at < junctions.size
      and @way.near(links[n]) < junctions.size
      and @way.key(junctions[@start].rank)
        <= @way.key(junctions[@way.near(links[n])].rank)
        < @way.key(junctions[at].rank)
  }
}

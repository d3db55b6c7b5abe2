// The river as a graph whose junctions and reaches are numbered, and the ranks that keep circles
// out of it.
//
// Every reach flows from a junction of lower rank to one of higher rank, so water can't come back
// to where it was. A new reach that already fits the ranks needs no search at all.
import ./terms { Length, Name }

// A reach, with its junctions given by number.
pub data Link { name: Name, from: Size, to: Size, length: Length }

// `inflows` has the numbers of the links that end here, and `outflows` of those that start here.
pub data Junction { name: Name, rank: Int, inflows: List<Size> = [], outflows: List<Size> = [] }

// The links that already carry water from a new reach's downstream end back to its upstream end.
pub data WayBack { route: List<Size> }

data Pending { junction: Size, rank: Int }

fn is_lower(a: Pending, b: Pending) -> Bool { a.rank < b.rank }

// Raises `to` above `from` in rank, along with as much of what's below it as has to make way. If
// water from `to` reaches `from`, it fails and changes nothing.
pub fn make_room(edit junctions: List<Junction>, links: [Link], from: Size, to: Size) {
  base = junctions[from].rank
  if junctions[to].rank > base { return }

  crowded = crowded_junctions(junctions, links, from, to)
  gap = crowded.size + 1
  for place, junction in crowded { junctions[junction].rank = base + (place + 1) * gap }
}

// Walks downstream from `to` in order of rank, and returns the junctions that have to move.
//
// Moving only those that are in the way would leave them packed tight, and each later braid would
// then move the whole river below it. So, as in Dietz and Sleator's order maintenance, the walk
// goes on until its n junctions have room to stand n + 1 ranks apart.
fn crowded_junctions(junctions: [Junction], links: [Link], from: Size, to: Size) -> List<Size> {
  base = junctions[from].rank
  var crowded = List<Size>(), pending = Heap<Pending>(), arrived_by = Map<Size, Size>()
  pending.push(Pending { junction: to, rank: junctions[to].rank }, is_lower)
  while pending.pop(is_lower) is some(next) {
    if next.junction == from {
      fail WayBack { route: trace_back(links, arrived_by, to, from) }
    }

    if next.rank > base + crowded.size * (crowded.size + 1) { break }

    crowded.push(next.junction)
    for link in junctions[next.junction].outflows {
      below = links[link].to
      if arrived_by.has(below) { continue }
      arrived_by[below] = link
      pending.push(Pending { junction: below, rank: junctions[below].rank }, is_lower)
    }
  }

  crowded
}

// Returns the links by which a walk got from `start` to `end`.
fn trace_back(links: [Link], arrived_by: Map<Size, Size>, start: Size, end: Size) -> List<Size> {
  var route = List<Size>(), at = end
  while at != start {
    link = arrived_by.get(at) else panic("the walk came to each junction but its start by a link")
    route.push(link)
    at = links[link].from
  }

  route.reversed()
}

// Finds how far each junction is above a point, by Dijkstra's algorithm. It expands a junction only
// once, however many braids lead to it, and looks at nothing past the limit.
import ./network { Network }
import ./terms { Distance }

data Pending { junction: Size, distance: Distance }

fn is_nearer(a: Pending, b: Pending) -> Bool { a.distance < b.distance }

pub fn is_within(distance: Distance, within: Distance?) -> Bool {
  if within is some(limit) { distance <= limit } else { true }
}

// Returns the shortest distance to `start` and to each junction above it that's within the limit,
// given that `start` itself is at the distance `base`.
pub fn distances(
  network: Network,
  start: Size,
  base: Distance,
  within: Distance?,
) -> Map<Size, Distance> {
  var best = Map<Size, Distance>(), pending = Heap<Pending>()
  if not is_within(base, within) { return best }

  best[start] = base
  pending.push(Pending { junction: start, distance: base }, is_nearer)
  while pending.pop(is_nearer) is some(next) {
    // A shorter way has replaced this one.
    if best.get(next.junction) != next.distance { continue }

    for inflow in network.junctions[next.junction].inflows {
      link = network.links[inflow]
      distance = next.distance + link.length
      if not is_within(distance, within) { continue }
      if best.get(link.from) is some(known) and known <= distance { continue }
      best[link.from] = distance
      pending.push(Pending { junction: link.from, distance }, is_nearer)
    }
  }

  best
}

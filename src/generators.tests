// Random networks and gauges, for river.tests.
import random
import ./helpers { at }
import ./river { Address, Distance, Gauge, Index, Length, Reach }

// Each junction drains by up to `max_outflows` reaches, into the `span` junctions just below it.
pub table Shape   | max_outflows: Int | span: Int {
  tributaries     | 1                 | 40
  crossing_braids | 3                 | 4
  marsh           | 3                 | 40
}

// Returns the reaches between 300 junctions, from the mouth at j0 up.
pub fn basin(edit rng: random.Rng, shape: Shape) -> List<Reach> {
  var reaches = List<Reach>()
  for from in 1..300 {
    for _ in 0..=rng.below(shape.max_outflows) {
      to = from - 1 - rng.below(min(from, shape.span))
      length = Length(1 + rng.below(9))
      reaches.push(Reach { name: "r{reaches.size}", from: "j{from}", to: "j{to}", length })
    }
  }

  reaches
}

// Returns a tangle of braids and side channels from j0 up, in which a few reaches are very long.
pub fn tangle(edit rng: random.Rng) -> List<Reach> {
  var reaches: List<Reach> = [Reach { name: "r0", from: "j0", to: "sea", length: 2 }]
  for from in 1..12 {
    for _ in 0..=rng.below(2) {
      to = if rng.below(12) == 0 { "bay" } else { "j{from - 1 - rng.below(min(from, 5))}" }
      length = Length(if rng.below(8) == 0 { 20 } else { 1 + rng.below(3) })
      reaches.push(Reach { name: "r{reaches.size}", from: "j{from}", to, length })
    }
  }

  reaches
}

// Whole offsets on short reaches make ties and gauges at junctions common.
pub fn any_address(edit rng: random.Rng, reaches: [Reach]) -> Address {
  reach = reaches[rng.below(reaches.size)]
  at(reach.name, Distance(rng.below(reach.length.to_int(:down) + 1)))
}

pub fn any_gauges(edit rng: random.Rng, reaches: [Reach]) -> List<Gauge> {
  List.filled_by(300, n => Gauge { name: "g{n}", address: any_address(edit rng, reaches) })
}

pub fn some_gauges(edit rng: random.Rng, reaches: [Reach]) -> List<Gauge> {
  List.filled_by(rng.below(30), n => Gauge {
    name: "g{rng.below(10)}.{n}",
    address: any_address(edit rng, reaches),
  })
}

pub fn shuffled_index(edit rng: random.Rng, reaches: [Reach], gauges: [Gauge]) -> Index {
  var index = Index.new(), rows = copy reaches
  rng.shuffle(edit rows)
  for reach in rows { index.add_reach(reach) }
  for gauge in gauges { index.add_gauge(gauge) }
  index
}

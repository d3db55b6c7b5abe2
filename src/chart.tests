import random
import ./terms { Reach }

fn gets_to(network: Network, at: Size, top: Size) -> Bool {
  at == top or network.junctions[at].outflows.any(n => gets_to(network, network.links[n].to, top))
}

// Returns a network of reaches in any order, leaving out those that would close a circle.
fn any_network(edit rng: random.Rng, reaches: Size, junctions: Int) -> Network {
  var network = Network.new()
  for n in 0..reaches {
    (from, to) = ("j{rng.below(junctions)}", "j{rng.below(junctions)}")
    network.add(Reach { name: "r{n}", from, to, length: 1 }) catch :circle(_) {}
  }

  network
}

test "a chart rules out just the junctions that don't lead to each query's point" (seed: u64) {
  var rng = random.new(seed)
  network = any_network(edit rng, 20, 12)
  tops = List.filled_by(150, _ => Size(rng.below(network.junctions.size)))
  var chart = Chart.new(proof_only(network), tops)
  for query, top in tops {
    chart.start_query(query)
    chart.count_turn(network)
    for at in 0..network.junctions.size {
      expect chart.rules_out(proof_only(network), at, top) == not gets_to(network, at, top)
    }
  }
}

test "a chart makes no pass until the surveys have cost as much" {
  var rng = random.new(1)
  network = any_network(edit rng, 1000, 1000)
  var chart = Chart.new(proof_only(network), [0])
  for _ in 0..network.links.size / links_per_turn { chart.count_turn(network) }
  expect chart.marks.is_empty()
  chart.count_turn(network)
  expect not chart.marks.is_empty()
}

test "heights rule out the rest of a side channel for queries that no pass has covered" {
  var network = Network.new()
  for n in 0..10 {
    network.add(Reach { name: "a{n}", from: "a{n}", to: "a{n + 1}", length: 1 })
    network.add(Reach { name: "b{n}", from: "b{n}", to: "b{n + 1}", length: 1 })
    network.add(Reach { name: "cut{n}", from: "a{n}", to: "b{n}", length: 1 })
  }

  var chart = Chart.new(proof_only(network), [0])
  chart.count_turn(network)
  top_of = Map.of(network.links, link => (link.name, link.from))
  expect chart.rules_out(proof_only(network), top_of["a6"], top_of["b4"])
  expect not chart.rules_out(proof_only(network), top_of["a4"], top_of["b4"])
}

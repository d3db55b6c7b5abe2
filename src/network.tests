import random
import ./helpers { expect_circle, network_of, reach }

test "a braid isn't a circle" {
  network = network_of([reach("left", "a", "b"), reach("right", "a", "b")])
  expect network.links.size == 2 and network.junctions.size == 2
}

test "a circle is refused, and only its own reaches are named" {
  var network = network_of([
    reach("bc", "b", "c"),
    reach("spur", "b", "x"),
    reach("ab", "a", "b"),
    reach("mouth", "c", "sea"),
  ])
  before = network
  expect network.add(reach("ca", "c", "a")) fails :circle(["ca", "ab", "bc"])
  expect network == before
}

test "a reach can't end where it starts, even at a new junction" {
  var network = Network.new()
  expect network.add(reach("eddy", "a", "a")) fails :circle(["eddy"])
  expect network == Network.new()
}

test "a reach's name can't be used twice" {
  var network = network_of([reach("r", "a", "b")])
  before = network
  expect network.add(reach("r", "c", "d")) fails :duplicate_reach("r")
  expect network == before
}

test "lengths whose sum would overflow are refused" {
  var network = network_of([reach("r", "a", "b", 9_223_372_036_854)])
  before = network
  expect network.add(reach("s", "b", "c")) fails :network_too_long("s")
  expect network == before
}

test "the lengths may add up to the largest distance, and no more" {
  var network = network_of([reach("r", "a", "b", 9_223_372_036_854)])
  last = reach("s", "c", "d", 0.775807)
  expect network.add(Reach { ..last, length: 0.775808 }) fails :network_too_long("s")
  expect network.add(last) succeeds
}

// Says whether water gets from one junction to another, by spreading it until nothing changes.
fn flows(reaches: [Reach], from: Name, to: Name) -> Bool {
  var wet = Set<Name>.of([from])
  while reaches.first_where(r => wet.has(r.from) and not wet.has(r.to)) is some(next) {
    wet.add(next.to)
  }

  wet.has(to)
}

test "a reach is refused exactly when it would close a circle" (seed: u64, size: u8) {
  var rng = random.new(seed), network = Network.new(), accepted = List<Reach>()
  junction_count = 2 + size % 24
  for n in 0..3 * junction_count {
    next = reach("r{n}", "j{rng.below(junction_count)}", "j{rng.below(junction_count)}")
    before = network
    network.add(next) catch refusal {
      :circle(names) = refusal else panic("unexpected refusal: {refusal}")
      expect_circle(accepted, next, names)
      expect network == before
      continue
    }

    expect not flows(accepted, next.to, next.from)
    accepted.push(next)
  }
}

fn at(reach: Name, offset: Distance) -> Address { Address { reach, offset } }

fn index_of(reaches: [(Name, Name, Name, Length)], gauges: [(Name, Name, Distance)]) -> Index {
  var index = Index.new()
  for (name, from, to, length) in reaches { index.add_reach(Reach { name, from, to, length }) }
  for (name, reach, offset) in gauges {
    index.add_gauge(Gauge { name, address: at(reach, offset) })
  }

  index
}

test "a gauge can be anywhere on its reach, including both ends and beside another" {
  index = index_of([("r", "a", "b", 10)], [("low", "r", 0), ("high", "r", 10), ("twin", "r", 10)])
  expect index.locate("low") == at("r", 0)
  expect index.locate("high") == at("r", 10) and index.locate("twin") == at("r", 10)
  expect index.locate("other") is none
}

test "a refused gauge leaves no trace" {
  var index = index_of([("r", "a", "b", 10)], [("g", "r", 1)])
  before = index
  expect index.add_gauge(Gauge { name: "g", address: at("r", 2) }) fails DuplicateGauge {
    name: "g",
  }

  expect index.add_gauge(Gauge { name: "h", address: at("s", 2) }) fails :unknown_reach("s")
  expect index.add_gauge(Gauge { name: "h", address: at("r", 10.000001) }) fails :past_end(_, _)
  expect index.gauges == before.gauges and index.locate("h") is none
  expect index.placements[0].size == 1
}

test "a refused reach can't hold a gauge" {
  var index = index_of([("r", "a", "b", 10)], [])
  expect index.add_reach(Reach { name: "s", from: "b", to: "a", length: 1 }) fails :circle([
    "s", "r",
  ])
  expect index.add_gauge(Gauge { name: "g", address: at("s", 0) }) fails :unknown_reach("s")
}

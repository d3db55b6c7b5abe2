import ./terms { Length, Name, Reach, shown }

fn network_of(reaches: [(Name, Name, Name, Length)]) -> Network {
  var network = Network.new()
  for (name, from, to, length) in reaches { network.add(Reach { name, from, to, length }) }
  network
}

fn survey_above(network: Network, reach: Name, within: Distance? = none) -> Survey {
  Survey.new(network, Scope { outlet: network.link_numbers[reach], base: 1, within })
}

fn Survey.describe(edit self, network: Network, junction: Name) -> Text {
  at = network.junctions.find_where(j => j.name == junction) else panic("{junction} is missing")
  var chart = Chart.new(proof_only(network))
  @extend_to(network, edit chart, at)
  place = @done.get(at) else return "not surveyed"
  ways = place.ways.map(n => Text(network.links[n].name)).sorted()
  "{shown(place.distance)} {place.share.name} [{ways.join(" ")}]"
}

// A braid, with a canal that leaves its long channel.
fn braid() -> Network {
  network_of([
    ("head", "spring", "split", 10),
    ("long1", "split", "mid", 3),
    ("long2", "mid", "join", 40),
    ("short", "split", "join", 3),
    ("mouth", "join", "sea", 5),
    ("canal", "mid", "bay", 1),
  ])
}

test "a junction has its shortest distance, its ways to the point and its share" {
  var survey = survey_above(braid(), "mouth")
  expect survey.describe(braid(), "spring") == "14 part [head]"
  expect survey.describe(braid(), "split") == "4 part [long1 short]"
  expect survey.describe(braid(), "mid") == "41 part [long2]"
  expect survey.describe(braid(), "join") == "1 all []"
  expect survey.describe(braid(), each("bay", "sea")) == "not surveyed"
}

test "a junction within the limit has its ways that stray beyond it" {
  var survey = survey_above(braid(), "mouth", within: 4)
  expect survey.describe(braid(), "split") == "4 part [long1 short]"
  expect survey.describe(braid(), "spring") == "not surveyed"
}

// A long river, and a braided creek that joins it at j0. The creek's braid is added before it's
// joined, so it has the same ranks as the top of the river.
fn river_and_creek() -> Network {
  river =
    List.filled_by(500, n => (Name("r{n}"), Name("j{500 - n}"), Name("j{499 - n}"), Length(1)))
  creek: List<(Name, Name, Name, Length)> = [
    ("left", "bog", "fork", 1),
    ("right", "bog", "fork", 2),
    ("creek", "fork", "j0", 1),
  ]
  network_of(creek[..2] + river + creek[2..] + [("mouth", "j0", "sea", 1)])
}

test "a survey of a creek doesn't climb the river beside it" {
  network = river_and_creek()
  var survey = survey_above(network, "mouth")
  expect survey.describe(network, "bog") == "3 all [left right]"
  expect survey.done.size < 10
}

test "a survey stops once nothing within the limit is left" {
  network = river_and_creek()
  var survey = survey_above(network, "mouth", within: 3)
  expect survey.describe(network, "j500") == "not surveyed"
  expect survey.done.size < 20
}

// That river, and a creek with a ditch that has the same ranks as the top of the river. So does a
// lake, whose long pipe to j0 makes a short cut round the whole river.
fn river_and_ditch() -> Network {
  river =
    List.filled_by(500, n => (Name("r{n}"), Name("j{500 - n}"), Name("j{499 - n}"), Length(1)))
  sides: List<(Name, Name, Name, Length)> = [
    ("ditch", "fork", "field", 1),
    ("outlet", "lake", "j500", 1),
    ("creek", "fork", "j0", 1),
    ("pipe", "lake", "j0", 9),
  ]
  network_of(sides[..2] + river + sides[2..] + [("mouth", "j0", "sea", 1)])
}

test "a survey goes down a ditch, and doesn't climb the river to rule it out" {
  network = river_and_ditch()
  var survey = survey_above(network, "mouth")
  expect survey.describe(network, "fork") == "2 part [creek]"
  expect survey.done.size < 10
}

test "a ditch within the limit doesn't keep a survey from stopping" {
  network = river_and_ditch()
  var survey = survey_above(network, "mouth", within: 3)
  expect survey.describe(network, "lake") == "not surveyed"
  expect survey.done.size < 20
}

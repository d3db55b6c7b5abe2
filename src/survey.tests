import ./helpers { network_of, reach }
import ./terms { Name, Reach, shown }

fn survey_above(network: Network, outlet: Name, within: Distance? = none) -> Survey {
  Survey.new(network, Scope { outlet: network.link_numbers[outlet], base: 1, within })
}

fn Survey.describe(edit self, network: Network, junction: Name) -> Text {
  at = network.junctions.find_where(j => j.name == junction) else panic("{junction} is missing")
  var chart = Chart.new(proof_only(network))
  @extend_to(network, edit chart, at)
  place = @done.get(at) else return "not surveyed"
  ways = place.ways.map(n => Text(network.links[n].name)).sorted()
  "{shown(place.distance)} {place.share.name} [{ways.join(" ")}]"
}

// A braid, with a canal that leaves its long channel.
fn braid() -> Network {
  network_of([
    reach("head", "spring", "split", 10),
    reach("long1", "split", "mid", 3),
    reach("long2", "mid", "join", 40),
    reach("short", "split", "join", 3),
    reach("mouth", "join", "sea", 5),
    reach("canal", "mid", "bay", 1),
  ])
}

test "a junction has its shortest distance, its ways to the point and its share" {
  var survey = survey_above(braid(), "mouth")
  expect survey.describe(braid(), "spring") == "14 part [head]"
  expect survey.describe(braid(), "split") == "4 part [long1 short]"
  expect survey.describe(braid(), "mid") == "41 part [long2]"
  expect survey.describe(braid(), "join") == "1 all []"
  expect survey.describe(braid(), each("bay", "sea")) == "not surveyed"
}

test "a junction within the limit has its ways that stray beyond it" {
  var survey = survey_above(braid(), "mouth", within: 4)
  expect survey.describe(braid(), "split") == "4 part [long1 short]"
  expect survey.describe(braid(), "spring") == "not surveyed"
}

// A long river from j500 down to j0, with side channels that `joins` ties to it. The `sides` are
// added before the river, so they have the same ranks as its top.
fn long_river_with(sides: [Reach], joins: [Reach]) -> Network {
  river = List.filled_by(500, n => reach("r{n}", "j{500 - n}", "j{499 - n}"))
  network_of(sides + river + joins + [reach("mouth", "j0", "sea")])
}

// A braided creek joins the river at j0.
fn river_and_creek() -> Network {
  long_river_with(
    [reach("left", "bog", "fork"), reach("right", "bog", "fork", 2)],
    [reach("creek", "fork", "j0")],
  )
}

test "a survey of a creek doesn't climb the river beside it" {
  network = river_and_creek()
  var survey = survey_above(network, "mouth")
  expect survey.describe(network, "bog") == "3 all [left right]"
  expect survey.done.size < 10
}

test "a survey stops once nothing within the limit is left" {
  network = river_and_creek()
  var survey = survey_above(network, "mouth", within: 3)
  expect survey.describe(network, "j500") == "not surveyed"
  expect survey.done.size < 20
}

// The creek has a ditch, and a lake's long pipe to j0 makes a short cut round the whole river.
fn river_and_ditch() -> Network {
  long_river_with(
    [reach("ditch", "fork", "field"), reach("outlet", "lake", "j500")],
    [reach("creek", "fork", "j0"), reach("pipe", "lake", "j0", 9)],
  )
}

test "a survey goes down a ditch, and doesn't climb the river to rule it out" {
  network = river_and_ditch()
  var survey = survey_above(network, "mouth")
  expect survey.describe(network, "fork") == "2 part [creek]"
  expect survey.done.size < 10
}

test "a ditch within the limit doesn't keep a survey from stopping" {
  network = river_and_ditch()
  var survey = survey_above(network, "mouth", within: 3)
  expect survey.describe(network, "lake") == "not surveyed"
  expect survey.done.size < 20
}

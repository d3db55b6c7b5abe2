// What the tests of several modules share.
import ./network { Network }
import ./terms { Address, Distance, Length, Name, Reach }

pub fn at(reach: Name, offset: Distance) -> Address { Address { reach, offset } }

pub fn reach(name: Name, from: Name, to: Name, length: Length = 1) -> Reach {
  Reach { name, from, to, length }
}

pub fn network_of(reaches: [Reach]) -> Network {
  var network = Network.new()
  for next in reaches { network.add(next) }
  network
}

// Expects `names` to be the refused reach and then others that lead back to it, none of them twice.
pub fn expect_circle(reaches: [Reach], refused: Reach, names: [Name]) {
  expect names[0] == refused.name and Set.of(names).size == names.size
  var junction = refused.to
  for name in names[1..] {
    next = reaches.first_where(r => r.name == name) else panic("{name} isn't a reach")
    expect next.from == junction
    junction = next.to
  }

  expect junction == refused.from
}

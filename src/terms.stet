// The values that the library takes and returns, and the queries that it makes of them.

// A blank name is ruled out because it would join every reach whose junction was left blank.
pub type Name = Text where not it.is_empty(), "can't be blank"

// Distances are exact, so that ties and limits don't depend on the order of a sum. The unit is the
// caller's choice.
pub type Span = Decimal(6)
pub type Distance = Span where it >= 0, "can't be negative"
pub type Length = Span where it > 0, "has to be more than 0"

// A stretch of channel, whose water flows from one junction to another.
pub data Reach { name: Name, from: Name, to: Name, length: Length }

// A point on a reach. The offset is its distance from the reach's downstream end.
pub data Address { reach: Name, offset: Distance }

pub data Gauge { name: Name, address: Address }

// A point, and the limit on how far above it to look. A balance's query has `skips_point`, so that
// the gauges at the point are treated as not there.
pub data Query { point: Address, within: Distance?, skips_point: Bool = false }

pub fn is_within(distance: Distance, within: Distance?) -> Bool {
  if within is some(limit) { distance <= limit } else { true }
}

// The opposite, for claims. It's written apart, so that a slip in one can't change both.
pub spec fn is_beyond(distance: Span, within: Distance?) -> Bool {
  within is some(limit) and distance > limit
}

// A gauge that a query found, and its shortest distance along the water to the query's point.
pub data Found { gauge: Gauge, distance: Distance }

// How much of some water passes a point. With `part`, some can go round it or leave by another
// mouth.
pub type Share = all | part

// A gauge whose flow can be added to the others' in the same answer.
pub data Inflow { gauge: Gauge, distance: Distance, share: Share }

// A junction that some reach flows to and none flows from, and the first reach that was added to
// it.
pub data DeadEnd { junction: Name, reach: Name }

pub type ReachRefusal =
  | duplicate_reach(Name)
  // The refused reach, and then the others in the order that water would flow.
  | circle(List<Name>)
  | network_too_long(Name)  // The lengths of all the reaches have to add up to a Distance.

pub ReachRefusal is Shown {
  fn text(self) -> Text {
    match self {
      :duplicate_reach(name) => "there's already a reach named {name}"
      :circle(names) =>
        "water would flow in a circle through {names.map(name => Text(name)).join(" -> ")}"
      :network_too_long(name) => "reach {name} would make the network's total length too large"
    }
  }
}

pub type BadAddress = unknown_reach(Name) | past_end(address: Address, length: Length)

pub BadAddress is Shown {
  fn text(self) -> Text {
    match self {
      :unknown_reach(name) => "there's no reach named {name}"
      :past_end(address, length) => "offset {shown(address.offset)} is past the end of reach {address.reach}, whose length is {shown(length)}"
    }
  }
}

// Why a name that was given as a mouth isn't a dead end.
pub type BadMouth = unknown_junction(Name) | flows_on(junction: Name, reach: Name)

pub BadMouth is Shown {
  fn text(self) -> Text {
    match self {
      :unknown_junction(name) => "there's no junction named {name}"
      :flows_on(junction, reach) =>
        "junction {junction} isn't a mouth, since reach {reach} flows from it"
    }
  }
}

pub data DuplicateGauge { name: Name }

pub DuplicateGauge is Shown {
  fn text(self) -> Text { "there's already a gauge named {@name}" }
}

pub data UnknownGauge { name: Text }

pub UnknownGauge is Shown {
  fn text(self) -> Text { "there's no gauge named {@name}" }
}

// Returns a distance with no zeros at the end of its fraction, as in 12.5.
pub fn shown(distance: Span) -> Text { distance.text().without_trailing_zeros() }

// The workings of `upstream`, which lists the gauges on each stretch that search.stet finds.
part of river

// Returns the gauges on these stretches that are within the limit, in no particular order.
fn Index.gauges_along(
  self,
  stretches: [Stretch],
  point: ProofOnly<Address>,
  within: Distance?,
) -> List<Found> {
  proved require @network.has_address(point), stretches.all_distinct(stretch => stretch.link)
  proved require every stretch in stretches {
    stretch.link < @network.links.size and every address: Address {
      if stretch.holds(@network, address) {
        flows(@network, address, point, stretch.distance_to(address))
      }
    }
  }

  claim terminates
  claim never panics
  claim has_no_repeats(result)
  claim every item in result {
    any stretch in stretches { @is_found_on(item, stretch, within) }
  }

  claim every stretch in stretches { @has_all_on(result, stretch, within) }

  var found = List<Found>()
  for done, stretch in stretches {
    invariant has_no_repeats(found)
    invariant every item in found {
      any earlier in stretches[..done] { @is_found_on(item, earlier, within) }
    }

    invariant every earlier in stretches[..done] { @has_all_on(found, earlier, within) }

    prove every gauge in @gauges {
      if stretch.holds(@network, gauge.address) {
        stretch.distance_to(gauge.address).units <= Int.max_value()
      }
    } by {
      drainage.flows_within_total(
        @network,
        gauge.address,
        point,
        stretch.distance_to(gauge.address),
      )
    }

    found.append(@gauges_on(stretch, within))
  }

  found
}

fn Index.gauges_on(self, stretch: Stretch, within: Distance?) -> List<Found> {
  proved require stretch.link < @network.links.size
  proved require every gauge in @gauges {
    if stretch.holds(@network, gauge.address) {
      stretch.distance_to(gauge.address).units <= Int.max_value()
    }
  }

  claim never panics
  claim every item in result { @is_found_on(item, stretch, within) }
  claim @has_all_on(result, stretch, within), has_no_repeats(result)

  var found = List<Found>()
  entries = @placements[stretch.link].iter().at_least((stretch.low, ""))
  spec all = entries.entries()
  proof entries.is_ascending_when_valid()
  prove every i in 0..all.size {
    all[i].value < @gauges.size and @gauges[all[i].value].address.offset == all[i].key.0
  }

  // An entry's gauge decides its whole key, so no gauge has two.
  prove every entry in all { @gauges[entry.value].name == entry.key.1 }

  // Each gauge on the stretch has an entry.
  prove every n, gauge in @gauges {
    if stretch.holds(@network, gauge.address) { all.any(entry => entry.value == n) }
  }

  prove every j in 0..all.size {
    every i in 0..j { all[i].value != all[j].value }
  }

  for entry in entries {
    invariant _rest.is_valid() and not _rest.is_reversed()
    invariant found.size <= all.size and _rest.entries() == all[found.size..]
    invariant every i, item in found {
      all[i].value < @gauges.size
        and item.gauge == @gauges[all[i].value]
        and @is_found_on(item, stretch, within)
    }

    distance = stretch.base + (entry.key.0 - stretch.low)
    if not is_within(distance, within) { break }
    found.push(Found { gauge: @gauges[entry.value], distance })
  }

  found
}

spec fn Index.is_found_on(self, item: Found, stretch: Stretch, within: Distance?) -> Bool {
  @gauges.has(item.gauge)
    and stretch.holds(@network, item.gauge.address)
    and item.distance == stretch.distance_to(item.gauge.address)
    and not is_beyond(item.distance, within)
}

spec fn Index.has_all_on(self, found: [Found], stretch: Stretch, within: Distance?) -> Bool {
  every gauge in @gauges {
    if stretch.holds(@network, gauge.address)
        and not is_beyond(stretch.distance_to(gauge.address), within) {
      any item in found {
        item.gauge == gauge and item.distance == stretch.distance_to(gauge.address)
      }
    }
  }
}

// Moves junctions in rank to make room for a new reach, or finds the circle that it would close.
//
// One walk goes downstream from the reach's foot, and another upstream from its top.
// They take turns, and stop as soon as they've passed each other with room to spare, as in Alpern
// and others' two-way search. With one walk alone, each new reach could move the whole river.
import ./drainage { is_route }
import ./flow { Junction, Link, is_ranked, is_wired, only_ranks_differ }
import ./walk { Walk }

// The links that already carry water from a new reach's downstream end back to its upstream end.
pub data WayBack { route: List<Link> }

// Gives `to` a higher rank than `from`, and moves the junctions that have to make way. If water
// from `to` reaches `from`, it fails and changes nothing.
pub fn make_room(edit junctions: List<Junction>, links: [Link], from: Size, to: Size) {
  proved require from < junctions.size, to < junctions.size
  proved require is_wired(junctions, links), is_ranked(junctions, links)
  claim only_ranks_differ(old junctions, junctions)
  claim if succeeds {
    is_ranked(junctions, links) and junctions[from].rank < junctions[to].rank
  }

  claim if fails { junctions == old junctions }
  claim if fails WayBack { route } { is_route(links, route, to, from) }

  if junctions[from].rank < junctions[to].rank { return }

  var down = Walk.new(junctions, :down, to), up = Walk.new(junctions, :up, from)
  pivot = walk_apart(junctions, links, edit down, edit up)
  down.move_past(edit junctions, proof_only(links), pivot)
  up.move_past(edit junctions, proof_only(links), pivot)
}

// Goes on with both walks until there's a rank that each has room to move past, and returns it.
fn walk_apart(junctions: [Junction], links: [Link], edit down: Walk, edit up: Walk) -> Int {
  proved require is_wired(junctions, links), is_ranked(junctions, links)
  proved require down.way == :down, down.is_sound(junctions, links), down.passed.is_empty()
  proved require up.way == :up, up.is_sound(junctions, links), up.passed.is_empty()
  claim terminates
  claim never panics except [flow.shift_rank]
  claim down.way == :down, down.start == old down.start, up.way == :up, up.start == old up.start
  claim if fails WayBack { route } { is_route(links, route, down.start, up.start) }
  claim if succeeds {
    down.is_sound(junctions, links)
      and up.is_sound(junctions, links)
      and down.avoids(up)
      and down.has_room_past(result)
      and up.has_room_past(result)
  }

  // How much more work `down` has done than `up`. Each step goes to the walk that will then have
  // done less, so a junction with a great many links is only passed when there's no cheaper way.
  var lead = 0
  loop {
    invariant down.way == :down and down.start == old down.start
    invariant up.way == :up and up.start == old up.start
    invariant down.is_sound(junctions, links) and up.is_sound(junctions, links)
    invariant down.avoids(up) and up.avoids(down)
    invariant -(1 << 57) <= lead <= 1 << 57
    decreases 2 * junctions.size + 2 - down.passed.size - up.passed.size

    match (down.next(), up.next()) {
      (none, none) => return 0  // Nothing else is in the way, so any rank will do.
      (some(below), none) => return down.furthest_pivot(below)
      (none, some(above)) => return up.furthest_pivot(above)
      (some(below), some(above)) => {
        lowest = up.furthest_pivot(above)
        highest = down.furthest_pivot(below)
        if lowest <= highest { return Int((i128(lowest) + highest) / 2) }

        down_work = 1 + junctions[below.junction].outflows.size
        up_work = 1 + junctions[above.junction].inflows.size
        if lead + down_work <= up_work {
          check_apart(proof_only(junctions), links, down, up, below.junction)
          down.step(junctions, links)
          lead += down_work
        } else {
          check_apart(proof_only(junctions), links, down, up, above.junction)
          up.step(junctions, links)
          lead -= up_work
        }
      }
    }
  }
}

// Fails if both walks have come to this junction, since water then flows through it from where one
// started to where the other did.
fn check_apart(junctions: ProofOnly<[Junction]>, links: [Link], down: Walk, up: Walk, at: Size) {
  proved require down.way == :down, down.is_sound(junctions, links)
  proved require up.way == :up, up.is_sound(junctions, links)
  claim terminates
  claim never panics
  claim fails == (down.has_reached(at) and up.has_reached(at))
  claim if fails WayBack { route } { is_route(links, route, down.start, up.start) }

  if down.has_reached(at) and up.has_reached(at) {
    fail WayBack { route: down.route(junctions, links, at) + up.route(junctions, links, at) }
  }
}

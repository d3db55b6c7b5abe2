// The river as a graph whose junctions and reaches are numbered, and the ranks that keep circles
// out of it.
//
// Every reach flows from a junction of lower rank to one of higher rank, so water can't come back
// to where it was. A new reach that already fits the ranks needs no search at all, and
// ranking.stet makes room for one that doesn't.
//
// In every module, "above" and "up" mean upstream. So a junction that's above another has the
// lower rank.
import ./terms { Length, Name }

// A reach, with its junctions given by number.
pub data Link { name: Name, from: Size, to: Size, length: Length }

// `inflows` has the numbers of the links that end here, and `outflows` of those that start here.
pub data Junction { name: Name, rank: Int, inflows: List<Size> = [], outflows: List<Size> = [] }

// Whether each junction lists exactly the links that start and end there.
pub spec fn is_wired(junctions: [Junction], links: [Link]) -> Bool {
  (every n, link in links {
    link.from < junctions.size
      and junctions[link.from].outflows.has(n)
      and link.to < junctions.size
      and junctions[link.to].inflows.has(n)
  }) and every at, junction in junctions { lists_own_links(junction, at, links) }
}

spec fn lists_own_links(junction: Junction, at: Int, links: [Link]) -> Bool {
  (every n in junction.outflows { n < links.size and links[n].from == at })
    and (every n in junction.inflows { n < links.size and links[n].to == at })
    and every j in 0..junction.inflows.size {
      every i in 0..j { junction.inflows[i] != junction.inflows[j] }
    }
}

pub spec fn is_ranked(junctions: [Junction], links: [Link]) -> Bool {
  every link in links {
    link.from < junctions.size
      and link.to < junctions.size
      and junctions[link.from].rank < junctions[link.to].rank
  }
}

pub spec fn only_ranks_differ(before: [Junction], after: [Junction]) -> Bool {
  after.size == before.size and every at, junction in after {
    junction.name == before[at].name
      and junction.inflows == before[at].inflows
      and junction.outflows == before[at].outflows
  }
}

// Returns a rank plus some steps of `gap`. All arithmetic on ranks that could overflow is here,
// since that's the one panic that the library's proofs don't rule out.
pub fn shift_rank(rank: Int, steps: Int, gap: Int = 1) -> Int { rank + steps * gap }

// Gathers the overlaps that are left in a pairing when no swap can shorten it.

part proofs/overlaps

import ./exchanges { Pairs, Settled, link_of, upward }
import ./geometry { Point }
import ./joining { first_end, joined_link, joined_links }
import ./link_index { AnyLink, LinkIndex }
import ./links { Link, in_contact, is_among }
import ./pairing_claims { is_real, reports_all }
import ./pairings { Overlap }
import ./permutation { Permutation }
import ./swapping { clash, has, is_stuck }

// For a pairing that's stuck, but has no pinned link in contact.
internal fn overlaps_in(kind: Pairs, points: [Point], settled: Settled) -> List<Overlap> {
  spec size = settled.partners.items.size
  proved require settled.is_of(kind, points), settled.stuck.size > 0
  proved require every i in 0..size {
    every j in 0..size {
      if meet(points, settled.partners, i, j) { not kind.pins.holds(link_of(settled.partners, i)) }
    }
  }

  claim reports_all(points[..size], points[size..], settled.pairing.links, result)

  Settled { pairing, partners, stuck } = settled
  proof stuck_meet_others(kind, points, partners, stuck)
  overlaps = find_overlaps(points, partners, stuck)
  proof report_is_complete(kind, points, partners, stuck, pairing.links, overlaps)
  overlaps
}

// Gathers all the links that a chain of contacts joins to each stuck one. Listing the contacts
// themselves could take the square of the number of links.
fn find_overlaps(points: [Point], partners: Permutation, stuck: [Link]) -> List<Overlap> {
  spec size = partners.items.size
  proved require points.size == 2 * size
  proved require every link in stuck { meets_another(points, partners, link) }
  claim every overlap in result { is_a_group(points, partners, overlap) }
  claim if stuck.size > 0 { result.size > 0 }
  claim every i in 0..size {
    every j in 0..size {
      if meet(points, partners, i, j) and is_among(stuck, link_of(partners, i)) {
        are_listed(result, partners, i, j) and are_listed(result, partners, j, i)
      }
    }
  }

  all = joined_links(partners.items)
  var unreported = LinkIndex.new(points, all), overlaps = List<Overlap>()
  for at, link in stuck {
    invariant is_part_of(unreported, points, partners)
    invariant every done in stuck[..at] { not unreported.holds(done) }
    invariant every overlap in overlaps { is_a_group(points, partners, overlap) }
    invariant every i in 0..size {
      every j in 0..size {
        if meet(points, partners, i, j) {
          (unreported.holds(link_of(partners, i)) and unreported.holds(link_of(partners, j)))
            or are_listed(overlaps, partners, i, j)
        }
      }
    }

    invariant every i in 0..size {
      every j in 0..size {
        if meet(points, partners, i, j) {
          unreported.holds(link_of(partners, i)) == unreported.holds(link_of(partners, j))
        }
      }
    }

    if not unreported.has(link) { continue }
    gathered = gather(edit unreported, partners, first_end(link))
    prove every from in gathered { from < partners.items.size }
    overlap = Overlap { links: gathered.map(from => Link { from, to: partners.items[from] }) }
    prove every from in gathered { overlap.links.has(Link { from, to: partners.items[from] }) }
    prove is_a_group(points, partners, overlap)
    overlaps.push(overlap)
  }

  prove every i in 0..size {
    if is_among(stuck, link_of(partners, i)) { not unreported.holds(link_of(partners, i)) }
  }

  overlaps.sort_by_int(overlap => overlap.links[0].from)
  overlaps
}

// Takes out the link of the first group's point `seed`, and all that a chain of contacts joins to
// it. Returns their points in the first group, in order.
fn gather(edit unreported: LinkIndex, partners: Permutation, seed: Size) -> List<Size> {
  spec was = old unreported
  spec size = partners.items.size
  proved require is_part_of(was, was.points, partners),
    seed < size,
    was.holds(link_of(partners, seed))
  claim is_part_of(unreported, was.points, partners), result.has(seed)
  claim is_taken_out(was, unreported, partners, result)
  claim every i in result {
    i == seed or any j in result { meet(was.points, partners, i, j) }
  }

  claim every i in result {
    every j in 0..size {
      not (meet(was.points, partners, i, j) and unreported.holds(link_of(partners, j)))
    }
  }

  _ = unreported.remove(joined_link(partners.items, seed))
  var gathered: List<Size> = [seed], at = 0
  while at < gathered.size {
    invariant is_part_of(unreported, was.points, partners),
      gathered.has(seed),
      0 <= at <= gathered.size
    invariant is_taken_out(was, unreported, partners, gathered)

    invariant every i in gathered[..at] {
      every j in 0..size {
        not (meet(was.points, partners, i, j) and unreported.holds(link_of(partners, j)))
      }
    }

    decreases 2 * size - gathered.size - at

    proof pigeonhole_in_range(gathered, i => i, 0, size)
    link = joined_link(partners.items, gathered[at])
    if unreported.find_contact(link, 0, AnyLink {}) is :accepted(other) {
      proof links.contact_is_the_same(was.points, link, other, upward(other), link)
      prove meet(was.points, partners, first_end(other), gathered[at])
      _ = unreported.remove(other)
      gathered.push(first_end(other))
    } else {
      at += 1
    }
  }

  gathered.sort()
  gathered
}

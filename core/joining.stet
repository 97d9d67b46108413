// A pairing's links have two forms, and no other code turns one into the other.
//
// - By group: `from` is an index in the first group, and `to` is one in the second. That's all that
//   callers see, in their pins and in their answers.
// - Joined: both are indexes in `first + second`, as the search and the index need. So wherever a
//   function takes just `points`, its links are joined unless they're called `by_group`.

import ./links { Link, Swap }
import ./pairing_claims { are_within, as_joined, is_group_size, swaps_are_within, swaps_as_joined }

internal fn join(by_group: Link, group_size: Size) -> Link {
  Link { from: by_group.from, to: group_size + by_group.to }
}

internal fn join_all(by_group: [Link], group_size: Size) -> List<Link> {
  by_group.map(link => join(link, group_size))
}

// The link of the first group's point `from`. Each partner is an index in the second group.
internal fn joined_link(partners: [Size], from: Size) -> Link {
  proved require from < partners.size, partners[from] < partners.size

  join(Link { from, to: partners[from] }, partners.size)
}

internal fn joined_links(partners: [Size]) -> List<Link> {
  proved require every partner in partners { partner < partners.size }

  List.filled_by(partners.size, from => joined_link(partners, from))
}

// The end that's in the first group, whichever way round the link is given.
internal fn first_end(joined: Link) -> Size { min(joined.from, joined.to) }

// Where a point of `first + second` is in the second group.
internal fn index_in_second(joined_index: Size, group_size: Size) -> Int {
  joined_index - group_size
}

fn links_by_group(joined: [Link], group_size: Size) -> List<Link> {
  claim if go_across(joined, group_size) {
    are_within(result, group_size) and as_joined(result, group_size) == joined
  }

  joined.map(link => Link { from: link.from, to: index_in_second(link.to, group_size) })
}

internal fn swaps_by_group(joined: [Swap], group_size: Size) -> List<Swap> {
  proved require is_group_size(group_size)
  proved require every swap in joined {
    go_across(swap.removed, group_size) and go_across(swap.added, group_size)
  }

  claim swaps_are_within(result, group_size), swaps_as_joined(result, group_size) == joined

  joined.map(swap => Swap {
    removed: links_by_group(swap.removed, group_size),
    added: links_by_group(swap.added, group_size),
  })
}

// True if each link goes from the first group to the second.
spec fn go_across(joined: [Link], size: Int) -> Bool {
  is_group_size(size) and every link in joined { link.from < size <= link.to < 2 * size }
}

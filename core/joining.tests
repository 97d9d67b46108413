test "links and swaps come back from being joined" {
  partners: List<Size> = [2, 0, 1]
  by_group = List.filled_by(3, from => Link { from, to: partners[from] })
  joined = join_all(by_group, 3)
  expect joined.map(link => link.to) == [5, 3, 4]
  expect joined_links(partners) == joined
  expect links_by_group(joined, 3) == by_group
  expect swaps_by_group([Swap { removed: joined[..1], added: joined[1..] }], 3)
    == [Swap { removed: by_group[..1], added: by_group[1..] }]
}

import random
import ../tests/inputs { at, scatter }
import ../tests/model
import ../tests/rules { ends }

port Offers {
  note(link: Link)
}

data RefusesAll {}

RefusesAll is Filter {
  spec fn can_judge(self, _link: Link) -> Bool { true }
  spec fn wants(self, _link: Link) -> Bool { false }

  fn accepts(self, link: Link) -> Bool {
    Offers.note(link)
    false
  }
}

test "the index finds the same contacts as a search of every link" (seed: Int) {
  points = scatter(seed, 70, 12, 12)
  var rng = random.new(seed), index = LinkIndex.new(points, []), present = List<Link>()
  for _ in 0..120 {
    from = rng.below(points.size)
    link = Link { from, to: (from + 1 + rng.below(points.size - 1)) % points.size }
    offered_before = Offers.note.calls.size
    found = index.find_contact(link, rng.next(), RefusesAll {})
    offered = Offers.note.calls[offered_before..].map(call => call.args.link)
    expected = present.filter(other => {
      ends(other) != ends(link)
        and model.meeting(segment_of(link, points), segment_of(other, points)) != :apart
    })

    expect found == if expected.is_empty() { :no_contact } else { :all_refused }
    expect offered.map(ends).sorted() == expected.map(ends).sorted()

    expect index.has(link) == present.map(ends).has(ends(link))
    if not index.has(link) {
      expect not index.remove(link)
      index.add(link)
      present.push(link)
    }

    if rng.below(3) == 0 {
      expect index.remove(present.swap_remove(rng.below(present.size)).reversed())
    }
  }
}

test "the index holds a link between two points at one position" {
  points = [at(0, 0), at(2, 1), at(4, 2), at(2, 1), at(4, 3)]
  (standing, through) = (Link { from: 1, to: 3 }, Link { from: 0, to: 2 })
  index = LinkIndex.new(points, [standing, through])
  expect index.find_contact(standing, 0, AnyLink {}) is :accepted(a) and same_ends(a, through)
  expect index.find_contact(through, 0, AnyLink {}) is :accepted(b) and same_ends(b, standing)
  expect index.find_contact(Link { from: 0, to: 4 }, 0, AnyLink {}) is :no_contact
}

// The numbers in 0..size, in an order that can be changed. A route is a permutation of its points,
// and a pairing is a permutation of its second group, so neither can lose or repeat a point.

pub type Permutation { pub readonly items: List<Size>, positions: List<Size> }
  claim @positions.size == @items.size
  claim every at, item in @items { item < @items.size and @positions[item] == at }
  claim every item, at in @positions { at < @items.size and @items[at] == item }

// True if the list holds each number in 0..count exactly once, and nothing else.
pub spec fn uses_each_once(list: [Int], count: Int) -> Bool {
  list.size == count
    and (every item in list { 0 <= item < count })
    and list.all_distinct(item => item)
    and every item in 0..count { list.has(item) }
}

pub fn Permutation.of(list: [Int], count: Size) -> Permutation? {
  if list.size != count { return none }

  unseen = count
  var items = List<Size>(), positions = List.filled(count, unseen)
  for at, item in list {
    if not (0 <= item < count) or positions[item] != unseen { return none }
    positions[item] = at
    items.push(item)
  }

  Permutation { items, positions }
}

pub fn Permutation.position_of(self, item: Size) -> Size { @positions[item] }

// Exchanges the items at two positions.
pub fn Permutation.swap(edit self, i: Size, j: Size) {
  @items.swap(i, j)
  @positions[@items[i]] = i
  @positions[@items[j]] = j
}

// Reverses the items at the positions in first..=last.
pub fn Permutation.reverse(edit self, first: Size, last: Size) {
  var low = first, high = last
  while low < high {
    @swap(low, high)
    low += 1
    high -= 1
  }
}

// The numbers in 0..size, in an order that can be changed. A route is a permutation of its points,
// and a pairing is a permutation of its second group, so neither can lose or repeat a point.

pub type Permutation { pub readonly items: List<Size>, positions: List<Size> }
  claim @positions.size == @items.size
  claim every at, item in @items { item < @items.size and @positions[item] == at }
  claim every item, at in @positions { at < @items.size and @items[at] == item }

// True if the list holds each number in 0..count exactly once, and nothing else.
pub spec fn uses_each_once(list: [Int], count: Int) -> Bool {
  list.size == count
    and (every item in list { 0 <= item < count })
    and list.all_distinct(item => item)
    and every item in 0..count { list.has(item) }
}

pub spec fn is_bad_start(start: [Int]?, count: Int) -> Bool {
  start is some(given) and not uses_each_once(given, count)
}

pub fn Permutation.of(list: [Int], count: Size) -> Permutation? {
  claim (result is not none) == uses_each_once(list, count)
  claim if result is some(made) {
    made.items.size == count and every i, item in list { made.items[i] == item }
  }

  if list.size != count { return none }

  unseen = count
  var items = List<Size>(), positions = List.filled(count, unseen)
  for at, item in list {
    invariant items.size == at and positions.size == count
    invariant every i in 0..at {
      items[i] == list[i] and items[i] < count and positions[items[i]] == i
    }

    invariant every other, i in positions { i == unseen or (i < at and items[i] == other) }
    invariant positions.count(i => i == unseen) == count - at

    if not (0 <= item < count) or positions[item] != unseen { return none }
    positions[item] = at
    items.push(item)
  }

  Permutation { items, positions }
}

// For an order that the package worked out itself.
pub fn Permutation.built(list: [Int], count: Size) -> Permutation {
  claim result.items.size == count

  Permutation.of(list, count) else panic("a start that's built uses each point once")
}

pub spec fn Permutation.rank(self, item: Int) -> Int {
  require 0 <= item < @items.size
  claim 0 <= result < @items.size, @items[result] == item

  @positions[item]
}

pub fn Permutation.position_of(self, item: Size) -> Size {
  claim item < @items.size, result == @rank(item)

  @positions[item]
}

// Exchanges the items at two positions.
pub fn Permutation.swap(edit self, i: Size, j: Size) {
  claim @items.size == old @items.size
  claim every at in 0..@items.size {
    @items[at] == (old @items)[if at == i { j } else if at == j { i } else { at }]
  }

  @items.swap(i, j)
  @positions[@items[i]] = i
  @positions[@items[j]] = j
}

// Reverses the items at the positions in first..=last.
internal fn Permutation.reverse(edit self, first: Size, last: Size) {
  proved require first <= last < @items.size
  claim @items.size == old @items.size
  claim every at in 0..@items.size { @items[at] == (old @items)[mirrored(at, first, last)] }
  claim every item in 0..@items.size { @rank(item) == mirrored((old self).rank(item), first, last) }

  var low = first, high = last
  while low < high {
    invariant @items.size == old @items.size, first <= low, low + high == first + last
    invariant every at in 0..@items.size {
      @items[at] == (old @items)[if low <= at <= high { at } else { mirrored(at, first, last) }]
    }

    @swap(low, high)
    low += 1
    high -= 1
  }
}

// Where a position goes when first..=last is reversed.
pub spec fn mirrored(at: Int, first: Int, last: Int) -> Int {
  if first <= at <= last { first + last - at } else { at }
}
